# The Sitting Machine

Run a chair factory from 1955 to 1965. You pay a mechanical rear end to break your own chairs, and
then gamble on a warranty, using whatever the unfinished tests have told you.

It's a page of HTML and SVG, written in Stet. Stet's pages are experimental, and this one has only
been tried in Chromium.

    stet run --watch    # serves the page, and needs Node 22.15 or later
    stet prove          # proves the claims
    stet test           # runs the tests, some of them in Chromium

## How to play

1. In the **Test lab**, choose legs, joints and a seat, and load the rigs. The survival chart shows
   how many samples are left after so many sittings. Every day of testing costs rent.
2. In **Sales**, choose homes, cafés or schools, a price and a warranty. A launch stops the tests,
   and the model sells for a year. You can change its terms or withdraw it meanwhile.
3. Watch the **Returns** and the **Books**, and design the next chair. Buyers pay less for parts that
   they've been offered before, and less again if your chairs keep coming back.

You're bankrupt if you owe more than $20,000. Otherwise your score is the cash that's left when the
lease and the last warranty have ended. Each factory's suppliers hide different flaws, which you're
shown at the end. The game saves itself in the browser.

## The rules that it keeps

| Rule | Proved | Only tested |
|-|-|-|
| A chair fails at its weakest part. | It stands until the first of its three parts wears out, and that part gets the blame. | How each part's life is drawn. |
| Rigs and customers share one wear model. | Every chair on a rig and every chair sold is one that `wear.build` gives for its design and this factory's seed. No move changes the seed. | That the rigs' curve and the customers' curve come out alike. |
| A test that's stopped early is a survival up to that point. | Taking a sample off a rig notes just what had been seen of it, and the lab never rewrites a note. The table behind the chart counts a chair at every sitting that it reached and at none after, and as a break only if it broke. | Counting a rig's sittings, and gathering a design's tests. The percentages, which are the Kaplan-Meier estimate, and their 80% range. |
| Each chair can earn one refund, only within its original warranty. | A shipment's refunds are its price times the number of its chairs that have broken within its warranty. No move changes the price, warranty or date of a sale. Refunds never come to more than sales, and nobody retires while a chair is still covered. | That a sale gets the terms on offer, that refunds are taken from your cash, and the count of chairs that are still covered. |
| Every day of testing delays the launch. | A day of testing moves the date on by one, and sells nothing. No sample is on a rig while a model is on sale. | Rent, bankruptcy and the end of the lease. |

The proofs are about calls that return, and don't rule out a panic. Demand, forecasts, saving and
everything that the page draws are tested, apart from a few small claims about their limits. One
test plays whole games, to check that some testing earns more than none, and more than too much.

## The code

In site/src, rules/ has the game and its claims, with no vars or views. session.stet, ticker.stet and
navigation.stet hold the state, views/ has the screens, and art/ has the drawings. A save is a seed
and a list of moves, so changing a number in the rules changes how old saves play out.

The page uses Stet's look, icons, tabs, dialogs, toasts, tooltips and data table. It leaves out
shortcuts, since there are few commands and each is a button on the screen. Stet has no chart here,
so those are drawn by hand.
