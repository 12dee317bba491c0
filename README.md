# The Sitting Machine

Run a chair factory from 1955 to 1965. You pay a mechanical rear end to break your own chairs, and
then gamble on a warranty, using whatever the unfinished tests have told you.

It's a page of HTML and SVG, written in Stet. Stet's pages are experimental, and this one has only
been tried in Chromium.

    stet run --watch    # serves the page, and needs Node 22.15 or later
    stet prove          # proves the claims
    stet test           # runs the tests, some of them in Chromium

## How to play

1. In the **Test lab**, choose legs, joints and a seat, and load the rigs. The survival chart shows
   how many chairs are left after so many sittings. Point at any chart to read it, tap it or drag
   sideways across it, or tab to it and use the arrow keys. Every day of testing costs rent.
2. In **Sales**, choose homes, cafés or schools, a price and a warranty. A launch stops the tests,
   and the clock waits until you press "Keep selling", even on fast forward. The model then sells
   for a year. You can change its terms or withdraw it meanwhile. Part of a month ships nothing, so
   before you withdraw, you're told when the next shipment is due, and its chairs and sales on
   today's terms. The page refuses a launch that nobody would order.
3. Watch the **Returns** and the **Books**, and design the next chair. Buyers pay less for parts that
   they've been offered before, and less again if your chairs keep coming back.

If you withdraw a model before the day of its first shipment, which is from the day of its launch up
to 29 days later, its market forgets it. Its parts don't count as offered there, unless another
model that does count had them too. The drawing board's prices, the offer and your next launch's
orders all go by this, and the question before you withdraw says when buyers will forget. From the
30th day a model counts, even if nobody ordered it. Either way the days and the rent are spent, the
stopped tests stay stopped, and the model keeps its number and its place in your list. The summary
that follows warns of covered chairs only if the model sold some.

Pause and each Stop are buttons of their own. They keep their places, and do nothing when there's
nothing to stop, so a late press never spends money or starts the clock. Pause, Stop, Load and the
buttons beside them keep the keyboard's focus when their job is done.

A swipe that scrolls the page leaves the price and the warranty alone, wherever it starts, and so
does a touch that stops the page gliding. A finger sets a slider by a tap, or by dragging sideways.
The knob follows once the finger has gone 15 pixels, or else when it's lifted. A finger reads a chart
in the same way, and the reading stays until you tap something else.

When a press changes the screen, opens or closes a dialog, or dismisses a toast, a second press on
the same spot within half a second does nothing. The same spot is anywhere within 24 pixels, and the
half second runs from the end of the first press. A later press, or one somewhere else, works as
usual.

You're bankrupt if you owe more than $20,000. That ends the game at once, and running warranties are
never paid. Otherwise your score is the cash that's left when the lease and the last warranty have
ended. A factory may retire owing up to $20,000, ranked Rock Bottom.

Each factory's suppliers hide different flaws, which you're shown at the end. Shipments and refunds
come in overnight, so the books count those dated 1 January in the year that has just ended.

The game saves itself in the browser. A reload forgets an offer that hasn't been launched, and a
killed browser can lose its last minute. A tab that has fallen behind another has to catch up before
it can play, and that cancels any question that it was asking.

A game that was saved before buyers could forget comes back as it was, so the launches already in it
keep the orders that they got. Its next launch goes by the rule above, for its earlier models too.
An older version of the page may not read today's saves rightly, so don't go back to one.

If a save can't be read, the page says so in place of its welcome, and opens a new factory. It says
so on each visit until that factory has been saved, and the old text is then kept as
`factory.unread`.

## What the figures mean

**A design's curve** rests on its samples and on its sold chairs, from every model and market. A
refunded chair broke at its sitting. Any other sold chair is a survivor up to today or its
warranty's end, whichever came first. The lab's and the offer's charts, their likely range and the
offer's first three outcomes go by it. Only samples get markers and go in the notebook, and Returns
sets a model's customers against the tests alone. The notebook wraps a name that doesn't fit.

**The parts book**, in the lab, gives each part that you can order a curve of its own, from every
chair that had it. When another part broke first, this one survived up to and including that
sitting. Past the most sittings seen, a share is unknown, unless it had reached zero. A part is
untried until something has sat on it, though its new chairs are already counted. You can chart any
tried part without changing your design. On a phone, an untried part takes one line, with its name,
"untried", and its chairs if it has any.

**Going by its parts** multiplies the three parts' shares at each sitting. It's the second line on
the lab's and the offer's charts, as far as all three are known, and it's the offer's fourth
outcome. A part that isn't known as far as the warranty's end counts at its last share, or at 100%
if it's untried. The outcome then says "at least" and names the part, unless the product is zero.
Parts can wear differently in other company, so this never alters the design's own curve or range.

**The terms on sale** show what share comes back on that warranty, by the design's curve and by its
parts. Each says "at least" where it isn't known that far.

**Refunds to come** are what the covered chairs are expected to cost. Each counts for its own price,
times 1 − (share standing at its warranty's end ÷ share standing at its sittings so far), on its
design's curve. Past what's known the curve stays level, and the sum says "at least". Each model
shows its sum, to the nearest dollar, and the worst case, in which every covered chair comes back.
The total of those rounded sums is beside the cash until the game ends. After a bankruptcy, each
model still shows what it left owing. Cash, the bank and the score ignore all of these estimates.

## The rules that it keeps

The proofs cover the game's own rules, which are in rules/. Three things are only tested, whichever
rule they touch:

- **The page.** That means its words, that each chart and figure shows the right thing and nothing
  hidden, and that each control makes the move that you meant.
- **What buyers will pay, and how many chairs they order.** That includes taking off the right amount
  for familiar parts and for your record of returns, and how often each market sits.
- **The estimates.** The counts of chairs behind a curve are proved, but not the percentages that are
  made from them (the Kaplan-Meier estimate), their 80% range, or the product of the parts' shares.

| Rule | Proved | Also only tested |
|-|-|-|
| A chair fails at its weakest part. | It stands until the first of its three parts wears out, and that part gets the blame, on a rig or with a customer. | How each part's life is drawn. |
| Rigs and customers share one hidden wear model. | A chair's life depends only on its factory, its design and its serial number, and not on where it goes. Each serial number goes to exactly one test or customer, so no chair is skipped or used twice. No move changes the factory's suppliers. | That late chairs are like early ones, and that the rigs' curve and the customers' come out alike. |
| A test that's stopped early is a survival up to that point. | A sample gets 400 sittings a day. It comes off its rig only when it's stopped, when it's broken and replaced, at a launch, or when the lease closes the factory. It's then noted just as it stands, and no move loses or rewrites a note. A design's results have each of its tests once, finished or not. A chair is counted at every sitting that it reached and at none after, and as a break only if it broke. | That a stopped test counts in the percentages and their range up to its last sitting, and that neither ever rises. |
| Every chair counts once for its design and once for each of its parts, and only as far as it's been seen. | The counts behind a design's or a part's curve have each sample and sold chair once at each sitting that it has reached, and a sold chair only within its warranty. A break counts for the design, and for just the part that broke. A break that's still to come, or that came after its warranty, doesn't count. | The totals of chairs and breaks, the markers, when a figure says "at least", and which parts it names. |
| Refunds to come go by each chair's own terms. | A model's worst case is the price paid for each of its chairs that's standing and still covered. Your cash and the bank go by the refunds paid, and by no estimate. | The sum that's expected, that it's between $0 and the worst case, and the total. |
| Each chair can earn one refund, only within its original warranty. | Each chair that has broken within its warranty is refunded its price once, and no other is. No move changes the price, warranty or date of a sale. Refunds never come to more than sales. A chair counts as covered just while it stands and has warranty left. A shipment brings a complaint about a part just when that part has cost a refund, and the complaint is dated within the warranty and not after today. | Each model's totals. Which complaints become letters, and their exact dates. |
| A sale gets the terms on offer. | A launch sells the design on the board, to the market and on the terms that it's given. New terms change only the model on sale. That model ships a month's orders every 30 days, on that day's terms, and nothing else sells a chair. | |
| The orders that the offer shows are the orders that the launch gets. | A model keeps what its market thought of the design just before the launch. Every shipment's orders are worked out from that and from that day's terms, always in the same way. | That the offer's figures are worked out in that way too. |
| Only a model that's withdrawn before its first shipment is due is forgotten. | A model is forgotten just when it's withdrawn up to 29 days after its launch, and stays so. No model that has sold a chair is ever forgotten. A new offer's discount for familiar parts is 6% for each part that was in a model which that market remembers, and nothing for any other. Asked before a withdrawal, the game says rightly whether the model would be forgotten. | That the discount comes off the prices and the orders. That your record of returns counts as before. |
| The shipment that you're told a withdrawal loses is the one that would have gone out. | It's due in 1 to 30 days. If the terms stay as they are, nothing else ships first, and it goes out on that day with just those chairs and sales. The exception is a factory that goes bankrupt first, which the question doesn't foresee. | |
| Every day of testing delays the launch. | A day of testing moves the date on by one, and sells nothing. No sample is on a rig while a model is on sale, or once the lease has closed the factory. | When the page's clock runs and stops. |
| No day passes between a launch and your starting the clock. | Only the clock's own buttons ever ask it to start, so a launch doesn't. | That it starts only at a press of one, such as "Keep selling". That it's stopped at a launch, and that no day passes while it's stopped. |
| A price or a warranty changes only when you set it, and never by a scroll or by the second half of a double click. | | All of it, in Chromium, with drawn swipes and at several scroll positions. Touch is emulated, and no real phone has been tried. |
| Pause and Stop never spend money or start the clock. | Stopping a rig costs nothing, and doesn't move the date. | All that Pause does. That the buttons keep their places and the focus, and that no button that spends or starts takes those places. That's measured in Chromium, at several widths from 320 to 1,920 pixels. |
| You pay for what you use. | Cash is $40,000 plus sales, less refunds and costs. Each rig, sample and chair is charged once, as is each day's rent until the factory closes, and nothing else is. | The catalog's prices, and the books' split into years and quarters. |
| The bank or the lease ends the game. | You're bankrupt exactly when you owe over $20,000, even after the factory has closed. Otherwise a model sells until it's withdrawn, or until no shipment is left in its year or in the lease. The factory closes when no model is on sale and it's too late for a new one to ship. You retire on the first day that ends with it closed and no chair covered. | The score and the rank. |
| A move is taken if it's allowed. | A move is refused just when a rule forbids it, such as buying a rig without the cash or testing while a model is on sale. A refused move changes nothing. | |
| A saved game comes back as it was. | A save starts empty, and keeps its factory's number and every move that it's given, in order. Even one that's been edited by hand gives a game that obeys the bank and the lease. The page saves only after its check for a newer game has passed. | That each move is recorded and stored, and that loading gives the same game, even from before buyers could forget. That you're told of a save that can't be read. That the check finds another tab's save. Two tabs that save within milliseconds can still lose a move. |
| The clock saves once a tick, however many days that is. | The loop that plays a tick's days never saves. | That each tick ends with its days saved. Nothing checks that it saves only once. |

The proofs don't rule out a panic. A save's factory number, prices and warranties are checked as it's
read, and a sum or an index that isn't proved to be in range is checked as the game runs. The only
proofs about the page itself are the check before a save, the loop that never saves and what starts
the clock, and they rely on Stet's experimental model of a page.

One test plays 60 whole games beside a plain model of the factory, comparing the books every day,
and has to reach every kind of ending. Ten more games compare the curves and the refunds to come
with that model's, which works them out chair by chair. Another test checks that some testing earns more than none, and
more than too much.

The clock's pace is measured by hand. A tick on fast forward has 200 ms. In a tenth year it took
about 30 ms of work in Chromium on a desktop machine, and about 90 ms in a factory that had had
24,000 returns. A factory like that will slow the clock on a slower device.

## The code

In site/src, rules/ has the game and its claims, with no vars or views. session.stet, ticker.stet and
navigation.stet hold the state, views/ has the screens, and art/ has the drawings. finger.stet tells
a tap or a drag from a scroll, and double_press.stet drops a second press for the whole page.

Every estimate is made from rules/knowledge.stet's `Knowledge`, which has what's been seen and none
of the hidden model. No estimate is saved, and no move reads one.

rules/promises.stet says what each move has to do, and rules/plain_factory.tests is the plain model.
Both repeat the game's numbers on purpose, so a change to a rule has to be made there too. A save is
a seed and a list of moves, so such a change also changes how old saves play out, unless their moves
are replayed by the old rule. A save's `old_runs` does that for forgetting. Tests replay old saves,
as a warning.

The page uses Stet's look, icons, tabs, dialogs, toasts, tooltips and data table. It leaves out
shortcuts, since there are few commands and each is a button on the screen. The part to chart is
picked from a plain list and not a combobox, since there are at most 15. Stet has no chart here, so
those are drawn by hand. It leaves out extra/gestures, which is for panning and zooming a picture
that takes every touch, since these charts and sliders have to let a swipe scroll the page.
views/parts_book.css restyles the data table's cards, so it repeats the width at which they begin.
