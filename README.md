# The Sitting Machine

This is a game about deciding before you know enough. You run a chair factory from 1955 to 1965, and
pay a mechanical rear end to break your own chairs. Every day of testing delays the launch, so you
gamble on a warranty with whatever the unfinished tests have told you. Years later the returns
arrive, and they fund or sink your next model. The aim is to retire as rich as you can.

## Sell your first chair

The game is a web page, written in Stet. It has only been tried in Chromium. With Stet and Node
22.15 or later, run this in the project's folder, and open the address that it prints.

    stet run --watch

Each new factory has suppliers with different hidden flaws, but these figures hold in all of them.

1. Press **Take a seat**. You have $40,000, and the drawing board has a chair with pine legs, bolted
   joints and a cane seat.
2. Press **Test 4 samples · $1,040**, and press **Pause** about five seconds later. The survival
   chart shows how many of the samples still stand after so many sittings.
3. Press **Set price and warranty**. The offer is to cafés, at $80 with a warranty of 3 years, and
   it gets 212 orders a month. Beside it is what your test says about the risk.
4. Press **Launch this chair**, and then **Keep selling**. The year takes about twelve seconds, and
   its summary says that you sold 2,544 chairs for $203,520.
5. Press **Design the next chair**, and look in **Returns** and **Books**. How many chairs come back
   depends on your suppliers, and the last warranty still has three years to run.

## What is proved, and what is only tested

`stet prove` proves these of the game's rules, for every factory and every move.

- **A chair fails at its weakest part,** and that part gets the blame. Its life depends only on its
  factory, design and serial number, and no move changes the suppliers. Each chair that's built goes
  to exactly one rig or customer.
- **A stopped test is a survival up to that point.** A sample gets 400 sittings a day. It leaves its
  rig only when it's stopped, when it has broken and is replaced, at a launch or when the factory
  closes, and is then noted as it stands. No note is lost or rewritten.
- **A curve counts each chair once, and only as far as it's been seen.** That holds for a design and
  for each part. A break counts against the design and just the part that broke, and never if it's
  still to come or came after its warranty.
- **Each chair that breaks within its warranty is refunded its price once, and no other is.** No
  move changes a sale's price, warranty or date, and refunds never exceed sales. A shipment
  complains of a part just when that part has cost a refund, on a date within the warranty and not
  after today. A chair counts as covered just while it stands and has warranty left, and a model's
  worst case is the price paid for those.
- **A launch sells the design on the board, on the terms that it's given.** The model keeps what its
  market thought just before the launch. It ships the orders for that opinion and that day's terms
  every 30 days, and nothing else sells a chair. New terms change only the model on sale.
- **A model is forgotten just when it's withdrawn within 29 days,** so never once it has sold a
  chair. An offer's discount is 6% for each part that its market remembers. The game foretells
  rightly whether a withdrawal would be forgotten, and the date, chairs and sales of the shipment
  that it would lose, unless the bank closes the factory first.
- **You pay for what you use.** Cash is $40,000 plus sales, less refunds and costs, and goes by no
  estimate. Each rig, sample, chair and day's rent is charged once, and nothing else is. A day of
  testing moves the date on by one and sells nothing, and no test runs while a model is on sale or
  after the factory has closed.
- **The bank and the lease end the game** just when the rules below say, even in an edited save.
- **A move is refused just when a rule forbids it,** such as buying a rig without the cash or
  testing while a model is on sale. A refused move changes nothing.
- **A save keeps its factory's number and every move that it's given,** in order.

A few things are proved of the page, and they rely on Stet's experimental model of one. It saves
only after its check for a newer game has passed, and never within a tick's run of days. Only the
clock's own buttons ask the clock to start. The proofs don't rule out a panic, since a save is
checked as it's read, and some sums and indexes are checked as the game runs.

Everything else is only tested, by `stet test`.

- **The page** is tested for its words, figures and charts, for showing nothing hidden, and for each
  control making the move that you meant. So are when the clock runs and stops, and all that guards
  against a slip of the finger. Layout is measured in Chromium from 320 to 1,920 pixels. Touch is
  emulated, and no real phone has been tried.
- **What buyers pay and order** is tested, including that the discounts come off and that the offer
  shows the orders that the launch gets. So are the catalog's prices and how often each market sits.
- **The wear model** is tested for how each part's life is drawn, for late chairs being like early
  ones, and for the rigs' curve and the customers' coming out alike.
- **The estimates** are tested. The counts behind a design's or a part's curve are proved, but not
  the percentages, the likely range, the totals of chairs and breaks, the product of the parts'
  shares, the expected refunds or when a figure says "at least".
- **The reports** are tested. They are each model's totals and its customers' curve, the letters,
  the books' years and quarters, the score and the rank.
- **Saving and loading** are tested for storing each move, giving back the same game, owning up to a
  save that can't be read, and finding another tab's save. Nothing checks that a tick saves only
  once.

One test plays 60 whole games beside a plain model of the factory, comparing the books every day,
and has to reach every kind of ending. Ten more games compare the estimates. Another test checks
that some testing earns more than none, and more than too much.

## The rules

### Testing and selling

One crew does both, so a launch stops every test. The clock then waits until you press "Keep
selling", even on fast forward. The page refuses a launch that nobody would order.

A model sells for a year, or until the lease ends, and ships every 30 days. Meanwhile you can change
its terms for later sales, or withdraw it. Part of a month ships nothing, so before you withdraw,
you're told when the next shipment is due, with its chairs and sales on today's terms. Neither that
question nor the offer foresees a bankruptcy.

Buyers pay 6% less for each part that their market has been offered before, and less again if your
chairs keep coming back. But a market forgets a model that you withdraw up to 29 days after its
launch, before its first shipment, and the question says so. That model's parts then count only if
one that's remembered had them too. From the 30th day a model counts, even if nobody ordered it.
Either way it keeps its number and its place in your list, and you get back no days, rent or stopped
tests. The summary that follows warns of covered chairs only if the model sold some.

### Money and the end

You pay for rigs, samples and chairs, and you pay rent for each day until the factory closes. It
closes when no model is on sale and it's too late for a new one to ship. Shipments and refunds come
in overnight, so the books count those dated 1 January in the year that has just ended.

You're bankrupt if you owe more than $20,000, even after the factory has closed. That ends the game
at once, and running warranties are never paid. Otherwise you retire on the first day that ends with
the factory closed and no chair covered, and your score is your cash. You may retire owing up to
$20,000, ranked Rock Bottom. Either ending shows your suppliers' flaws.

### What the figures mean

**A design's curve** is the Kaplan-Meier estimate, with a likely range of 80%. It rests on the
design's samples and its sold chairs, from every model and market. A refunded chair broke at its
sitting. Any other sold chair is a survivor up to today or its warranty's end, whichever came first.
The lab's and the offer's charts go by it, as do the offer's first three outcomes. Only samples get
markers and go in the notebook, and Returns sets a model's customers against the tests alone.

**The parts book** gives each part that you can order a curve of its own, from every chair that had
it. When another part broke first, this one survived up to and including that sitting. Past the most
sittings seen, a share is unknown, unless it had reached zero. A part is untried until something has
sat on it, though its new chairs are already counted. You can chart any tried part without changing
your design.

**Going by its parts** multiplies the three parts' shares at each sitting. It's the second line on
the lab's and the offer's charts, as far as all three are known, and it's the offer's fourth
outcome. A part that isn't known as far as the warranty's end counts at its last share, or at 100%
if it's untried. The outcome then says "at least" and names the part, unless the product is zero.
Parts can wear differently in other company, so this never alters the design's own curve or range.

**The terms on sale** show what share comes back on that warranty, by the design's curve and by its
parts. Each says "at least" where it isn't known that far.

**Refunds to come** are what the covered chairs are expected to cost. Each counts for its own price,
times 1 − (share standing at its warranty's end ÷ share standing at its sittings so far), on its
design's curve. Past what's known the curve stays level, and the sum says "at least". Each model
shows its sum to the nearest dollar, even after a bankruptcy, and the worst case, in which every
covered chair comes back. The total of those rounded sums is beside the cash until the game ends.
Cash, the bank and the score ignore all of these estimates.

### The controls

Pause and each Stop are buttons of their own. They keep their places, and do nothing when there's
nothing to stop. No button that spends money or starts the clock takes those places, so a late press
does neither. Pause, Stop, Load and the buttons beside them keep the keyboard's focus when their job
is done.

To read a chart, point at it, or tab to it and use the arrow keys. A finger reads a chart or sets a
slider by a tap or a sideways drag, which takes hold after 15 pixels or at the lift. Its reading
stays until you tap something else. A price or a warranty changes only when you set it, and never by
a swipe that scrolls the page, wherever it starts, or by a touch that stops the page gliding.

When a press changes the screen, opens or closes a dialog, or dismisses a toast, a second press does
nothing if it's within 24 pixels, and within half a second of the end of the first.

The notebook wraps a name that doesn't fit. On a phone, an untried part takes one line of the parts
book, with its name, "untried", and its chairs if it has any.

A tick of the clock has 200 ms. Measured by hand on a desktop machine, one on fast forward in a
tenth year took about 30 ms, or 90 ms after 24,000 returns. A factory like that will slow the clock
on a slower device.

### Saves

The game saves itself in the browser, after each move or tick. A reload forgets an offer that hasn't
been launched, and a killed browser can lose its last minute. A tab that has fallen behind another
has to catch up before it can play, which cancels any question that it was asking. Two tabs that
save within milliseconds of each other can still lose a move.

If a save can't be read, the page says so in place of its welcome, and opens a new factory. It says
so on each visit until that factory has been saved, and the old text is then kept as
`factory.unread`.

In a game that was saved before buyers could forget, the launches keep the orders that they got. Its
next launch goes by today's rule, for its earlier models too. An older version of the page may
misread today's saves, so don't go back to one.

## The code

All of it is in site/src, where each file's tests are beside it and share those in helpers/.

| Where | What it has |
|-|-|
| rules/ | The game and its claims, with no vars or views. Start at game.stet. |
| session.stet | This tab's game, what's known of it, and its save. |
| ticker.stet | The clock and what stops it. Every button makes its move with `ticker.play`. |
| navigation.stet, questions.stet | The room on the screen, and what's asked before a step that can't be undone. |
| finger.stet, double_press.stet | Telling a tap or a drag from a scroll, and dropping a second press. |
| views/, art/ | The screens and the drawings. |

Every estimate is made from rules/knowledge.stet's `Knowledge`, which has what's been seen and none
of the hidden model. No estimate is saved, and no move reads one.

rules/promises.stet says what each move has to do, and rules/plain_factory.tests is the plain model.
They repeat the game on purpose, as do the slow model in rules/survival.tests and the sums inside
claims. Keep them apart from the code, and change a rule in both. A save is a seed and a list of
moves, so a new rule also changes how old saves play out, unless rules/save.stet replays them by the
old one. Tests replay old saves, as a warning.

The page uses Stet's look, icons, tabs, dialogs, toasts, tooltips and data table. It leaves out
shortcuts, since each of its few commands is a button, and the combobox, since there are at most 15
parts to chart. It leaves out extra/gestures, which takes every touch, since a swipe has to scroll
the page. Stet has no chart here, so those are drawn by hand. views/parts_book.css restyles the data
table's cards, so it repeats the width at which they begin.
