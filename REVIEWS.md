# Reviews

## 8 January 2027, at 2cc066e

One bug was found. Everything here was seen in the built page, in Chromium.

### What was tried

- The ticket's withdrawals, a withdrawal in the lease's last month, and the parts book at 320, 390,
  768 and 769 pixels.
- 80 drawn games beside a separate model, which shared only the chairs' lives with the program. It
  compared cash, refunds to come, the withdrawal question and summary, the drawing board, the parts
  book, the offer and the next launch's orders. All 1,299 comparisons agreed.
- Double clicks and taps on the buttons that change the screen, at several window sizes.
- Two tabs, one with the withdrawal question open as the first shipment went out in the other. Saves
  that were cut short, empty, edited or made by the previous version. Full storage.
- 125 tested designs, 2,000 forgotten launches, and a game that ran to 1975.

### Bug: a double click on Launch can change the price

**Input.** Open a new game in factory 12, in a window of 1,280 by 580 pixels, as on a small laptop.
Go to Sales, and leave the offer at cafés, $80 and 3 years. Scroll to the foot of the page, where the
four outcomes are. Double-click the middle of "Launch this chair", with 150 ms between the clicks.

**Right answer.** The model sells at $80, and gets the 212 orders a month that the offer showed. On
7 February cash is $44,248, as it is after a single click. The ticket and README.md both say that
the orders that the offer shows are the orders that the launch gets.

**What it did.** The second click set the new model's price to $160, which gets no orders. Nothing
asked or warned, and the clock ran on. On 7 February cash was $32,800, and it was too late for cafés
to forget the model. The clock first stopped on 22 July, at −$200, with no chair sold.

It depends on how far the page is scrolled, and didn't happen at heights of 560 or 600. A milder
form shows on a phone, at 390 by 844. With "Set price and warranty" 470 pixels down the screen, a
double tap on it changed the offer's price to $160. At 365 pixels, it changed the warranty to 6 years.

### For the owner to decide

1. **Is one second long enough to take back a mistaken launch?** A launch starts the clock, and the
   first shipment went out 1.0 s later, or 0.4 s if fast forward had been left on in the lab. On a
   phone 664 pixels high, "Withdraw this model" is 1,400 pixels down the page. So a slip like the
   ticket's will usually still cost 18%, unless the player hits Pause at once.
2. **Should Sales warn of a bankruptcy that rent alone makes certain?** README.md says that the
   withdrawal question doesn't foresee one, and nor does the offer. In factory 12, owing about
   $16,000 in October 1955, the offer showed $65,376 profit. After a launch on the 11th, the
   question said that 212 chairs were due in 30 days. The bank closed the factory after 21. Only
   the lab has a warning.
3. **May this version ever be rolled back?** In factory 12, launch the ticket's offer, withdraw at
   once, launch it again and sell for a year, which gives $104,816. The previous version (60cced2)
   opens that save at $53,704, and one move there makes that permanent, even back in this version.
   A tab that was left open on the previous version shows $53,704 too, but can't save.
4. **Are the two losses that README.md names still acceptable?** Both happen. Two tabs that moved in
   the same millisecond both played, and the page then asked to catch up. A browser that was killed
   3 s after a launch came back without the launch.

## 8 January 2027, a second review, at 81191eb

Two more bugs were found. Everything here was seen in the built page, in Chromium. Touch was
emulated, and no real phone was tried.

### What was tried

- Swipes and taps on a phone, very short screens, and the tables at widths from 770 to 1,920 pixels.
- Leaving the page and coming Back, with and without the browser's page cache. Blocked storage.
- Enter held down on Buy a rig, Launch, Withdraw and New factory. Late key presses at the end of a
  model's year and at a bankruptcy. A slow press on Pause, and dragging the price as the clock ran.
- Sorting the notebook and the parts book by every column, and picking a design from a sorted
  notebook that had just grown.
- 80 drawn games, of which 70 went bankrupt and 6 retired. The ledger, the sales chart, each model's
  sales, refunds and broken parts, and the cash added up with one another in all of them.

### Bug: scrolling on a phone can change the price or the warranty on sale

**Input.** Open a new game in factory 12, on a touch screen of 390 by 844 pixels. Launch the offer
to cafés at $80 for 3 years, and tap Pause. Scroll down toward "Withdraw this model", with one swipe
that starts on the Price slider's line, 290 pixels from the left and well clear of its knob. Move the
finger straight up by 200 pixels.

**Right answer.** The page scrolls, and the terms stay as they are, since the player only scrolled.
The model keeps the 212 orders a month that the offer showed, and cash is $104,816 after its year.
That's what happens if the swipe starts 45 pixels lower.

**What it did.** The page scrolled, and the price became $245, which gets no orders. The slider
showed the new price, but nothing asked or warned, and the change was saved. After "Keep selling",
the clock first stopped on 22 July, at −$200, with no chair sold.

The same swipe on the Warranty slider made it 8 years, and the chairs that then ship keep that. Left
for the year, the model had cost $151,040 in refunds by August 1960, with 2,036 chairs still covered.
On 3 years it costs $25,120 in all.

It happened with every swipe, up or down, that started within 20 pixels of the line, and the sliders
span the panel. The offer's Warranty slider does it too. So does a bare slider in Chromium, but here
one touch changes what's being sold. Unlike the double click above, it needs no second press and no
particular window size.

### Bug: the notebook cuts off the seat, so different designs look the same

**Input.** In a window of 1,024 by 768 pixels, play until 1957. Load one sample each of Hairpin ·
Dovetail · Cane, Hairpin · Dovetail · Leather and Hairpin · Dovetail · Plywood. Look at the notebook.

**Right answer.** Each row names its design, since that's all that says whose results it holds.

**What it did.** All three rows read "Hairpin · Dovetail ·", and then a sliver of a letter. Pointing
at a name shows no more, and dragging the column's edge doesn't widen it. Clicking a name does put
the right design on the board. The column is about as narrow at 770 to 960 pixels. At 1,280, the
seats read "Car", "Lea" and "Ply".

### For the owner to decide

1. **Should a finger be able to read a chart?** README.md says to point at any chart to read it. On
   the lab's survival chart, neither a tap nor a sideways drag changed the reading, which stayed at
   the longest test. So a phone gives no figure for any other number of sittings.
2. **Should the ticket's case 5 be playable as it's written?** At $300 for 1 year, the button is
   disabled and says "Nobody will pay that", so that launch can't be made. Its test starts from a
   ready-made save. A player gets there only by launching on other terms and changing them. The
   refusal looks deliberate, but README.md doesn't mention it.
