# Reviews

## 2027-01-09, at e607774

### What was tried

All of it was on the built site in headless Chromium, with emulated touch for phones.

- Comparisons on 213 generated beaches of 1 to 400 sunbathers, against a model written for this review.
  They had over 1,000 tows, and every figure agreed. So did Skip to the end and its Undo, on 200 of them.
  The slowest took 11 seconds, with 400 sunbathers, six carts and leaps.
- 1,500 random keys, strokes, drags, Undos and reloads, with the count checked after each. They included
  161 drops on winning spots, all of which won.
- Six of the ticket's seven cases (not 3), links that were cut short, two windows, Back to a cached page,
  blocked storage, comparing offline, and phones held both ways.

No wrong vote, map or race turned up. The four bugs are in how the page takes input and saves it.

### Bugs, worst first

1. **On a small phone held sideways, Watch or Skip to the end leaves no way to reach any control.**
   - *Input:* On a touch screen of 667 × 375 or 640 × 360, open Scatter or huddle, and tap Compare races
     and then Watch. Swipe up or down.
   - *Right:* The page scrolls, or Pause, Rewind and the count can be reached in some other way. She has
     to be able to stop the race and read its result.
   - *Seen:* The sand fills the whole screen, and no swipe scrolls it, in the middle or at either edge.
     At 667 × 375, Skip to the end does the same, and a reload comes back to the same place. At
     740 × 360 and 844 × 390, a swipe in the margin beside the sand still scrolls.

2. **Painting that was saved can be lost for good while a second window plays the same scene.**
   - *Input:* Open Scatter or huddle in two windows, side by side. In the first, choose Leaps and press
     Play. In the second, choose Paint and click once on the sand. Repeat, pressing Play again each time.
   - *Right:* The new sunbathers stay, and the race stops, as happens most times. README.md says that the
     browser keeps each scene as you left it.
   - *Seen:* In 4 of 95 clicks, the new sunbathers were saved, and then vanished from both windows and
     from storage. One went from 251 to 253 and back to 251. There was no message, and Undo and Redo were
     disabled. With small steps, it happened in none of 98.

3. **A click on the winner's crown moves a cart, and can change who wins.**
   - *Input:* On a first visit at 1280 × 800, click Mint in the count. Then click the middle of the gold
     crown on Blueberry, 40 units above the center of (8, 13).
   - *Right:* Blueberry is picked up, and nothing moves. README.md says that a press on or beside a cart
     picks it up, and that such a click moves nothing.
   - *Seen:* Mint jumps from (22, 10) to (8, 11), and Cherry now wins with 95 votes. If Blueberry is the
     cart that's picked up, it jumps to (8, 11) itself. Only the crown's bottom edge picks the cart up.

4. **On a phone, a press on one cart's parasol picks up another cart.**
   - *Input:* On a touch screen of 390 × 844, open Scatter or huddle. Press the middle of Plum's purple
     parasol, 44 units above the center of (18, 14), and drag to (10, 20).
   - *Right:* Plum goes to (10, 20), by the same rule in README.md. It's drawn whole, and it's what is
     under the finger.
   - *Seen:* Blueberry goes to (10, 20), and Plum stays. Likewise, a tap on the upper half of Orange's
     parasol picks up Mint.

### For the owner to decide

These are known or look deliberate, but could hurt a user.

- **An old link that's cut short shows another election, with no warning.** Three winners as a
  `#beach=01` link, cut to 386 of its 774 characters, opens with 92 ballots in place of 189, and Cherry
  has 1 vote in place of 66. Links that the page writes today were refused when cut.
- **While one window plays a scene, a stroke in a second window is thrown away,** with no message. All
  three one-second strokes that were tried on The endless chase were lost.
- **Undo goes back only 200 steps, and each arrow key is one.** After erasing a crowd and nudging a cart
  200 times, Undo can't bring the crowd back. README.md doesn't give this limit.
- **A long loop is never announced.** With Leaps, this runoff repeats every 1,724 moves, and at move
  3,666 the caption still tells of no loop:
  `#beach=021e010600gj01k8023s03hr046a05klps1soc1sekg4hkd4s48kicd4cc3c14g4j44s3cicoc7sqkascc441sas4sicjsg4`
- **The keyboard can't ask everyone.** Worked out from the scenes' crowds, no spot reaches 8 of the 201
  sunbathers in Race to the middle, and from 0 to 7 in the other scenes.
- **README.md's open question about tows under points still stands.** Its example does as it says.

## 2027-01-09, a second review, at 7356bf1

### What was tried

This one looked where the first didn't, again on the built site in headless Chromium, with emulated touch.
The code hasn't changed since, so the four bugs above are still open.

- 5,250 random steps on 75 generated beaches of 1 to 12 sunbathers, laid out for ties and in corners,
  against a model written for this review. They mixed One move with changes of rule and of steps or leaps
  in mid-race, Undo, Redo, Rewind, comparing, and adding and sending home carts. Every move's caption
  (2,340 moves, with 258 tows), count, one-on-one line, ballot from Ask and small map agreed. So did the
  ticket's case 3.
- Double clicks, keys pressed behind each dialog, a pen, a pinch, two mouse buttons, a resize in mid-drag,
  twelve window sizes from 320 to 2,560 pixels wide, dark mode and high contrast.
- Full storage, a frozen tab, links with stray text, plain HTTP, comparing after its script failed to
  load, 400 sunbathers at a sixth of the speed, memory over 424 moves and 90 comparisons, and a reset of
  the graphics.

Again, no wrong vote, map or race turned up. There are three bugs, of which only the first changes a beach.

### Bugs, worst first

1. **A double click on Keep my crowd erases some of the crowd. Other buttons that close a dialog can
   change the beach too.**
   - *Input:* On a first visit at 1280 × 800, choose Erase and click (8, 13), which leaves 180 ballots.
     Click Start this scene over, and then double-click the middle of Keep my crowd.
   - *Right:* There are still 180. README.md says that declining changes nothing else, and its rule 5
     says the same of closing a comparison. A double click on a cart's Send home button does act just once.
   - *Seen:* There are 177, and that's saved, with no message. It happened on every try, with 50 to 300 ms
     between the clicks. Undo brings them back, if she notices before she changes scene or reloads.
   - *Also seen:* With Paint chosen, the same double click adds sunbathers. With Blueberry picked up, it
     sends Blueberry to (31, 11), and Mint wins in its place. A double click on Start over leaves Blueberry
     on (36, 11), so the scene isn't as it began. On a touch screen of 390 × 844, open Scatter or huddle,
     tap Compare races, and double-tap Close: Blueberry goes from (17, 11) to (36, 0), and from 1st to last.

2. **After the browser resets its graphics, the beach and the small maps stay blank.**
   - *Input:* Open the page with an accelerated canvas, and restart the browser's GPU process, as a
     driver's reset would. Here that was DevTools' `Browser.crashGpuProcess`, with the flags
     `--use-angle=swiftshader --enable-unsafe-swiftshader --ignore-gpu-blocklist --enable-gpu-rasterization`.
   - *Right:* The pictures come back once the browser has restored the canvas, which it reported doing.
   - *Seen:* Five seconds later, and after moving the mouse over it, the sand has no crowd, carts or tint,
     under "Drag it onto any tinted spot." Choosing Runoff brings back the beach, but the three small maps
     stay blank. The beach itself isn't lost.

3. **In high contrast, the count doesn't show the name of the cart that's picked up.**
   - *Input:* Open the page with forced colors, as Windows' contrast themes give. Here they were emulated.
   - *Right:* The first row reads "Blueberry 80 votes", as the other rows give their names.
   - *Seen:* In the light theme the name can't be seen at all, and in the dark one it's black on nearly
     black. On a first visit, that's the winner's row.

### For the owner to decide

These are known or look deliberate, but could hurt a user.

- **In a narrow window, nothing shows that there are more scenes.** At 390 × 844 the row of tabs looks
  complete with three, and after opening a link, none of those is marked as open. A swipe finds the
  rest. At 600 × 700 with a mouse, Your beach is out of sight, with no scroll bar, and the wheel doesn't
  bring it in.
- **A pinch on the sand, or a click on the sea, moves a cart.** On a first visit on a phone, spreading two
  fingers from (18, 18) and (24, 18) zooms nothing, and takes Blueberry to (13, 18). After ten moves, pick up
  Mint and click the sea just under the toolbar: Mint goes to the top row, and Rewind is disabled, even
  after Undo.
- **Undo and a change of rule in mid-race don't go well together.** After ten moves, choose Runoff and
  Undo. The carts haven't moved, but the race is forgotten and Rewind is disabled. After five moves, Runoff
  and five more, one Undo takes back the rule and the last five, and leaves the carts in mid-race.
- **Only its link leads back to the work on an earlier link.** Paint on beach A from the ticket, and then
  open another link. Back doesn't return to it, and the page has taken A's link out of the address. The
  painting does come back if she still has that link.
