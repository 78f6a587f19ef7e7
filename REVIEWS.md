# Reviews

## 2027-01-08, of db44157

One small bug, and none in the garden's rules or its saves.

### Bug: a bush that's dragged by its top isn't the piece that moves

The top of a bush is painted over the bank of the row above, and a press there goes to that row.
That's about a tenth of a bush in flower, and a twentieth of a young one. The points below are in
the picture's units, 1000 across. At 1280 by 800, each is 15 pixels right of the tile's center and
27 or 28 above it.

- **Input:** on your own hill, new, press the upper right flower of the bush on C2, 18 right of the
  tile's center and 34 above it. Drag to C3 and let go, by mouse or finger.
  **Right:** "Bush moved from C2 to C3", since the README says that any bush of yours can be dragged,
  and that's the bush that was pressed.
  **Seen:** "Bush moved from B2 to C3". The bush on C2 stays, and the one from B2 loses its flowers.
- **Input:** in Soft edges, plant bushes on E2 and E3, and pick up the chalk. With the mouse, press
  the leaves of E2's bush, 18 right and 33 above. Drag to E3 and let go.
  **Right:** it's refused, as it is from the middle of the bush. A drag works whatever is in your
  hand, and never replaces anything.
  **Seen:** "Chalk wall placed on E3", with no message. The bush on E3 is gone.

Undo mends both. A mouse shows the outline on the upper tile beforehand, but a finger has no warning.
A plain click on that flower of C2 also goes to B2, and takes that bush back.

### For the owner to decide

Each of these is as the README says, and each could cost a player something.

1. **A rollback loses every garden and rosette.** I won a rosette with a dragged piece, loaded the
   build from before moves (898bc77), and let it rain once. Back on today's build the score was 0/12.
   The old page does say that it's a new game, and the save is under "hydrangea-hillside.unread", but
   nothing on the page brings it back. An old tab that's merely left open did no harm: it said that
   it couldn't save.
2. **One bad entry costs the whole save.** With one garden's move damaged by hand, the other garden
   and its rosette went too. The page says so.
3. **The forecast and the ticks ignore uses that later seasons have kept,** with no word of that on
   the hill. In Soft edges, with the answer laid out and a bush moved in spring, winter says "4 of 4
   will bud as asked", and two rains later Old Tom is disappointed. Look ahead does count such uses.
4. **Moving a budded bush wipes its buds, without warning,** even if it's then moved back. In that
   same garden, the complaint is that E3 "was planted too late to bud", though it was planted in the
   first summer. On your own hill, a finger that means to scroll from a bush moves it in this way.

### What I tried

All of it was on the built page in Chromium, with simulated fingers and no real phone.

- A separate model of the README's rules, against 1,261 steps in all thirteen gardens, by mouse and
  by finger: each written answer, and then random clicks, drags, rains, earlier seasons, strikings
  out, Undos and reloads. Dates, waits, the shed, rosettes, Look ahead's counts, and four tiles'
  readings and flowers agreed after every step.
- Dragging after a double click, with text selected, off the hill, onto a button, with both mouse
  buttons, by pen, zoomed in, and with a second finger. Keys in the middle of a press, and behind a
  dialog. Double clicks on buttons.
- Full storage, which is reported and later saved. Saves that name seasons and uses that aren't
  there. A hill of 1,000 years with a use in each season, where a drag took under 0.3 s.
- Seventeen window sizes from 320 to 1920 pixels wide, at none of which a control covers a tile.

I didn't try two tabs saving within the same few milliseconds, which one player can't do by hand.

## 2027-01-08, a second review, of a713e4a

Four bugs in the page, and none in the garden's rules or its saves. The first two came with moves:
the build from before them (898bc77) gets the guest book's double click and the swipe right, and the
ticket says that clicks do what they did. Neither gives a message, and Undo mends both.

### Bug 1: a double click in a dialog uses a tool on the piece behind it

- **Input:** at 1280 by 800, put the peat on D5 in Dusk to dawn, and go to another garden. Open
  Visitors, and double-click the middle of "6. Dusk to dawn", which is over D5.
  **Right:** the garden opens as it was left, as it does when the tile behind is bare. The player
  only chose a garden, and hasn't seen its hill yet.
  **Seen:** the peat is gone, and "Peat bed taken back from D5" is saved as a use.
- A double tap does the same at 390 by 667, with the peat on E6 in Too much chalk.
- At 1920 by 1080, after one rain on your own hill, press "Start over" and double-click "Clear it".
  The hill should go "back to how you found it", but has "Bush taken back from D7".

### Bug 2: a touch that stops the page scrolling uses a tool on the piece under it

- **Input:** on your own hill, new, at 390 by 667, swipe the page up from the shed and let go. While
  it's still gliding, touch the bush on F5 to stop it.
  **Right:** the page stops and the garden is unchanged, as happens on F4, which is bare. The browser
  doesn't count that touch as a click.
  **Seen:** "Bush taken back from F5". The same happened to E4, with the page gliding either way.

### Bug 3: after the browser's graphics restart, the hill is blank, and then drawn in the wrong place

A graphics driver's reset can do this to a player. I brought it about with DevTools'
`Browser.crashGpuProcess`, in a Chromium whose canvases were accelerated by SwiftShader.

- **Input:** open The twins at 1280 by 800, and restart the graphics. The canvas gets `contextlost`
  and then `contextrestored`. Let it rain, click C3 where it's drawn, and press B.
  **Right:** the hill is painted again, a click works on the tile that's under it, and B shows summer.
  **Seen:** the tiles and bushes vanish, as do the portrait, the jar and the tools' pictures. After
  the rain the hill is back at seven tenths of its size, and the click on C3 goes to B1. After B, the
  picture is still autumn's. Nothing is lost, and a reload mends it, but nothing says so.

### Bug 4: in dark high contrast, the name of the tool in hand can't be read

- **Input:** open Two weddings with `forced-colors: active` and a dark scheme, as DevTools emulates.
  **Right:** "Drain" can be read, as the other tools' names can.
  **Seen:** it's black on nearly black.

### For the owner to decide

1. **An answer can fail after "Back to the first summer",** since the failed try's uses are kept, and
   the answer doesn't say to start over. In Clay remembers, put the peat on B3, take it back in autumn,
   and rain until Hana is disappointed. Go back and follow the answer: she finds 4 of 6.
2. **A double click on "Strike out" strikes two uses,** since the next row moves under the pointer.
3. **A postcard has the answer's ghosts on it,** so it gives the answer away, though it leaves off
   the tiles' names. One that's taken early in a shower has the old season under the new date.
4. **With a Russian keyboard layout, R and Ctrl+Z do nothing.** The buttons are still there.

### What else I tried

It was all on the released page in Chromium, with simulated fingers and keys, and no real phone. I
read the rules, but didn't repeat the first review's model of them. These were all sound:

- Restarting the browser. Coming Back to a cached page after another tab had changed its garden.
  Storage that's forbidden, which is reported, and storage that's cleared from another tab.
- Starting over in each visitor's garden of the oldest save, and reloading. No old click came back,
  and all twelve rosettes stayed.
- Keys with nothing focused, with Caps Lock, held on a button, and after the focused button was
  disabled. The list of years, across rains and "Start over".
- A pinch with one finger on a bush and one off the hill, dark mode, and a phone's postcard.
- A season of 3,000 uses, where a click or a striking out took under half a second.
