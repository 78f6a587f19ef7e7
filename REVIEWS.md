# Reviews

## 2027-01-08, of db44157

One small bug, and none in the garden's rules or its saves.

### Bug: a bush that's dragged by its top isn't the piece that moves

The top of a bush is painted over the bank of the row above, and a press there goes to that row.
That's about a tenth of a bush in flower, and a twentieth of a young one. The points below are in
the picture's units, 1000 across. At 1280 by 800, each is 15 pixels right of the tile's center and
27 or 28 above it.

- **Input:** on your own hill, new, press the upper right flower of the bush on C2, 18 right of the
  tile's center and 34 above it. Drag to C3 and let go, by mouse or finger.
  **Right:** "Bush moved from C2 to C3", since the README says that any bush of yours can be dragged,
  and that's the bush that was pressed.
  **Seen:** "Bush moved from B2 to C3". The bush on C2 stays, and the one from B2 loses its flowers.
- **Input:** in Soft edges, plant bushes on E2 and E3, and pick up the chalk. With the mouse, press
  the leaves of E2's bush, 18 right and 33 above. Drag to E3 and let go.
  **Right:** it's refused, as it is from the middle of the bush. A drag works whatever is in your
  hand, and never replaces anything.
  **Seen:** "Chalk wall placed on E3", with no message. The bush on E3 is gone.

Undo mends both. A mouse shows the outline on the upper tile beforehand, but a finger has no warning.
A plain click on that flower of C2 also goes to B2, and takes that bush back.

### For the owner to decide

Each of these is as the README says, and each could cost a player something.

1. **A rollback loses every garden and rosette.** I won a rosette with a dragged piece, loaded the
   build from before moves (898bc77), and let it rain once. Back on today's build the score was 0/12.
   The old page does say that it's a new game, and the save is under "hydrangea-hillside.unread", but
   nothing on the page brings it back. An old tab that's merely left open did no harm: it said that
   it couldn't save.
2. **One bad entry costs the whole save.** With one garden's move damaged by hand, the other garden
   and its rosette went too. The page says so.
3. **The forecast and the ticks ignore uses that later seasons have kept,** with no word of that on
   the hill. In Soft edges, with the answer laid out and a bush moved in spring, winter says "4 of 4
   will bud as asked", and two rains later Old Tom is disappointed. Look ahead does count such uses.
4. **Moving a budded bush wipes its buds, without warning,** even if it's then moved back. In that
   same garden, the complaint is that E3 "was planted too late to bud", though it was planted in the
   first summer. On your own hill, a finger that means to scroll from a bush moves it in this way.

### What I tried

All of it was on the built page in Chromium, with simulated fingers and no real phone.

- A separate model of the README's rules, against 1,261 steps in all thirteen gardens, by mouse and
  by finger: each written answer, and then random clicks, drags, rains, earlier seasons, strikings
  out, Undos and reloads. Dates, waits, the shed, rosettes, Look ahead's counts, and four tiles'
  readings and flowers agreed after every step.
- Dragging after a double click, with text selected, off the hill, onto a button, with both mouse
  buttons, by pen, zoomed in, and with a second finger. Keys in the middle of a press, and behind a
  dialog. Double clicks on buttons.
- Full storage, which is reported and later saved. Saves that name seasons and uses that aren't
  there. A hill of 1,000 years with a use in each season, where a drag took under 0.3 s.
- Seventeen window sizes from 320 to 1920 pixels wide, at none of which a control covers a tile.

I didn't try two tabs saving within the same few milliseconds, which one player can't do by hand.
