# The Hydrangea Hillside

This is a garden puzzle that you play in a browser. Hydrangeas bloom blue in acid soil and pink in
limy soil, and each season's rain carries both one row downhill, so you paint with soil several
seasons ahead. Twelve visitors ask for stripes, a gradient, a single blue bush among pinks and more.
There's also a hill of your own, where nobody comes and anything is allowed.

## Start it, and please the first visitor

You need Stet, and Node 22.15 or later. Run this in the project's folder, and open the address that
it prints:

    stet run --watch

A new game opens at "Something blue", where Mrs. Alder wants three blue bushes by next summer. The
rows are lettered from the top, and their tiles are numbered from the left. The caption on the hill
names the tile that you point at.

1. The peat bed is already in your hand. Click D4, the tile just above her labels, to put it there.
2. Pick up the **Tester**, and click E4 to read the soil of one of her bushes.
3. Press **Let it rain** four times, and watch the acid arrive:

| Rains | The tester says | Her card says |
|-|-|-|
| 0 | Neutral | 0 of 3 planted in the right soil |
| 1 | Acid −6 | 2 of 3 planted in the right soil |
| 2 | Acid −9 | 3 of 3 will bud as asked |
| 3 | Acid −10 | 3 of 3 budded as asked |
| 4 | Acid −11 | Granted |

She gives you a rosette, and your score is 1/12. Your gardens are saved in the browser as you go.
Each visitor has an answer if you're stuck, and *How to play* lists the keys.

These commands are for working on the game. The tests need Chromium.

| Command | What it's for |
|-|-|
| `stet prove --thorough` | It proves the code's claims. |
| `stet test --thorough --scripts` | It runs the tests, and the scripts in test/. |
| `stet build && SITE=site/tmp/site slow/graphics.mjs` | It crashes Chromium's graphics, and checks that the pictures come back. |
| `stet release` | It writes the finished site to site/dist. |

## The game's words

- A **piece** is a bush, peat bed, chalk wall or drain. The **shed** holds the pieces and terraces
  that a visitor lets you place. A **ghost** is a faint picture of one that isn't there yet.
- A **use** is what one click of a tool, or one drag, meant to do. A **move** is the use that
  carries a piece to another tile. A use **waits**, kept but skipped, while it would be refused or
  would change nothing.
- A **change** is a use, the striking out of a use, or a rain into a new season. A garden's
  **journal** is the saved list of its changes.
- The **strip** is the row of seasons under the date.
- A **label** marks a flower that the visitor wants, and has a **tick** while it's on course. The
  **verdict** is that the visitor is pleased, or disappointed.
- The **forecast** shows what the next rain will do, and **Look ahead** shows what will bloom.

## Rules that must always hold

The first three are SPEC.md's.

1. Seepage never travels uphill, and its whole-number shares always add up to what left the tile.
2. A bush takes its color from its own soil at budding time. It keeps that color until it next buds,
   or is taken back, replaced or moved.
3. The forecast matches the coming season if nothing more is placed.
4. Each visit is judged on its day, unless an earlier one disappointed, and is granted just if every
   flower is as asked. A visitor is pleased once all their visits are granted. After either verdict,
   no tool works, no piece moves and no rain falls.
5. If nothing more is changed, the awaited visit finds exactly the flowers that Look ahead showed.
   If the hill is left alone, the ticks of the last winter before it come true.
6. On a visitor's hill, the shed is never overdrawn, and the pieces, terraces and soil that were
   there before you stay.
7. A use that works does what it meant to the tiles that it names, and nothing to any other. One
   that's refused, or waits, changes nothing.
8. A move happens whole or not at all, and never changes how many of anything the hill or the shed
   has.
9. Each season shows exactly the garden that its uses and the earlier ones, less those that wait,
   would make from a fresh start. A change never alters an earlier season, or erases another use.
10. Only Undo and "Start over" shorten a journal, and "Start over" clears only the garden that it
    asked about, after a yes. Both are refused, as any change is, if the journal is no longer as you
    saw it. None of these touches another garden, or takes a rosette away.
11. A press changes only the tile or piece that was pressed, and the tile that it's carried to. A
    press that never leaves its tile is an ordinary click.
12. No part of a save is lost without a word. Every save that the game has ever written opens with
    the same gardens and rosettes. One from before seasons could be reworked opens at its last
    season, and Undo takes back its clicks and rains one by one.
13. A garden's title never changes, even to mend a spelling, because saves know it by its title.

## The other rules

### Soil and rain

- Soil holds whole drops, of acid (below zero) or lime (above), and the two cancel. A tile's reading
  is what it holds, divided by 1 for sand, 2 for loam or 8 for clay, plus −24 for a peat bed or +24
  for a chalk wall.
- In each rain, a tile passes on as many drops as its reading. They're halved between the two tiles
  below, and an odd drop goes left. A terrace sends them all to one side, a drain takes them away,
  and the bottom row seeps into the brook.
- As spring arrives, a bush buds blue (−6 or less), sky, lilac (−1 to +1), blush or pink (+6 or
  more). One that's planted or moved later has no flowers until the next year.

### Tools and moves

- A click places a piece, in place of any other that you had put there, and a second click takes it
  back. A terrace turns left, then right, and is then leveled. The trowel clears all that's yours
  from a tile. On your own hill you can also dig in new soil, which is neutral.
- Any piece that you could take back can be dragged to another tile, by mouse or finger, whatever is
  in your hand or left in the shed. A ghost shows where it would land. Terraces, soil and drops stay
  behind, and a move onto a piece or a boulder is refused.
- M lifts the piece under the cursor, the arrows carry it, and Enter or Space sets it down.
  Meanwhile the mouse doesn't move the cursor.
- A piece is put back if you let go off the tiles or where you began, press Escape, or press the
  hill again. It's also put back if the touch is interrupted, the hill loses the focus, or the
  garden that's shown changes.
- A click, a lift or a move that's refused says why. Neither that nor a piece that's put back is
  kept as a use.

### Seasons

- Each season that you've reached is a button on the strip, which shows it after its uses and keeps
  the later ones. "Let it rain" goes on to the next, kept or new, and "Back to the first summer"
  only shows that one. Each garden remembers its season, even after a reload.
- Your own hill's strip has the nine seasons around the one that's shown, and a list of its years.
- A new use goes in the season that's shown, after its others. Any use can be struck out, even on a
  verdict's day. A move is one use.
- After a change, all that's later is replayed, and visits are judged afresh. Each use keeps its
  meaning and its tiles, and doesn't follow a piece that has moved. It places a piece or soil, takes
  back or moves one kind of piece, sets a terrace to one side, levels it, or clears its tile.
- A season's list of uses says why one waits, and the strip marks that season. All the uses from a
  disappointment on wait, and the seasons after it are kept but can't be shown.
- Undo takes back the latest change, and shows the season that it was made in. "Start over" clears
  every season.

### Visitors, and seeing ahead

- Each visit is in a set summer. You win a rosette when the last visit's day is shown with the
  visitor pleased.
- At first, a tick means that a bush is in the right soil today. In the last winter before a visit,
  it goes by the buds that the next rain will set, and after that by the buds themselves. The count
  agrees with the ticks.
- Look ahead shows the flowers that the awaited visit will find, given the kept uses, and the ticks
  and counts then go by those. On your own hill it shows next summer's. Either way they're the
  flowers as that summer arrives, before its own uses.
- The forecast has a figure for every share, even one that goes down a drain, as in "12 gone".
- Turning on Look ahead or the forecast turns the other off, and neither works on a verdict's day.
- An answer only shows once you ask for it, and changes nothing. It says that it's for a fresh hill,
  and offers "Start over" whenever there's anything to clear, which leaves the answer open.
- While an answer or a disappointed visitor's complaint names a tile, that name shows on the hill.
  The forecast's reading there is then smaller, and to one side.
- A postcard is the hill saved as a picture. It has no tiles' names, nothing of Look ahead, and no
  cursor once you've left the hill.

### Pressing the hill

- Wherever a piece is painted, that spot belongs to its tile, for clicks, drags, the tester and the
  cursor. The rest of the bank between two rows belongs to the tile above it.
- For this, each kind of piece has one oval outline in every season. It rises with a piece that's
  carried, but doesn't sway or spring up. Only a bush's reaches past its tile, over less than half
  the height of the bank behind. A ghost, a label or one of Look ahead's bubbles has none.
- A press that leaves its tile, even to come back, never uses the tool in hand.
- A right click or a long touch tests a tile in place of a click, and a long touch can go on to
  drag.
- A finger scrolls the page, unless it comes down on a piece of yours while the page is still.
- A double click or tap that begins on the hill is two clicks, each on whatever is there by then.
  One that begins on something else, such as a dialog, does nothing to the hill, however it goes on.
  That covers each press within half a second of the last and in the same place, give or take 4
  pixels for a mouse and 40 for a finger, and any that the browser counts as a double click.
- A touch does nothing if it lands while the page is gliding, or within a tenth of a second after it
  has moved. Nor does the rest of a double tap that begins that way.

### Saves and the browser

- All tabs keep the same garden open, at the same season. One that has missed another's change to a
  garden says so when its own is refused, and catches up. Going to a season is never refused, and
  catches up too.
- A save can't be read if the game would drop any part of it, at any depth, such as a name that's
  misspelled, unknown or there twice. One that only lacks the newer parts opens.
- A save that can't be read starts a new game, with a warning that stays until it's dismissed or the
  first change is made. The warning outlasts a reload or a change of garden, and goes in every tab
  at once. A tab that was already open with its gardens has no warning, and saves them again at its
  next change.
- The unread text stays where it was until the next save, which moves it to the key
  "hydrangea-hillside.unread", or if that's taken, to "hydrangea-hillside.unread.2" and so on.
- If the browser's graphics restart, every picture comes back by itself, at its right size.

## What's proved

**Rules 1 to 10 are proved** for every garden, short of numbers that overflow 64 bits. The proofs
are about the rules in site/src/rules, and not about what the page does with them. Rule 3 is about
the season as it arrives, before any uses that it has kept. Rule 10's first sentence relies on
Stet's experimental model of a page, and on all shortening being done by one function,
`keep_changes`.

These are proved as well:

- Each tile gains exactly the shares that were sent to it, and nothing beside or below a tile
  changes what a rain does to it. Over the whole hill, a rain adds only what the peat and chalk
  give, and loses only what reaches a drain or the brook.
- Open ground, terraces, drains and the bottom row send their drops where the rules above say.
  Through a rain, sand keeps nothing of what it held, and clay keeps at least seven eighths. The
  readings that bud blue, lilac and pink are as given.
- The forecast's shares are the next rain's own. The shower that you watch is given those shares,
  and only starts if that rain leads from the garden that you last saw to the new season.
- With Look ahead off, the ticks and the count mean what's said above, and a disappointed visitor
  always has a wrong label to name. Look ahead has something to show on every day but a verdict's,
  and the right count for each visit that will take place.
- The shed's counts are right. Until a verdict, a piece or a terrace that a visitor's shed can spare
  goes on any tile with room for it, and the trowel takes back all that you put on their tile.
- A move works just when there's no verdict, that kind of piece is on its first tile and is yours to
  take back, and its second has no piece or boulder. It brings no flowers, terrace, soil or drops.
- A use waits just when it can't be carried out. Only a verdict keeps a season that was reached from
  being shown, and going to a season leaves the journal alone. Undo shows its change's season, and a
  rosette is won just when the season shown has its visitor pleased.
- Of rule 12, the save's reader leaves nothing out, and reads back whatever this version writes. An
  older save has one change for each of its clicks and rains, with its rains in the same places.

The proofs about visits rely on one thing that's checked as the game runs. A request has to begin in
the first summer, with its visits after that and in order, and with flowers only on bushes.

## What's only tested

- **Rules 11 and 13, and the rest of rule 12,** are only tested. The tests open two real saves from
  January 2027, one of which has all thirteen gardens, and they damage others in many ways.
- **All of the page** is only tested: that a click, a drag or a key becomes the use that you meant,
  that it shows what the rules gave it, and that it keeps its save. The scenery was checked by eye.
- **The rest of the garden's rules** are only tested. Those include the strength of peat and chalk,
  how fast loam and clay change, the order of autumn and winter, how a terrace turns, taking back or
  replacing a piece, and the tools on your own hill. They also include ghosts, the reasons for
  refusals and waits, the strip's marks, Look ahead's ticks, and that Undo takes back just one
  change. A slow model of the rules checks each season and Look ahead, on generated changes.
- Each written answer, followed to the letter on a fresh hill, pleases its visitor with nothing
  refused. Nobody is pleased by bushes and rain alone.
- The hill, strip, tools and count fit a screen of 390 by 667 pixels in every garden. Labels don't
  cover the forecast's numbers, and a drain's figure, a tile's name and Look ahead's bubbles touch no
  other writing. That's worked out for DejaVu Sans, a wide font.
- The rules for pressing are tested, though not their exact times and distances. Scripts check each
  piece's pixels above its tile's center, stop a glide, and imitate a long touch and a restart of
  the graphics. The real restart, in slow/, has to be run by hand.

## Known limits

- Stet's pages are experimental. The game has only been tried in Chromium, with simulated fingers
  and a simulated GPU, and never on a real phone.
- In dark high contrast, the name of the tool in hand is black on nearly black.
- With a Russian keyboard layout, the letter keys such as R and Ctrl+Z do nothing. The buttons work.
- A double click on "Strike out" strikes out two uses, since the next row slides under the pointer.
- A double click on a bush's top can take back the bush behind it too.
- Moving a budded bush wipes its buds with no warning, even if you move it back. A visitor then says
  that it "was planted too late to bud". On your own hill, a finger that means to scroll from a bush
  moves it.
- The forecast, and the ticks with Look ahead off, take no notice of the uses that later seasons
  have kept, and nothing on the hill says so. Winter can say "4 of 4 will bud as asked" although a
  bush is moved in spring.
- A postcard has an open answer's ghosts on it. One that's taken early in a shower has the old
  season under the new date.
- A save with a title that the page doesn't know still opens, with no warning. That garden and its
  rosette stay in the save, but aren't listed. If it's the open garden, it appears as "Your own
  hill", and the changes that you make there go into it, and not into your real hill.
- One bad entry makes a whole save unreadable, with its other gardens and rosettes. Nothing on the
  page brings back a save that was set aside.
- Going back to an older version of the page can lose gardens. One from before moves sets aside any
  save that has a move in it, and one from before journals drops them when it saves.
- Two tabs that save within a few milliseconds of each other can lose a change, since a browser has
  no lock on its storage. No test covers that.

## The code

In site/src, rules/ has the garden, the game and the notebook that's saved, with their claims.
saves.stet keeps that notebook in the browser, and state.stet replays the open garden from it.
hand.stet, overlays.stet, answer.stet and gardens.stet have the rest of what the page knows.
pointer.stet, strays.stet and keys.stet hear the player, art/ paints the canvas, and views/ has the
markup around it.

A *step* is a click or a rain. Answers are lists of steps, and so are older saves, under the name
"diaries". Those stand in for a garden's journal until it has one. When you add a garden, add a save
with it to site/src/saves, and leave the others as they are.

The spec functions in rules/terms.stet and the laws, rules/replay.tests, and the slow model in
rules/timeline.tests all judge the rules. Keep them apart from that code, however alike they look.

The page uses Stet's look, icons, dialogs, toasts, tooltips and shortcuts. It leaves out five parts
that might have fitted:

- It leaves extra/undo, because the journal is already the history, and outlasts a reload.
- It leaves extra/zoomable, because the hill fits a phone, and a double click has to turn a terrace.
- It leaves extra/sortable, because that reorders markup, and the pieces are painted on a canvas.
- It leaves extra/gestures, because that tells a tap from a drag by distance, and not by the tile.
- It leaves extra/data_table, because the list of visitors is a grid of pictures, with nothing to
  sort.
