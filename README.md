# The Hydrangea Hillside

A garden puzzle on a canvas. Hydrangeas bloom blue in acid soil and pink in limy soil, and each
season's rain carries both one row downhill, so you paint with soil several seasons ahead. Twelve
visitors ask for stripes, a gradient, a single blue bush among pinks and more. There's also a hill
of your own, with no limits.

Pick a tool and click a tile, and click again to take a piece back, or drag it to another tile. Then
**let it rain** until the visitor comes. The **tester** reads any tile's chemistry, and the
**forecast** shows the coming season. You can go back to any season and rework it, and **Look
ahead** shows what will bloom. Any change can be undone, each visitor has an answer if you're stuck,
and your gardens are saved in the browser. *How to play* lists the keys.

It's written in Stet, whose pages are experimental. It has only been tried in Chromium.

    stet run --watch                  # serves the page, and prints its address
    stet prove --thorough
    stet test --thorough --scripts    # needs Node 22.15 or later, and Chromium
    stet build && SITE=site/tmp/site slow/graphics.mjs
    stet release                      # writes the site to site/dist

## How the garden works

- Soil holds whole drops, of acid (below zero) or lime (above). A tile's reading is what it holds,
  divided by 1 for sand, 2 for loam or 8 for clay, plus −24 for a peat bed or +24 for a chalk wall.
- In each rain, a tile passes on as many drops as its reading. They're halved between the two tiles
  below, and an odd drop goes left. A terrace sends them all to one side, a drain takes them away,
  and the bottom row seeps into the brook.
- As spring arrives, a bush buds blue (−6 or less), sky, lilac (−1 to +1), blush or pink (+6 or
  more). One that's planted later has no flowers until the next year.
- A visitor comes in a set summer, and every label has to match. What was on their hill stays there.
- A label is ticked while it's on course: by today's soil at first, by the buds that the next rain
  will set in the last winter before a visit, and by the buds themselves after that.
- The forecast has a figure for every share, even one that goes down a drain, as in "12 gone".
- An answer begins by saying that it's for a fresh hill, and offers "Start over" whenever there's
  anything to clear. That asks as usual, and leaves the answer open. Showing one changes nothing.
- While an answer or a complaint is showing, the tiles that it names have their names on the hill.
  The forecast's reading on such a tile is smaller, and to one side. A postcard leaves the names off.
- If the browser's graphics restart, every picture comes back by itself, at its right size.
- All tabs keep the same garden open, at the same season. One that has missed another's change to a
  garden refuses the next change to it, catches up, and says so. Going to a season is never refused,
  and catches up too.

## Saves

This must always hold:

- No part of a save is lost without a word, and every save that the game itself has written opens
  with the same gardens and rosettes.

And these are the rules:

- A save can't be read if the game would drop any part of it, at any depth, such as a name that's
  misspelled, unknown or there twice. One that only lacks the newer parts opens. So does one with a
  title that this page doesn't know, whose garden and rosette aren't shown but stay in the save.
- A save that can't be read starts a new game, and the page says so until that's dismissed or the
  first change is made. The message outlasts a reload or a change of garden, and goes in every tab at
  once. The old text stays where it was until the next save, which moves it to
  "hydrangea-hillside.unread", or if that's taken, to "hydrangea-hillside.unread.2" and so on. A tab
  that was already open with its gardens keeps them, saves them again at its next change, and has no
  message.

## Planning across the seasons

These must always hold:

- Each season shows exactly the garden that its uses and the earlier ones, less those that wait,
  would make from a fresh start. A change never alters an earlier season, or erases another use.
- If nothing more is changed, the awaited visit finds exactly the flowers that Look ahead showed.
- Every older save opens at its last season, with the same gardens and rosettes, and Undo still
  takes its clicks and rains back one by one.

And these are the rules:

- Each season that has been reached is a button on the strip, which shows it after its uses of tools
  and keeps the later ones. "Let it rain" goes on to the next, kept or new, and "Back to the first
  summer" only shows that one. Each garden remembers its season, even after a reload.
- Your own hill's strip has the nine seasons around the one that's shown, and a list of its years.
- A tool works in the season shown, after that season's other uses. A click that's refused isn't
  kept. Any use can be struck out, even on a verdict's day, when tools don't work.
- After a change, all that's later is replayed, and each use keeps its meaning. It places a piece or
  soil, takes back one kind of piece, moves one, sets a terrace to one side, levels it, or clears
  its tile. As a click does, placing a piece replaces any other that you had put there.
- A use that would be refused, or change nothing, waits. It's skipped but kept, its list says why,
  and the strip marks its season. All the uses from a disappointment on wait, and the seasons after
  it are kept but can't be shown.
- Visits are judged afresh. A rosette is won only when the last visit's day is shown with the
  visitor pleased, and is never lost.
- A change is a use, a striking out, or a rain into a new season. Undo takes back the latest, and
  shows the season that it was made in. "Start over" asks, and then clears every season.
- Look ahead shows the flowers that the awaited visit will find, given the kept uses, and the ticks
  and counts then go by those. On your own hill it shows next summer's. Either way they're the
  flowers as that summer arrives, before its own uses. A postcard has neither them nor their ticks.
- Turning on Look ahead or the forecast turns the other off, and neither works on a verdict's day.
  The forecast, and the ticks with Look ahead off, take no notice of later seasons' uses.

## Pressing the hill

This must always hold:

- A press changes only the tile or piece that was pressed, and the tile that it's carried to.

And these are the rules:

- Wherever a piece is painted, that spot belongs to its tile, for clicks, drags, the tester and the
  cursor. The rest of a bank belongs to the tile above it.
- Each kind of piece has one oval outline, whatever the season, which rises with a piece that's being
  carried. Only a bush's reaches past its own tile, over less than half the height of the bank behind.
  So that strip is the bush's even between its leaves or bare twigs. The outline doesn't sway or
  spring up with its piece, and a ghost, a label or a bubble has none.
- A press that leaves its tile, even to come back, never uses the tool in hand.
- A double click or tap that begins on something else, such as a dialog, does nothing to the hill,
  however it goes on. That's each press within half a second of the last and in the same place, give
  or take 4 pixels for a mouse and 40 for a finger, and any that the browser counts as a double click.
  One that begins on the hill is two clicks, each on whatever is there by then.
- A touch does nothing if it lands while the page is gliding, or within a tenth of a second after it
  has moved. Nor does the rest of a double tap that begins that way.

## Moving a piece

These must always hold:

- A move happens whole or not at all. It never changes how many of anything the hill or the shed has.
- A press that never leaves its tile is an ordinary click.

And these are the rules:

- Any bush, peat bed, chalk wall or drain that you could take back can be dragged to another tile, by
  mouse or finger, whatever is in your hand and however few are left in the shed. A ghost shows where
  it would land. Terraces, soil and the soil's drops stay where they are.
- A bush that's moved has been dug up, so it has no flowers until it next buds. Otherwise it could
  bud in any soil and then be carried to a label.
- M lifts the piece under the cursor, the arrows carry it, and Enter or Space sets it down. Meanwhile
  the mouse doesn't move the cursor.
- A move never replaces anything, so letting go on a piece or a boulder is refused, with a reason.
  So is lifting what was there before you, or anything on a verdict's day.
- Letting go off the tiles or where you began, Escape, or an interrupted touch puts the piece back.
  So does another press on the hill, the hill's losing the focus, or any change to the garden that's
  shown. None of these is kept as a use, and nor is a refusal.
- A finger that comes down on a piece of yours doesn't scroll the page, unless that's still gliding.
  Anywhere else, it does.
- A move is one use, with one striking out and one Undo. Replayed, it moves that kind of piece
  between those two tiles, and waits if it would be refused or the piece isn't there. Later uses keep
  their own tiles, and don't follow the piece.

## Titles are permanent

Players' gardens and rosettes are saved by title, and have to open in every later version. So never
change a visitor's title, or "Your own hill", even to mend a spelling. site/src/saves.tests opens a
real save with all thirteen gardens in it, and fails if a title has changed. When you add a garden,
add a new save beside that one.

## What's proved

These hold for every garden, short of numbers that overflow 64 bits. The claims are in
site/src/rules, site/src/art/motion.stet and site/src/app.stet.

The proofs are about the rules, and not the page around them. So it's only tested that a click, a
drag or a key becomes the use that you meant, in the garden and season that you saw. The same goes
for all that's drawn or written, and for keeping the save in the browser.

**Rain and flowers**

- **Seepage never travels uphill.** Each share goes to a lower tile, a drain or the brook, and
  nothing beside or below a tile changes what a rain does to it.
- **The whole-number shares add up to what left the tile,** and each tile gains exactly the shares
  that were sent to it. Over the whole hill, a rain adds only what the peat and chalk give, and
  loses only what reaches a drain or the brook. In these sums, acid and lime cancel.
- Open ground halves its seepage between the two tiles below, and an odd drop goes left. No tile
  receives anything from a drain, or through a terrace's wall. Only the bottom row feeds the brook.
- Through a rain, sand keeps nothing of what it held, and clay keeps at least seven eighths.
- **A bush takes its color from its own soil at budding time,** by the readings above. It keeps that
  color until it next buds, or is taken back, replaced or moved. Nothing else gives it a color, and
  neither a terrace nor new soil wipes it.
- **The forecast matches the coming season.** If you let it rain now, the next season arrives exactly
  as forecast. Any uses that it has kept then change it, and the forecast leaves those out. The
  forecast's shares are that rain's own, and those from a tile add up to its reading.
- The shower that you watch is given the forecast's shares. It only starts if that rain leads from
  the garden that you last saw to the new season.

**Visits**

- Each visit is judged on its day, unless an earlier one disappointed. It's granted if every flower
  is as asked, and otherwise the visitor is disappointed. They're pleased once all their visits have
  been granted. After either verdict, no tool works, no piece moves and no rain falls.
- **The last winter's ticks come true, if the hill is left alone.** With Look ahead off, a label is
  then ticked just if the next rain will bud its bush as asked, and those are the labels that the
  visitor finds right. The ticks don't allow for a use that spring has kept, such as moving a bush.
- Before that winter, a tick means a bush in the right soil. After it, a tick means the right buds.
  The count agrees with those ticks, and a disappointed visitor always has a wrong label to name.
- **Look ahead comes true.** If nothing more is changed, the garden that it foresees is the one that
  the awaited visit judges, or on your own hill, the one that next summer brings. It has an answer on
  every day but a verdict's, and the right count for each visit that will take place. Its ticks, and
  that a visit after a failure has no count, are only tested.

**Tools and moves**

- On a visitor's hill, the shed is never overdrawn, its counts are right, and the pieces, terraces
  and soil that were there before you stay.
- A use that works does what it meant to the tiles that it names, and nothing to any other. One
  that's refused, or waits, changes nothing.
- Until a visitor's verdict, a piece or a terrace that their shed can spare goes on any tile with
  room for it. That the other tools work whenever they should is only tested: the trowel, taking back
  or replacing a piece, turning a terrace, and all tools on your own hill.
- **A move happens whole or not at all,** and never changes how many of anything the hill or the shed
  has. It works just when there's no verdict, that kind of piece is on its first tile and is yours to
  take back, and its second has no piece or boulder. It leaves every terrace, soil and drop where it
  was, and brings no flowers with it.

**Seasons, Undo and rosettes**

A garden's *diary* is the saved list of its changes: uses, strikings out, and rains into new seasons.

- **Each season is just what its uses and the earlier ones make from a fresh start,** less those that
  wait. A use waits just when it can't be carried out.
- **A change never alters an earlier season, or erases another use.** A use goes after its season's
  others, a striking out removes just that one, and a rain into a new season alters none. Only a
  verdict keeps a season that was reached from being shown.
- A change, Undo or "Start over" is refused if the diary is no longer as you saw it. Going to a season
  leaves the diary alone. None of these touches another garden, or takes a rosette away.
- A change, or going to a season, wins a rosette just if the season that's then shown has its visitor
  pleased.
- Undo shows the season that its change was made in. That it takes back just one is only tested.
- Only Undo and "Start over" shorten a diary, and "Start over" clears only the garden that it asked
  about, after a yes. This relies on Stet's experimental model of a page, and on all shortening being
  done by one function, `keep_changes`.
- A save from before seasons could be reworked has one change to undo for each click or rain in it,
  with its rains in the same places. That it opens with the same gardens is only tested.

**Saves**

- A save only opens if every part of it has its place in what's read, and whatever this version
  writes is read back as it was. That the page reads its save this way, that it sets aside one that
  it can't read, and that older versions' saves open are only tested.

## What's checked as it runs

A request has to begin in the first summer, with its visits after that and in order, and with
flowers only on bushes. That's checked whenever one is made, and the proofs about visits rely on it.

## What's only tested

- The strength of peat and chalk, how fast loam changes, clay's exact pace, and that autumn comes
  before winter.
- That every visitor can be pleased, and that none is pleased by bushes and rain alone.
- That each of the twelve written answers, followed to the letter on a fresh hill, pleases its
  visitor with nothing refused.
- The order in which a terrace turns, that a second click takes a piece back, the ghost of what a
  tool would place, the reason that's given for a refusal, and that your own hill allows anything.
- That a use means what its click did, the reason that it waits, and the strip's marks. A slow model
  of the rules checks every season's garden, verdict and waits, and Look ahead, on generated changes.
- Dragging by mouse and finger, and carrying by the keys: the ghost, each way of putting a piece
  back, that a press that stays on its tile is one click, and when a finger scrolls the page. The
  fingers are Chromium's simulated ones. That a move leaves the same garden as taking the piece back
  and placing it again.
- The rules for pressing the hill, though not their exact times and distances. A script finds the
  pixels of each piece that you can place, above its tile's center, and checks which tile they belong
  to. Another swipes, and stops the glide. No real phone has been tried.
- That every picture comes back after a restart of the graphics. One script imitates that, and
  slow/graphics.mjs, which has to be run by hand, crashes Chromium's on a simulated GPU.
- That an older save opens at its last season with the same gardens, and has them after each Undo.
- That a saved diary replays to the same garden, and how far Undo and "Back to the first summer" go.
  Two tabs that save within a few milliseconds of each other can still lose a change, since a
  browser has no lock on its storage. No test covers that.
- That the hill, strip, tools and count fit a screen of 390 by 667 pixels, in every garden.
- That two saves from January 2027 open with their gardens and rosettes, and all that's said above
  of a save that can't be read.
- That an answer only shows once it's asked for, and offers to start over just when it can. That a
  postcard has no tiles' names on it, nothing of Look ahead, and no cursor once you've left the hill.
- That labels don't cover the forecast's numbers, and that a drain's figure, a tile's name and Look
  ahead's bubbles touch nothing else that's written, even on a phone. That's worked out for DejaVu
  Sans, a wide font.
- That the right tiles are named, and that the portrait has the same face as the visitor in the boat.
- All of the page: its words, keys, touch, undo and saving, and that it shows the forecast, flowers,
  ticks, count and complaint that the rules gave it. Tests read colors back from the canvas, and
  watch a shower's drops roll downhill frame by frame. The forecast's numbers are checked just
  before they're painted, and the scenery was checked by eye, in screenshots.

## The code

In site/src, rules/ has the garden, the game and the notebook, with no vars or views. The notebook
has a diary of changes for each garden, which state.stet saves. The changes make a schedule of each
season's uses, and the timeline replays that. pointer.stet and keys.stet turn presses into clicks
and moves, and strays.stet picks out those that weren't meant for the hill. art/ paints the canvas,
and views/ has the markup around it. The scripts in test/ drive Chromium where a page test can't.

An older save has clicks, under "diaries". They're read as changes until their garden is next
changed or moved in, and are then left as they were, beside its entry under "journals". An older
page can still read such a save, but knows nothing of the journals, and drops them when it saves. A
page that has journals but not moves can't read a save with a move in it, and sets it aside as above.

The page uses Stet's look, icons, dialogs, toasts, tooltips and shortcuts. It leaves out five parts
that might have fitted:

- extra/undo, because the saved diary is already the history, which lets Undo outlast a reload.
- extra/zoomable, because the whole hill fits a phone, and a double click has to turn a terrace.
- extra/sortable, because it reorders rows of markup, and the pieces are painted on a canvas.
- extra/gestures, because it tells a tap from a drag by distance, and here that goes by the tile.
- extra/data_table, because the guest book is a grid of pictures, with nothing to sort or filter.
