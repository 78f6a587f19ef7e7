# The Hydrangea Hillside

A garden puzzle on a canvas. Hydrangeas bloom blue in acid soil and pink in limy soil, and each
season's rain carries both one row downhill, so you paint with soil several seasons ahead. Twelve
visitors ask for stripes, a gradient, a single blue bush among pinks and more. There's also a hill
of your own, with no limits.

Pick a tool and click a tile, and click again to take a piece back. Then **let it rain** until the
visitor comes. The **tester** reads any tile's chemistry, and the **forecast** shows the coming
season. Any move can be undone, each visitor has an answer if you're stuck, and your gardens are
saved in the browser. *How to play* lists the keys.

It's written in Stet, whose pages are experimental. It has only been tried in Chromium.

    stet run --watch                  # serves the page, and prints its address
    stet prove --thorough
    stet test --thorough --scripts    # needs Node 22.15 or later, and Chromium
    stet release                      # writes the site to site/dist

## How the garden works

- Soil holds whole drops, of acid (below zero) or lime (above). A tile's reading is what it holds,
  divided by 1 for sand, 2 for loam or 8 for clay, plus −24 for a peat bed or +24 for a chalk wall.
- In each rain, a tile passes on as many drops as its reading. They're halved between the two tiles
  below, and an odd drop goes left. A terrace sends them all to one side, a drain takes them away,
  and the bottom row seeps into the brook.
- As spring arrives, a bush buds blue (−6 or less), sky, lilac (−1 to +1), blush or pink (+6 or
  more). One that's planted later has no flowers until the next year.
- A visitor comes in a set summer, and every label has to match. What was on their hill stays there.

## What's proved

These hold for every garden, short of numbers that overflow 64 bits. The claims are in
site/src/rules.

- **Seepage never travels uphill.** Each share goes to a lower tile, a drain or the brook, and
  nothing beside or below a tile changes what a rain does to it.
- **The whole-number shares add up to what left the tile,** and each tile gains exactly the shares
  that were sent to it. Over the whole hill, a rain adds only what the peat and chalk give, and
  loses only what reaches a drain or the brook. In these sums, acid and lime cancel.
- **A bush takes its color from its own soil at budding time.** No other rain and no tool gives it
  one. Acid soil never makes blush or pink, and limy soil never makes sky or blue.
- **The forecast matches the coming season.** If the next move is a rain, it leaves exactly the
  garden that was forecast. Both come from one function, and the claim keeps them from parting.
- Through a rain, sand keeps nothing of what it held, and clay keeps at least seven eighths.
- No tile receives anything from a drain, or through a terrace's wall.
- When a rain brings a verdict, it's the day of the visit, and the visitor is pleased just if every
  flower of that visit is as they asked.

## What's only tested

- Which two tiles are below each one, the even halving, the readings at which the shades change,
  and the order of the seasons.
- That every visitor can be pleased, that none is pleased by bushes and rain alone, and that a
  verdict comes when it's due.
- That the shed can't be overdrawn, and that what was on the hill can't be moved.
- All of the page: its words, keys, touch, undo and saving, and that it shows the forecast and the
  flowers that the rules gave it. Tests read colors back from the canvas. The forecast's numbers are
  checked just before they're painted, and the scenery was checked by eye, in screenshots.

## The code

In site/src, rules/ has the garden and the game, with no vars or views. state.stet keeps a diary of
moves for each garden, and replays it. art/ paints the canvas, and views/ has the markup around it.

The page uses Stet's look, icons, dialogs, toasts, tooltips and shortcuts. It leaves out three parts
that might have fitted:

- extra/undo, because the saved diary is already the history, which lets Undo outlast a reload.
- extra/zoomable, because the whole hill fits a phone, and a double click has to turn a terrace.
- extra/data_table, because the guest book is a grid of pictures, with nothing to sort or filter.
