import ../rules/game { replay }
import ../rules/request { Request }
import ../rules/sketch { garden_from, moves_from }

fn written(figures: [Figure]) -> List<Text> {
  figures.map(it => "{it.text} at {it.spot.x.to_fixed(0)}")
}

test "the forecast writes each share and each reading where it belongs" {
  loam = Request { garden: garden_from(": ".repeat(39)) }
  forecast = replay(loam, moves_from("peat A1, drain B2, bush F9, rain 1")).forecast()
  expect written(share_figures(forecast)) == ["12 at 325", "12 at 375", "3 at 275", "3 at 325"]
  expect written(reading_figures(forecast))
    == ["−24 at 350", "−9 at 300", "−9 at 400", "−1 at 250", "−1 at 350", "0 at 900"]
}

test "a share that's bound for the brook is written below the bottom row" {
  sand = Request { garden: garden_from(". ".repeat(39)) }
  expect share_figures(replay(sand, moves_from("chalk F2")).forecast())
    == [Figure { spot: at(200.0, 652.0), text: "24", drops: 24 }]
}
