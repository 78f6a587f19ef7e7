import ../rules/helpers { played }
import ../rules/request { Request }
import ../rules/sketch { garden_from, steps_from }
import ../rules/visitors { visitors }

fn written(figures: [Figure]) -> List<Text> {
  figures.map(it => "{it.text} at {it.spot.x.to_fixed(0)}")
}

test "the forecast writes each share and each reading where it belongs" {
  loam = Request { garden: garden_from(": ".repeat(39)) }
  forecast = played(loam, steps_from("peat A1, drain B2, bush F9, rain 1")).garden.forecast()
  expect written(share_figures(forecast))
    == ["12 at 325", "12 at 375", "3 at 275", "3 at 325", "6 gone at 400"]
  expect written(reading_figures(forecast).map(((_, figure)) => figure))
    == ["−24 at 350", "−9 at 300", "−9 at 400", "−1 at 250", "−1 at 350", "0 at 900"]
}

test "a share that's bound for the brook is written below the bottom row" {
  sand = Request { garden: garden_from(". ".repeat(39)) }
  expect share_figures(played(sand, steps_from("chalk F2")).garden.forecast())
    == [Figure { spot: at(200.0, 652.0), text: "24", drops: 24 }]
}

test "the drops that go down a drain are written on it" {
  weddings = visitors.first_where(it => it.title == "Two weddings") else panic("he has gone")
  forecast =
    played(weddings.request, steps_from("drain B2, terrace B4 C4, rain 2")).garden.forecast()
  expect share_figures(forecast).filter(it => it.text.ends_with("gone"))
    == [Figure { spot: at(400.0, 297.0), text: "12 gone", drops: -12 }]
}
