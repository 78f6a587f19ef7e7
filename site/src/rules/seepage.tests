import ./hill { tile_name, tile_named }

fn shared(from: Str, plot: Plot) -> List<Text> {
  shares_from(tile_named(from), plot).map(share => match share.to {
    :tile(to) => "{share.drops} to {tile_name(to)}"
    :drain => "{share.drops} to the drain"
    :brook => "{share.drops} to the brook"
  })
}

test "seepage is halved, and an odd drop goes left" {
  expect shared("B2", Plot { piece: :peat }) == ["-12 to C2", "-12 to C3"]
  expect shared("B2", Plot { held: 7 }) == ["4 to C2", "3 to C3"]
  expect shared("B2", Plot { held: -7 }) == ["-4 to C2", "-3 to C3"]
  expect shared("B2", Plot { held: 1 }) == ["1 to C2"]
}

test "acid and lime cancel" {
  expect shared("B2", Plot { piece: :peat, held: 24 }).is_empty()
}

test "a terrace turns it all to one side" {
  expect shared("B2", Plot { piece: :chalk, terrace: :right }) == ["24 to C3"]
  expect shared("B2", Plot { piece: :chalk, terrace: :left }) == ["24 to C2"]
}

test "a drain takes it all, even on a terrace" {
  expect shared("B2", Plot { piece: :drain, terrace: :left, held: 9 }) == ["9 to the drain"]
}

test "the bottom row seeps into the brook" {
  expect shared("F2", Plot { held: 3 }) == ["3 to the brook"]
}
