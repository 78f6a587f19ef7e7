import test_tabs { css, open_tab, wait }

test "each tile is drawn in its own soil" with test_tabs {
  tab = open_tab("/")
  wait(100ms)
  sand = tab.color_at(css("#hillside"), 450.0, 208.0)
  loam = tab.color_at(css("#hillside"), 350.0, 208.0)
  expect (sand.r, sand.g, sand.b) == (0xec, 0xd9, 0xa4)
  expect (loam.r, loam.g, loam.b) == (0x97, 0x76, 0x4f)
}
