import test_tabs { open_tab, wait }
import ./helpers { painted_shades, painted_soils }

test "each tile is drawn in its own soil, and each bush in its own shade" with test_tabs {
  tab = open_tab("/")
  wait(100ms)
  expect painted_soils(tab, "A2 C1 F1") == "sand loam clay"
  expect painted_shades(tab, "B1 D1 D4 D7 B5") == "blue sky lilac blush pink"
}
