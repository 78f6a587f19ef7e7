import test_tabs { becomes_true }
import ../helpers { open_page, settle }

test "a postcard is a PNG that's named for its garden" with test_tabs {
  tab = open_page()
  settle()
  tab.click("Save a postcard")
  expect becomes_true(10s, () => tab.downloads().size == 1)
  card = tab.downloads()[0]
  expect card.name == "Something blue.png"
  expect card.body.be32(16) == 1500 and card.body.be32(20) == 1250
}
