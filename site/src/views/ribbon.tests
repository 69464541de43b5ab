import test_tabs { css }
import ../helpers { open_sample }

with test_tabs

test "the ribbon's pieces are as wide as their files' changes, and as full as what's read" {
  tab = open_sample()
  tab.click("Read docs/fares.md, new line 9")
  expect tab.bounding_boxes(css(".ribbon button")).map(box => (box.width * 45.0 / 1280.0).round())
    == [17.0, 19.0, 7.0, 2.0]
  expect tab.is_visible("docs/fares.md: 1 of 2 read")
  expect tab.attribute(css(".ribbon :last-child > span"), "style") == "width: 50%;"
}
