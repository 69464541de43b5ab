import test_tabs { css }
import ../helpers { open_patch, open_sample, plain_diff, select, selection }

with test_tabs

const bookings = "ferry/bookings.py"

test "dragging selects a range, upward too, and ends when the button is let go" {
  tab = open_sample()
  select(tab, bookings, "new line 18", "old line 25")
  tab.hover("Select {bookings}, old line 19")
  expect selection(tab) == "{bookings}, old lines 25-26, new line 18"
  expect tab.count(css(".line.selected")) == 3
  tab.click("Clear the selection")
  expect selection(tab) == ""
}

test "Shift extends a selection, but not beyond its hunk" {
  tab = open_sample()
  tab.click("Select {bookings}, new line 23")
  tab.key_down("shift")
  tab.click("Select ferry/refunds.py, new line 2")
  expect selection(tab) == "{bookings}, new lines 23-27"
}

test "a drag down one column leaves out the other" {
  tab = open_sample()
  tab.click("Split")
  select(tab, bookings, "old line 26", "old line 30")
  expect selection(tab) == "{bookings}, old lines 26-30"
  expect tab.texts(css(".line.selected .numbers")) == ["26", "27", "28", "29", "30"]
}

test "a finger taps one end and then the other" {
  tab = open_sample()
  tab.tap("Select {bookings}, old line 19")
  tab.tap("Select {bookings}, old line 21")
  expect selection(tab) == "{bookings}, old lines 19-21"
  tab.tap("Select {bookings}, old line 23")
  expect selection(tab) == "{bookings}, old line 23"
}

test "a selection doesn't follow you into another review" {
  tab = open_patch(plain_diff("x"))
  tab.click("Select x, new line 1")
  tab.click("All reviews")
  tab.click("Try a sample patch")
  expect selection(tab) == ""
}

test "the hint goes once the review is under way" {
  tab = open_sample()
  expect tab.count(css(".hint")) == 1
  tab.click("Read {bookings}, old line 2")
  expect tab.count(css(".hint")) == 0
}
