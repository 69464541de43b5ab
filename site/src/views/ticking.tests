import test_tabs { css, open_tab, wait }
import ../helpers { open_sample, select, total }

with test_tabs

const bookings = "ferry/bookings.py"

test "a line, a hunk and a file can each be ticked, and no line counts twice" {
  tab = open_sample()
  tab.click("Read {bookings}, old line 2")
  expect total(tab) == "1 of 45 read"
  tab.click("Read the hunk at {bookings}, old lines 1-8, new lines 1-7")
  expect total(tab) == "3 of 45 read"
  tab.click("Read all of {bookings}")
  expect total(tab) == "17 of 45 read"
  tab.click("Read {bookings}, old line 22")
  tab.reload()
  expect total(tab) == "16 of 45 read" and not tab.is_checked("Read all of {bookings}")
  tab.click("All reviews")
  expect tab.texts(css(".standing")) == ["16 of 45 read · 0 comments"]
}

test "reading a selection counts its changed lines, and goes on to the next that's unread" {
  tab = open_sample()
  select(tab, bookings, "old line 3", "new line 4")
  tab.click("Read, go on")
  expect total(tab) == "2 of 45 read"
  expect tab.texts(css(".bar output")) == ["{bookings}, old lines 19-26, new line 18"]
}

test "a double click doesn't tick lines that haven't been seen" {
  tab = open_sample()
  tab.click("Next unread")
  tab.double_click("Read, go on")
  expect total(tab) == "2 of 45 read"
}

test "two tabs keep each other's ticks" {
  first = open_sample()
  second = open_tab(first.address())
  first.click("Read {bookings}, old line 2")
  second.click("Read {bookings}, old line 3")
  first.click("Read {bookings}, new line 4")
  wait(1s)
  expect total(first) == "3 of 45 read" and total(second) == "3 of 45 read"
}
