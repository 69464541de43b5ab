import test_tabs { css }
import ../helpers { open_sample }

with test_tabs

test "each end of a block names the other, and the line that changed isn't part of one" {
  tab = open_sample()
  expect tab.texts(css(".banner")) == [
    "Moved and reindented to ferry/refunds.py, new lines 11-13",
    "Changed on the way. Compare ferry/refunds.py, new line 14: elif notice > timedelta(hours=48):",
    "Moved and reindented to ferry/refunds.py, new lines 15-18",
    "Reindented as ferry/bookings.py, new lines 23-24",
    "Reindented from ferry/bookings.py, old lines 30-31",
    "Moved and reindented from ferry/bookings.py, old lines 19-21",
    "Changed on the way. Compare ferry/bookings.py, old line 22: elif notice >= timedelta(hours=48):",
    "Moved and reindented from ferry/bookings.py, old lines 23-26",
  ]
  expect tab.texts(css("#file-1 .moved .numbers")) == ["11", "12", "13", "15", "16", "17", "18"]
  expect tab.texts(css(".line .word")) == ["=", "48", "72"]
}

test "a banner leads to the other end" {
  tab = open_sample()
  tab.resize(1280, 600)
  tab.click("ferry/refunds.py, new lines 15-18")
  expect tab.texts(css(".line.selected .numbers")) == ["15", "16", "17", "18"]
  expect 100.0 < tab.bounding_box("Select ferry/refunds.py, new line 15").y < 400.0
}
