import test_tabs { css, open_tab }
import ../helpers { open_patch, open_sample }

with test_tabs

test "each end of a block names the other, and the line that changed isn't part of one" {
  tab = open_sample()
  expect tab.texts(css(".banner")) == [
    "Moved and reindented to ferry/refunds.py, new lines 11-13",
    "Changed on the way. Compare ferry/refunds.py, new line 14: elif notice > timedelta(hours=48):",
    "Moved and reindented to ferry/refunds.py, new lines 15-18",
    "Reindented as ferry/bookings.py, new lines 23-24",
    "Reindented from ferry/bookings.py, old lines 30-31",
    "Moved and reindented from ferry/bookings.py, old lines 19-21",
    "Changed on the way. Compare ferry/bookings.py, old line 22: elif notice >= timedelta(hours=48):",
    "Moved and reindented from ferry/bookings.py, old lines 23-26",
  ]
  expect tab.texts(css("#file-1 .moved .numbers")) == ["11", "12", "13", "15", "16", "17", "18"]
  expect tab.texts(css(".line .word")) == ["=", "48", "72"]
}

test "a banner leads to the other end" {
  tab = open_sample()
  tab.resize(1280, 600)
  tab.click("ferry/refunds.py, new lines 15-18")
  expect tab.texts(css(".line.selected .numbers")) == ["15", "16", "17", "18"]
  expect 100.0 < tab.bounding_box("Select ferry/refunds.py, new line 15").y < 400.0
}

test "a pasted change of line endings is shown, and isn't a move" {
  (one, two) = ("first = open(path)", "second = first.read()")
  tab = open_patch("--- a/x\n+++ b/x\n@@ -1,2 +1,2 @@\n-{one}\n-{two}\n+{one}\r\n+{two}\r\n")
  expect tab.count(css(".moved")) == 0 and tab.count(css(".line"), showing: "U+000D") == 2
}

test "a change of line endings still isn't a move if more is typed or pasted after it" {
  (one, two) = ("first = open(path)", "second = first.read()")
  tab = open_tab("/")
  tab.paste("Patch", "--- a/x\n+++ b/x\n@@ -1,2 +1,2 @@\n-{one}\n-{two}\n+{one}\r\n+{two}\r\n")
  tab.press("enter")
  tab.paste("Patch", "--- a/y\n+++ b/y\n@@ -1 +1 @@\n-a\n+a\r\n")
  tab.click("Start reviewing")
  expect tab.texts(css(".sheet h3")) == ["x", "y"]
  expect tab.count(css(".moved")) == 0 and tab.count(css(".line"), showing: "U+000D") == 3
}

test "a change of line endings still isn't a move if it's deleted and brought back by Undo" {
  (one, two) = ("first = open(path)", "second = first.read()")
  tab = open_tab("/")
  tab.paste("Patch", "--- a/x\n+++ b/x\n@@ -1,2 +1,2 @@\n-{one}\n-{two}\n+{one}\r\n+{two}\r\n")
  for key in ["ctrl+a", "backspace", "ctrl+z"] { tab.press(key) }
  tab.click("Start reviewing")
  expect tab.count(css(".moved")) == 0 and tab.count(css(".line"), showing: "U+000D") == 2
}
