import test_tabs { BrowserTab, css }
import ../helpers { open_patch, open_sample, patch_for, plain_diff, write }

with test_tabs

test "the list of files says what's left of each, and leads there" {
  tab = open_sample()
  tab.click("Read all of docs/fares.md")
  tab.click("Read ferry/refunds.py, new line 1")
  expect tab.texts(css("nav :is(.name, .left)")).join(", ")
    == "ferry, bookings.py, 17 unread, refunds.py, 18 unread, tests, test_refunds.py, 7 unread, docs, fares.md, read"
  tab.resize(1280, 600)
  tab.click(css("nav .name", text: "refunds.py"))
  expect 40.0 < tab.bounding_box(css("#file-1")).y < 100.0
}

test "a series is listed by patch" {
  tab = open_patch(plain_diff("src/x").repeat(2))
  expect tab.texts(css("nav .name")) == ["patch 1", "src/x", "patch 2", "src/x"]
}

test "comments are listed once each, in the patch's order" {
  tab = open_sample()
  tab.click("Comments (0)")
  expect tab.count(css(".none-yet")) == 1
  tab.click("Select tests/test_cancel.py, old line 17")
  write(tab, "Question", "Why?")
  tab.click("Select ferry/bookings.py, old line 19")
  write(tab, "Nitpick", "Rename.")
  expect tab.texts(css(".entry small"))
    == ["ferry/bookings.py, old line 19", "tests/test_cancel.py, old line 17"]
  tab.click(css(".entry", showing: "Why?"))
  expect tab.texts(css(".bar output")) == ["tests/test_cancel.py, old line 17"]
}

test "on a phone the page fits, and the lists are in a drawer" {
  tab = open_sample()
  tab.resize(360, 640)
  expect not tab.overflows_horizontally(css("html, main"))
  tab.click("Files and comments")
  tab.click(css("nav .name", text: "refunds.py"))
  expect tab.count(css("nav")) == 0
  expect 40.0 < tab.bounding_box(css("#file-1")).y < 140.0
}

// The second patch of a series changes each of these files by 120 lines.
fn open_series(paths: [Text]) -> BrowserTab {
  diffs = paths.map(path => "--- a/{path}\n+++ b/{path}\n@@ -0,0 +1,120 @@\n{"+a\n".repeat(120)}")
  tab = open_patch("{patch_for("a.c")}Subject: Another\n\n{diffs.join("")}")
  tab.resize(1366, 768)
  tab
}

// Only a folder may be cut short.
fn is_a_name_cut(tab: BrowserTab) -> Bool {
  if tab.overflows_horizontally(css("nav .name:not(:has(.folder))")) { return true }
  rooms = tab.bounding_boxes(css("nav .name:has(.folder)"))
  any index, name in tab.bounding_boxes(css("nav .folder + span")) {
    name.x < rooms[index].x or name.x + name.width > rooms[index].x + rooms[index].width
  }
}

test "two files of a series aren't cut down to the same name" {
  paths = ["stet", "tests"].map(kind => "site/src/rules/find_moves.{kind}")
  tab = open_series(paths)
  expect tab.texts(css("nav .name"))[3..] == paths and not is_a_name_cut(tab)
}

test "no folder crowds out a file's name, however deep it is, in the drawer too" {
  folders = ["", "x/", "a_folder_with_a_very_long_name_indeed/", "deep/".repeat(40)]
  tab = open_series(folders.map(folder => "{folder}find_moves.tests"))
  expect not is_a_name_cut(tab)
  tab.resize(390, 800)
  tab.click("Files and comments")
  expect not is_a_name_cut(tab)
}
