import test_tabs { BrowserTab, css, open_tab }
import ./helpers { copied_reply, open_patch, open_sample, selection, write }

with test_tabs

fn press_all(tab: BrowserTab, keys: Str) {
  for key in keys.words() { tab.press(key) }
}

test "README.md's example runs as it's shown" {
  tab = open_patch("""
    --- a/fares.py
    +++ b/fares.py
    @@ -1,3 +1,3 @@
     def fare(age):
    -    if age < 16:
    +    if age < 12:
             return 0
    """)
  tab.click(css("[data-change=added] .numbers"))
  write(tab, "Question", "Why 12?")
  tab.click(css("label", text: "File read"))
  tab.click("Finish review")
  tab.click("Approve")
  expect copied_reply(tab) == """
    Approved (1 question).
    I've read every changed line.

    In fares.py, new line 2:
    >   2 +    if age < 12:

    Question: Why 12?

    """
}

test "a whole review can be made from the keyboard" {
  tab = open_sample()
  tab.resize(1280, 600)
  press_all(tab, "u r r k shift+k m")
  expect selection(tab) == "ferry/refunds.py, new lines 17-18"
  tab.press("n")
  press_all(tab, "f r u x ctrl+enter")
  expect tab.texts(css(".total")) == ["3 of 45 read"]
  press_all(tab, "r r r r r r r f")
  expect tab.is_visible("There's nothing left to read.")
  tab.click("Approve")
  expect tab.has_text("Reply", "Approved (1 nitpick).") and tab.has_text("Reply", "Nitpick: frux")
}

test "holding R down reads one change, and no more" {
  tab = open_sample()
  tab.press("u")
  tab.key_down("r")
  for _ in 0..5 { tab.key_repeat("r") }
  tab.key_up("r")
  expect tab.texts(css(".total")) == ["2 of 45 read"]
}

test "keys do no harm with nothing selected, or in the list of files" {
  tab = open_sample()
  press_all(tab, "x q m shift+j k k j")
  expect selection(tab) == "ferry/bookings.py, old line 2"
  tab.press_in(css("[role=tree]"), "r")
  expect tab.texts(css(".total")) == ["0 of 45 read"]
}

test "J doesn't skip added lines after leaving the split view" {
  tab = open_sample()
  tab.click("Split")
  tab.click("Select ferry/bookings.py, old line 5")
  tab.click("Unified")
  tab.press("j")
  expect selection(tab) == "ferry/bookings.py, new line 4"
}

test "J starts in the file that was picked from the list" {
  tab = open_sample()
  tab.press("j")
  tab.press_in(css("[role=tree]"), "end")
  press_all(tab, "enter j")
  expect selection(tab) == "docs/fares.md, old line 6, new line 6"
}

test "the keys can select in one column" {
  tab = open_sample()
  tab.click("Split")
  press_all(tab, "j l shift+j")
  expect selection(tab) == "ferry/bookings.py, new lines 1-2"
}

test "the keys reach every range of each column, and get back to both" {
  set_time_limit(120s)
  tab = open_patch("--- a/x\n+++ b/x\n@@ -1,3 +1,3 @@\n a\n-b\n+c\n d\n")
  tab.click("Split")
  for (key, side) in [("h", "old"), ("l", "new")] {
    for first in 1..=3 {
      for last in first..=3 {
        press_all(tab, "escape j {key} {"j ".repeat(first - 1)} {"shift+j ".repeat(last - first)}")
        lines = if first == last { "line {first}" } else { "lines {first}-{last}" }
        expect selection(tab) == "x, {side} {lines}"
      }
    }

    tab.press(key)
    expect selection(tab) == "x, old line 3, new line 3"
    press_all(tab, "k shift+k {key}")
    expect selection(tab) == "x, {side} line 2"
  }
}

test "the palette runs a command, and a dialog doesn't outlast its review" {
  tab = open_sample()
  press_all(tab, "ctrl+k v e r d enter")
  expect tab.is_disabled("Approve")
  tab.back()
  tab.forward()
  expect tab.count(css("dialog")) == 0
}

test "nothing that's done at random breaks the page" {
  set_time_limit(120s)
  tab = open_sample()
  tab.resize(1280, 800)
  press_all(tab, each("u", "u u u b a ctrl+enter"))
  tab.run_random_steps(60)
}

// Each file's lines move to the one before, and the first file's move to the last.
fn large_patch(files: Int, lines: Int) -> Text {
  var text = ""
  for file in 0..files {
    text.add("--- a/f{file}.py\n+++ b/f{file}.py\n@@ -1,{lines} +1,{lines} @@\n")
    for i in 0..lines { text.add("-value_{file}_{i} = compute()\n") }
    for i in 0..lines { text.add("+value_{(file + 1) % files}_{i} = compute()\n") }
  }

  text
}

test "the far end of a patch of 20,000 lines can be reached, and commented on" {
  set_time_limit(120s)
  (files, lines) = each((500, 20), (2, 5000))
  tab = open_tab("/")
  tab.add_file("large.patch", "text/plain", large_patch(files, lines).bytes)
  tab.drop_files("Patch", ["large.patch"])
  expect tab.texts(css(".total")) == ["0 of 20,000 read"]
  press_all(tab, "j m")
  expect 60.0 < tab.bounding_box("Select f{files - 1}.py, new line 1").y < 700.0

  // An unfinished comment is returned to, from wherever the next one is begun.
  press_all(tab, "q a")
  tab.click("Next unread")
  press_all(tab, "q b")
  expect tab.value("Comment") == "ab" and 60.0 < tab.bounding_box("Comment").y < 750.0
}
