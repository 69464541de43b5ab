import test_tabs { BrowserTab, css }
import ../helpers { open_sample }

with test_tabs

const import_line = "Select ferry/bookings.py, new line 4"

// Presses a key for each character, wherever the focus is.
fn type_on(tab: BrowserTab, text: Str) {
  for letter in text.chars {
    tab.press(if letter == ' ' { "space" } else { "{letter}" })
  }
}

fn pick_kind(tab: BrowserTab, kind: Str) { tab.click(css("form button", text: kind)) }

// How much is read, and then each saved comment's kind, words and place.
fn standing(tab: BrowserTab) -> List<Text> {
  tab.resize(1280, 800)
  tab.click(css("[role=tab]:last-of-type"))
  tab.texts(css(".total, .entry > *"))
}

test "what's typed after a change of kind goes into the comment" {
  set_time_limit(120s)
  tab = open_sample()
  tab.click(import_line)
  tab.click("Question")
  type_on(tab, "Why?")
  pick_kind(tab, "Nitpick")
  type_on(tab, " This import is circular, or errors are ignored.")
  expect tab.texts(css(".total")) == ["0 of 45 read"]
  tab.click("Save comment")
  expect standing(tab) == [
    "0 of 45 read",
    "Nitpick",
    "Why? This import is circular, or errors are ignored.",
    "ferry/bookings.py, new line 4",
  ]
}

test "so does what's typed after a click on the citation, or in a narrowed window" {
  set_time_limit(120s)
  tab = open_sample()
  tab.click(import_line)
  tab.click("Question")
  pick_kind(tab, "Blocking")
  type_on(tab, "wrong")
  expect tab.value("Comment") == "wrong"
  tab.click(css("form .place"))
  type_on(tab, " order")
  tab.resize(400, 800)
  type_on(tab, " here")
  tab.click("Save comment")

  // The comment's line is still selected, and U takes the first unread change below that.
  tab.press("u")
  expect tab.texts(css(".bar output")) == ["ferry/bookings.py, old lines 19-26, new line 18"]
  expect standing(tab)
    == ["0 of 45 read", "Blocking", "wrong order here", "ferry/bookings.py, new line 4"]
}
