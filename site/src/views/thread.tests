import test_tabs { BrowserTab, css }
import ../helpers { open_sample, sample_title, select, write }

with test_tabs

const bookings = "ferry/bookings.py"
const typo = "Select ferry/refunds.py, new line 7"

fn notes_in(tab: BrowserTab, file: Int) -> List<Text> {
  tab.texts(css("#file-{file} article :is(.kind, .place, p)"))
}

test "a comment can be written, changed, resolved and reopened" {
  tab = open_sample()
  tab.click(typo)
  write(tab, "Question", " Wether? ")
  expect notes_in(tab, 1) == ["Question", "new line 7", "Wether?"]
  tab.click("Edit")
  tab.click("Nitpick")
  tab.type("Comment", "Weather.")
  tab.press("ctrl+enter")
  tab.click("Resolve")
  tab.reload()
  expect notes_in(tab, 1) == ["Nitpick, resolved", "new line 7", "Weather."]
  tab.click("Reopen")
  expect notes_in(tab, 1)[0] == "Nitpick"
}

test "a comment on moved lines shows at both ends, and is resolved from either" {
  tab = open_sample()
  select(tab, bookings, "old line 25", "new line 18")
  write(tab, "Blocking", "Round down.")
  expect notes_in(tab, 0) == ["Blocking", "old lines 25-26, new line 18", "Round down."]
  expect notes_in(tab, 1) == ["Blocking", "new lines 17-18", "Round down."]
  expect tab.texts(css(".numbers[data-tone]")) == ["25", "26", "18", "17", "18"]
  place = "{bookings}, old lines 25-26, new line 18"
  expect tab.texts(css(".echo small")) == ["Written at the other end, on {place}"]
  tab.click(css(".echo button", text: "Edit"))
  expect tab.texts(css("form .place")) == [place]
  tab.click("Discard")
  tab.click(css(".echo button", text: "Resolve"))
  expect notes_in(tab, 0)[0] == "Blocking, resolved"
}

test "a comment isn't echoed from a line that changed, or onto its own lines" {
  tab = open_sample()
  tab.click("Select {bookings}, old line 22")
  write(tab, "Question", "One")
  select(tab, bookings, "old line 30", "new line 24")
  write(tab, "Question", "Two")
  expect tab.texts(css(".note p")) == ["One", "Two"]
}

test "a comment from one column is echoed on lines that it passes over in the other" {
  tab = open_sample()
  tab.click("Split")
  select(tab, bookings, "old line 31", "old line 32")
  write(tab, "Question", "Even for nothing?")
  expect tab.texts(css("article:not(.echo) .place")) == ["old lines 31-32"]
  expect tab.texts(css(".echo .place")) == ["new line 24"]
  expect tab.texts(css("[data-side=old] .numbers[data-tone]")) == ["31", "32"]
  expect tab.texts(css("[data-side=new] .numbers[data-tone]")) == ["24"]
}

test "a blank comment can't be saved, and goes without a question" {
  tab = open_sample()
  tab.click(typo)
  tab.click("Nitpick")
  expect tab.is_focused("Comment")
  tab.type("Comment", " \u{a0}")
  tab.press("ctrl+enter")
  expect tab.is_disabled("Save comment")
  tab.press("escape")
  expect tab.count(css(".note")) == 0
}

test "a half-written comment outlasts a reload, another selection and a slip of Escape" {
  tab = open_sample()
  tab.click(typo)
  tab.click("Nitpick")
  tab.type("Comment", "Spel")
  tab.reload()
  tab.click("Select {bookings}, old line 2")
  tab.click(css(".bar button", text: "Question"))
  expect tab.is_visible("Save or discard this comment first.") and tab.is_focused("Comment")
  tab.press("escape")
  tab.click("Keep writing")
  tab.click("Save comment")
  expect notes_in(tab, 1) == ["Nitpick", "new line 7", "Spel"]
}

test "Undo brings a deleted comment back to its own review" {
  tab = open_sample()
  tab.click(typo)
  write(tab, "Nitpick", "Weather.")
  tab.click("Delete")
  expect notes_in(tab, 1).is_empty()
  tab.click("All reviews")
  tab.click("Undo")
  expect tab.texts(css(".standing")) == ["0 of 45 read · 1 comment"]
  tab.click(sample_title)
  expect notes_in(tab, 1) == ["Nitpick", "new line 7", "Weather."]
}

test "an edit is kept from being lost just when it has changed something" {
  set_time_limit(120s)
  tab = open_sample()
  tab.click(typo)
  write(tab, "Nitpick", "Weather.")
  for kind in ["Question", "Nitpick", "Blocking"] {
    for text in ["Weather.", "Why?"] {
      tab.click("Edit")
      tab.click(kind)
      tab.type("Comment", text)
      tab.press("escape")
      is_changed = kind != "Nitpick" or text != "Weather."
      expect tab.is_visible("Discard it") == is_changed
      if is_changed { tab.click("Discard it") }
    }
  }
}
