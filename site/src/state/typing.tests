import random
import test_tabs { BrowserTab, css }
import ../helpers { give_next, open_patch, open_sample, patch_for, reply_of, write }
import ./commands { Command }

with test_tabs

const import_line = "Select ferry/bookings.py, new line 4"

// Presses a key for each character, wherever the focus is.
fn type_on(tab: BrowserTab, text: Str) {
  for letter in text.chars {
    tab.press(if letter == ' ' { "space" } else { "{letter}" })
  }
}

fn pick_kind(tab: BrowserTab, kind: Str) { tab.click(css("form button", text: kind)) }

// How much is read, and then each saved comment's kind, words and place.
fn standing(tab: BrowserTab) -> List<Text> {
  tab.resize(1280, 800)
  tab.click(css("[role=tab]:last-of-type"))
  tab.texts(css(".total, .entry > *"))
}

test "what's typed after a change of kind goes into the comment" {
  set_time_limit(120s)
  tab = open_sample()
  tab.click(import_line)
  tab.click("Question")
  type_on(tab, "Why?")
  pick_kind(tab, "Nitpick")
  type_on(tab, " This import is circular, or errors are ignored.")
  expect tab.texts(css(".total")) == ["0 of 45 read"]
  tab.click("Save comment")
  expect standing(tab) == [
    "0 of 45 read",
    "Nitpick",
    "Why? This import is circular, or errors are ignored.",
    "ferry/bookings.py, new line 4",
  ]
}

test "so does what's typed after a click on the citation, or in a narrowed window" {
  set_time_limit(120s)
  tab = open_sample()
  tab.click(import_line)
  tab.click("Question")
  pick_kind(tab, "Blocking")
  type_on(tab, "wrong")
  expect tab.value("Comment") == "wrong"
  tab.click(css("form .place"))
  type_on(tab, " order")
  tab.resize(400, 800)
  type_on(tab, " here")
  tab.click("Save comment")

  // The comment's line is still selected, and U takes the first unread change below that.
  tab.press("u")
  expect tab.texts(css(".bar output")) == ["ferry/bookings.py, old lines 19-26, new line 18"]
  expect standing(tab)
    == ["0 of 45 read", "Blocking", "wrong order here", "ferry/bookings.py, new line 4"]
}

// What can happen while a comment is being written, short of saving, discarding or leaving it.
type Upset =
  | click_kind
  | press_kind
  | click_citation
  | click_edge
  | tab_to_kind
  | tab_to_save
  | keep_writing
  | scroll_away
  | narrow
  | widen

fn suffer(tab: BrowserTab, upset: Upset) {
  match upset {
    :click_kind => pick_kind(tab, "Question")
    :press_kind => tab.press_in(css("form button", text: "Question"), "enter")
    :click_citation => tab.click(css("form .place"))
    :click_edge => {
      tab.point_at(css("form.note"), 4.0, 30.0)
      tab.pointer_down()
      tab.pointer_up()
    }
    :tab_to_kind => tab.press("shift+tab")
    :tab_to_save => tab.press("tab")
    :keep_writing => {
      tab.click("Discard")
      tab.click("Keep writing")
    }
    :scroll_away => tab.scroll_by(css("#changes"), 0.0, -20000.0)
    :narrow => tab.resize(400, 800)
    :widen => tab.resize(1280, 800)
  }
}

const long_patch = List.filled_by(20, i => patch_for("f{i}.c")).join("")

// The form is too far down to be drawn when the patch is shown from its top.
fn ask_at_the_end(layout: Str) -> BrowserTab {
  tab = open_patch(long_patch)
  tab.click(layout)
  tab.press_in(css("[role=tree]"), "end")
  tab.press("enter")
  tab.click("Select f19.c, new line 2")
  tab.click("Question")
  type_on(tab, "a")
  tab
}

test "whatever happens to a form, and in whichever order, she's still writing in it" {
  set_time_limit(120s)
  var upsets: List<Upset> = Upset.all
  var rng = random.new(each(1..=3))
  rng.shuffle(edit upsets)
  tab = ask_at_the_end(each("Unified", "Split"))
  var typed = "a"
  for upset in upsets {
    suffer(tab, upset)

    // A space would press a button, and each of the letters is a shortcut.
    type_on(tab, "x rb")
    typed.add("x rb")
    expect tab.texts(css(".total")) == ["0 of 40 read"] and tab.value("Comment") == typed
  }

  tab.press("ctrl+enter")
  expect standing(tab) == ["0 of 40 read", "Question", typed, "f19.c, new line 2"]
}

test "no shortcut runs from any part of the form" {
  set_time_limit(120s)
  tab = open_patch(patch_for("a.c"))
  tab.click("Select a.c, new line 2")
  tab.click("Question")
  for target in [Text("Comment"), css("form button", text: "Nitpick"), Text("Discard")] {
    // Escape is one of the form's own keys.
    for command in Command.all.filter(it => it != :clear) {
      tab.press_in(target, command.keys.replace("mod", "ctrl"))
      expect tab.count(css("dialog, .bar")) == 0
    }
  }

  expect tab.texts(css(".total, form .place, form [aria-pressed=true]"))
    == ["0 of 2 read", "Question", "a.c, new line 2"]
}

test "the shortcuts are back once she saves, discards or leaves the form" {
  set_time_limit(120s)
  tab = open_patch(patch_for("a.c"))
  tab.click("Select a.c, new line 2")
  tab.click("Question")
  type_on(tab, "a")
  match each("save", "discard", "click", "tap", "tab", "tab back") {
    "save" => for key in ["tab", "space"] { tab.press(key) }
    "discard" => {
      tab.press("escape")
      tab.click("Discard it")
    }
    "click" => tab.click(css(".total"))
    "tap" => tab.tap(css(".total"))
    "tab" => for _ in 0..3 { tab.press("tab") }
    else => for _ in 0..4 { tab.press("shift+tab") }
  }

  tab.resize(400, 800)
  tab.press("x")
  expect tab.texts(css(".total")) == ["1 of 2 read"]
}

test "a reload leaves the form, and keeps its words" {
  tab = open_patch(patch_for("a.c"))
  tab.click("Select a.c, new line 2")
  tab.click("Question")
  type_on(tab, "Why")
  tab.reload()
  type_on(tab, "ur")
  expect tab.texts(css(".total")) == ["2 of 2 read"] and tab.value("Comment") == "Why"
}

test "the checklist leads back into the form of an unsaved objection" {
  tab = open_patch(patch_for("a.c"))
  tab.click("Select a.c, new line 2")
  tab.click("Blocking")
  type_on(tab, "No")
  tab.click("Finish review")
  tab.click("Show me")
  type_on(tab, " rush")
  tab.press("ctrl+enter")
  expect tab.texts(css(".total")) == ["0 of 2 read"]
  expect reply_of(tab).ends_with("\nBlocking: No rush\n")
}

test "she goes on writing from where the caret was" {
  set_time_limit(120s)
  tab = ask_at_the_end("Split")
  type_on(tab, "éz")
  tab.press("left")
  for upset in [Upset.click_kind, :click_citation, :keep_writing, :narrow, :widen] {
    suffer(tab, upset)
    expect tab.is_focused("Comment")
    type_on(tab, "r")
  }

  expect tab.value("Comment") == "aérrrrrz"
}

test "an outdated comment's form keeps her keys too" {
  set_time_limit(120s)
  tab = open_patch(patch_for("a.c"))
  tab.click("Select a.c, new line 2")
  write(tab, "Question", "a")
  give_next(tab, patch_for("a.c").replace("TWO", "2"))
  tab.click("Edit")
  tab.click(css("form .old-line"))
  type_on(tab, "ur")
  tab.resize(400, 800)
  type_on(tab, "ur")
  expect tab.value("Comment") == "aurur" and tab.texts(css(".total")) == ["0 of 2 read"]
}
