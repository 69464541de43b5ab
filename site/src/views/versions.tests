import test_tabs { BrowserTab, css, open_tab, role, wait }
import ../helpers { copied_reply, give_next, open_patch, patch_for, select, write }

with test_tabs

const a = patch_for("a.c")
const shifted = a.replace("@@ -1,3 +1,3 @@", "@@ -11,3 +11,3 @@")

// The newest is first, and the clock only moves while a test waits.
fn standings(tab: BrowserTab) -> List<Text> {
  tab.visit("/")
  tab.texts(css(".reviews :is(.standing, .badge)"))
}

test "the next version has the ticks and the question, but no approval or opening words" {
  set_time_limit(120s)
  tab = open_patch(a)
  tab.click("Read all of a.c")
  select(tab, "a.c", "old line 2", "new line 2")
  write(tab, "Question", "Why?")
  tab.click("Finish review")
  tab.type("Opening words", "Hi")
  tab.click("Approve")
  tab.click("Back to the patch")
  give_next(tab, shifted)
  tab.click("Finish review")
  expect tab.is_enabled("Approve")
  expect copied_reply(tab).starts_with(
    "No verdict yet (1 question).\nI've read every changed line.\n\nIn a.c, old line 12, new line 12:"
  )
}

test "two versions link to each other, and changing or deleting one leaves the other alone" {
  set_time_limit(120s)
  tab = open_patch("Subject: First\n\n{a}")
  tab.click("Read all of a.c")
  tab.click("Select a.c, new line 2")
  write(tab, "Question", "Why?")
  wait(1s)
  give_next(tab, "Subject: Second\n\n{a}")
  tab.click("Read a.c, new line 2")
  tab.click("Open the earlier review")
  tab.click("Delete")
  tab.click("Open the later review")
  expect tab.texts(css("h1, .note p")) == ["Second", "Why?"]
  (second, first) = ("1 of 2 read · 1 comment", "2 of 2 read · 0 comments")
  expect standings(tab) == [second, first, "Superseded"]

  (deleted, kept, standing) = each(("First", "Second", second), ("Second", "First", first))
  tab.click("Delete {deleted}")
  tab.click("Delete")
  expect standings(tab) == [standing]
  tab.click(kept)
  expect tab.count(css(".preface a")) == 0
}

test "a text that's damaged, or has a review already, changes nothing" {
  set_time_limit(120s)
  _ = open_patch(patch_for("b.c"))
  wait(1s)
  tab = open_patch(a)
  tab.click("Read all of a.c")
  give_next(tab, a.trim_suffix(" three\n"))
  expect tab.has_text(role(:alert), "fewer lines than its header says")
  tab.click("Back to the patch")
  give_next(tab, a)
  expect tab.has_text(role(:alert), "That text already has a review, which is this one.")
  tab.click("Open that review")
  give_next(tab, patch_for("b.c"))
  expect tab.has_text(role(:alert), "That text already has a review.")
  tab.click("Open that review")
  expect tab.texts(css("h1")) == ["Changes to b.c"] and tab.count(css("dialog, .preface")) == 0
  expect standings(tab) == ["2 of 2 read · 0 comments", "0 of 2 read · 0 comments"]
}

test "an unsaved comment has to be dealt with first, even if another tab begins it meanwhile" {
  set_time_limit(120s)
  tab = open_patch(a)
  tab.click("Select a.c, new line 2")
  tab.click("Question")
  tab.click("Next version")
  tab.paste("Patch", shifted)
  other = open_tab(tab.address())
  other.paste("Comment", "Why")
  wait(1s)
  tab.click("Start reviewing")
  expect tab.has_text(role(:alert), "Save or discard your unsaved comment first.")
  tab.click("Back to the patch")
  tab.click("Next version")
  expect tab.is_visible("Save or discard this comment first.") and tab.is_focused("Comment")
  expect standings(other) == ["0 of 2 read · 0 comments"]
  tab.click("Save comment")
  give_next(tab, shifted)
  expect tab.texts(css(".note :is(.place, p)")) == ["new line 12", "Why"]
}

test "a next version can be dropped, on a phone too, and its stray changes are unticked" {
  tab = open_patch("{a}wrapped\n")
  tab.resize(360, 800)
  tab.click("Read all of a.c")
  tab.click("Stray changes read in mail 1")
  tab.click("Next version")
  expect not tab.overflows_horizontally(css("html, dialog"))
  tab.add_file("v2.patch", "text/plain", "{shifted}wrapped\n".bytes)
  tab.drop_files("Patch", ["v2.patch"])
  expect tab.texts(css(".total")) == ["2 of 2 read"] and tab.is_checked("Read a.c, new line 12")
  expect not tab.is_checked("Stray changes read in mail 1")
  tab.click("Finish review")
  expect tab.is_disabled("Approve")
}
