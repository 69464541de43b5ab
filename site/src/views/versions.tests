import test_tabs { BrowserTab, css, open_tab, role, wait }
import ../helpers {
  copied_reply, give_next, new_file, open_patch, open_sample, patch_for, read_everything, reply_of,
  select, write,
}
import ../sample

with test_tabs

const a = patch_for("a.c")
const shifted = a.replace("@@ -1,3 +1,3 @@", "@@ -11,3 +11,3 @@")

// The newest is first, and the clock only moves while a test waits.
fn standings(tab: BrowserTab) -> List<Text> {
  tab.visit("/")
  tab.texts(css(".reviews :is(.standing, .badge)"))
}

test "the next version has the ticks and the question, but no approval or opening words" {
  set_time_limit(120s)
  tab = open_patch(a)
  tab.click("Read all of a.c")
  select(tab, "a.c", "old line 2", "new line 2")
  write(tab, "Question", "Why?")
  tab.click("Finish review")
  tab.type("Opening words", "Hi")
  tab.click("Approve")
  tab.click("Back to the patch")
  give_next(tab, shifted)
  tab.click("Finish review")
  expect tab.is_enabled("Approve")
  expect copied_reply(tab).starts_with(
    "No verdict yet (1 question).\nI've read every changed line.\n\nIn a.c, old line 12, new line 12:"
  )
}

test "two versions link to each other, and changing or deleting one leaves the other alone" {
  set_time_limit(120s)
  tab = open_patch("Subject: First\n\n{a}")
  tab.click("Read all of a.c")
  tab.click("Select a.c, new line 2")
  write(tab, "Question", "Why?")
  wait(1s)
  give_next(tab, "Subject: Second\n\n{a}")
  tab.click("Read a.c, new line 2")
  tab.click("Open the earlier review")
  tab.click("Delete")
  tab.click("Open the later review")
  expect tab.texts(css("h1, .note p")) == ["Second", "Why?"]
  (second, first) = ("1 of 2 read · 1 comment", "2 of 2 read · 0 comments")
  expect standings(tab) == [second, first, "Superseded"]

  (deleted, kept, standing) = each(("First", "Second", second), ("Second", "First", first))
  tab.click("Delete {deleted}")
  tab.click("Delete")
  expect standings(tab) == [standing]
  tab.click(kept)
  expect tab.count(css(".preface a")) == 0
}

test "a review can have several next versions, and is superseded while one is kept" {
  set_time_limit(120s)
  tab = open_patch("Subject: First\n\n{a}")
  for subject in ["Second", "Third"] {
    give_next(tab, "Subject: {subject}\n\n{a}")
    tab.click("Open the earlier review")
  }

  expect tab.texts(css("h1, .preface a"))
    == ["First", "Open the later review", "Open the later review"]
  tab.click("All reviews")
  tab.click("Delete Second")
  tab.click("Delete")
  expect tab.texts(css(".reviews > :has(.badge) :is(a, .badge)")) == ["First", "Superseded"]
  tab.click("Delete Third")
  tab.click("Delete")
  expect tab.texts(css(".reviews :is(a, .badge)")) == ["First"]
}

test "a text that's damaged, or has a review already, changes nothing" {
  set_time_limit(120s)
  _ = open_patch(patch_for("b.c"))
  wait(1s)
  tab = open_patch(a)
  tab.click("Read all of a.c")
  give_next(tab, a.trim_suffix(" three\n"))
  expect tab.has_text(role(:alert), "fewer lines than its header says")
  tab.click("Back to the patch")
  give_next(tab, a)
  expect tab.has_text(role(:alert), "That text already has a review, which is this one.")
  tab.click("Open that review")
  give_next(tab, patch_for("b.c"))
  expect tab.has_text(role(:alert), "That text already has a review.")
  tab.click("Open that review")
  expect tab.texts(css("h1")) == ["Changes to b.c"] and tab.count(css("dialog, .preface")) == 0
  expect standings(tab) == ["2 of 2 read · 0 comments", "0 of 2 read · 0 comments"]
}

test "an unsaved comment has to be dealt with first, even if another tab begins it meanwhile" {
  set_time_limit(120s)
  tab = open_patch(a)
  tab.click("Select a.c, new line 2")
  tab.click("Question")
  tab.click("Next version")
  tab.paste("Patch", shifted)
  other = open_tab(tab.address())
  other.paste("Comment", "Why")
  wait(1s)
  tab.click("Start reviewing")
  expect tab.has_text(role(:alert), "Save or discard your unsaved comment first.")
  tab.click("Back to the patch")
  tab.click("Next version")
  expect tab.is_visible("Save or discard this comment first.") and tab.is_focused("Comment")
  expect standings(other) == ["0 of 2 read · 0 comments"]
  tab.click("Save comment")
  give_next(tab, shifted)
  expect tab.texts(css(".note :is(.place, p)")) == ["new line 12", "Why"]
}

test "a next version can be dropped, on a phone too, and its stray changes are unticked" {
  tab = open_patch("{a}wrapped\n")
  tab.resize(360, 800)
  tab.click("Read all of a.c")
  tab.click("Stray changes read in mail 1")
  tab.click("Next version")
  expect not tab.overflows_horizontally(css("html, dialog"))
  tab.add_file("v2.patch", "text/plain", "{shifted}wrapped\n".bytes)
  tab.drop_files("Patch", ["v2.patch"])
  expect tab.texts(css(".total")) == ["2 of 2 read"] and tab.is_checked("Read a.c, new line 12")
  expect not tab.is_checked("Stray changes read in mail 1")
  tab.click("Finish review")
  expect tab.is_disabled("Approve")
}

test "on a phone, the button crowds out no count, and the mark no title" {
  tab = open_patch(a)
  tab.resize(360, 800)
  expect tab.bounding_box(css(".total")).y > tab.bounding_box("Next version").y + 20.0
  tab.click("Finish review")
  tab.click("Request changes")
  tab.click("Back to the patch")
  give_next(tab, shifted)
  tab.click("All reviews")
  expect tab.texts(css(".badge")) == ["Superseded", "Changes requested"]
  expect tab.bounding_boxes(css(".reviews a")).all(box => box.width > 50.0)
}

const mended = sample.text.replace("[PATCH v2]", "[PATCH v3]").replace("notice > ", "notice >= ")

fn open_mended() -> BrowserTab {
  tab = open_sample()
  read_everything(tab)
  for (line, kind, text) in [
    (1, "Question", "Why?"), (7, "Nitpick", "Weather"), (14, "Blocking", "Was >="),
  ] {
    tab.click("Select ferry/refunds.py, new line {line}")
    write(tab, kind, text)
    if line == 1 { tab.click("Resolve") }
  }

  give_next(tab, mended)
  tab
}

fn offers_approval(tab: BrowserTab) -> Bool {
  tab.click("Finish review")
  is_offered = tab.is_enabled("Approve")
  tab.click("Back to the patch")
  is_offered
}

const mended_reply = """
  Changes requested (1 blocking comment, 1 nitpick).
  I've read 42 of 45 changed lines.

  In ferry/refunds.py, new line 7:
  >   7 +        # Nobody should pay for a sailing that the wether stopped.

  Nitpick: Weather

  In an earlier version (v2), ferry/refunds.py, new line 14:
  >    14 +        elif notice > timedelta(hours=48):

  Blocking: Was >=

  """

test "an objection to a line that's been mended is outdated, and holds back approval" {
  set_time_limit(120s)
  tab = open_mended()
  expect reply_of(tab) == mended_reply
  tab.reload()
  expect reply_of(tab) == mended_reply
  expect tab.texts(css("#file-1 .outdated :is(.place, .new-number, code, p)")) == [
    "In an earlier version (v2), ferry/refunds.py, new line 14",
    "14",
    "elif notice > timedelta(hours=48):",
    "Was >=",
  ]
  for line in 13..=15 { tab.click("Read ferry/refunds.py, new line {line}") }

  expect tab.texts(css(".total")) == ["45 of 45 read"] and not offers_approval(tab)
  tab.click(css(".outdated button", text: "Resolve"))
  expect offers_approval(tab)
  tab.click("Open the earlier review")
  expect reply_of(tab)
    == mended_reply
      .replace("42 of 45 changed lines", "every changed line")
      .replace("an earlier version (v2), ", "")
}

test "the lines around a mended one are new even once they're read, and unfold as they were" {
  set_time_limit(120s)
  tab = open_mended()
  tab.click("Read all of ferry/refunds.py")
  address = tab.address()
  tab.click("All reviews")
  tab.click(css(".reviews > :has(.badge) button"))
  tab.click("Delete")
  tab.visit(address)
  tab.reload()
  expect tab.texts(css(".summary"))
    == ["3 changed lines are new in this version. 2 comments came along, of which 1 is outdated."]
  expect tab.texts(css("#file-1 .line:has(.fresh) .numbers")) == ["13", "14", "15"]
  expect tab.count(css(".fresh")) == 3 and tab.count(css(".fold .old-line")) == 0
  tab.click("3 changed lines of the previous version with no match here")
  expect tab.texts(css("#file-1 .fold :is(.new-number, .sign, code)")).join(" ")
    == "13 + return_share = 1.0 14 + elif notice > timedelta(hours=48): 15 + return_share = 0.5"
}

test "a line that was unread isn't new" {
  tab = open_patch(a)
  tab.click("Read a.c, old line 2")
  give_next(tab, shifted)
  expect tab.texts(css(".total")) == ["1 of 2 read"] and tab.count(css(".fresh, .fold")) == 0
}

test "an outdated objection outlasts the reviews that it came through" {
  set_time_limit(120s)
  tab = open_mended()
  give_next(tab, mended.replace("[PATCH v3]", "[PATCH v4]"))
  tab.click("All reviews")
  for _ in 0..2 {
    tab.click(css(".reviews > :nth-child(1 of :has(.badge)) button"))
    tab.click("Delete")
  }

  tab.click(css(".reviews a"))
  tab.reload()
  expect reply_of(tab) == mended_reply
  tab.click("Read all of ferry/refunds.py")
  expect tab.texts(css(".total")) == ["45 of 45 read"] and not offers_approval(tab)
}

// The earlier version is a series that's all read, with an objection in its second patch.
fn object_to_b_and_go_on(next: Str) -> BrowserTab {
  tab = open_patch("Subject: [PATCH 1/2] A\n\n{a}Subject: [PATCH 2/2] B\n\n{patch_for("b.c")}")
  for path in ["a.c", "b.c"] { tab.click("Read all of {path}") }
  tab.click("Select b.c, new line 2 (patch 2/2)")
  write(tab, "Blocking", "No.")
  give_next(tab, next)
  tab
}

const b_cited = "In an earlier version, b.c, new line 2 (patch 2/2)"

test "a comment on a file that left is at the top, and reopening it withdraws an approval" {
  set_time_limit(120s)
  tab = object_to_b_and_go_on(a)
  expect tab.texts(css(".total, .preface .place")) == ["2 of 2 read", b_cited]
  expect tab.texts(css(".departed p")) == ["b.c has left the patch."]
  tab.click("2 changed lines of the previous version (patch 2/2) with no match here")
  expect tab.texts(css(".departed .old-line > :not(:empty)")).join(" ") == "2 - two 2 + TWO"
  tab.click("Finish review")
  expect tab.is_disabled("Approve") and copied_reply(tab).contains("\n\n{b_cited}:\n")
  tab.click("Show me")
  expect tab.is_focused(css(".outdated"))
  tab.click("Resolve")
  tab.click("Finish review")
  tab.click("Approve")
  tab.click("Back to the patch")
  list = open_tab("/")
  expect list.is_visible("Approved")
  tab.click("Reopen")
  wait(1s)
  expect reply_of(tab).starts_with("Changes requested") and not list.is_visible("Approved")
  tab.click("Resolve")
  expect reply_of(tab).starts_with("No verdict yet.")
}

test "an outdated comment can be edited, deleted and brought back" {
  set_time_limit(120s)
  tab = object_to_b_and_go_on(a)
  tab.click("Delete")
  expect offers_approval(tab)
  tab.click("Undo")
  tab.click("Edit")
  expect tab.is_focused("Comment")
  tab.type("Comment", "Gone?")
  tab.reload()
  expect tab.texts(css("form :is(.place, code)")) == [b_cited, "TWO"] and not offers_approval(tab)
  tab.click("Question")
  tab.click("Save comment")
  expect reply_of(tab).ends_with("{b_cited}:\n>   2 +TWO\n\nQuestion: Gone?\n")
    and offers_approval(tab)
}

test "the list leads to an outdated comment, on the first file with its paths" {
  set_time_limit(120s)
  tab = object_to_b_and_go_on(a.repeat(40) + patch_for("b.c").repeat(2))
  expect tab.count(css(".outdated")) == 0
  tab.click("Comments (1)")
  expect tab.texts(css(".entry small")) == [b_cited]
  tab.click(css(".entry"))
  expect tab.is_focused(css("#file-40 .outdated"))
  expect 60.0 < tab.bounding_box(css(".outdated")).y < 400.0
}

test "one line that's changed among 20,000 leaves three to read" {
  set_time_limit(120s)
  large = new_file(List.filled_by(20_000, i => "value_{i + 1}=compute()").join(" "))
  tab = open_tab("/")
  tab.add_file("v1.patch", "text/plain", large.bytes)
  tab.add_file("v2.patch", "text/plain", large.replace("value_10000=", "other=").bytes)
  tab.drop_files("Patch", ["v1.patch"])
  tab.click("Read all of n.c")
  tab.click("Next version")
  tab.drop_files("Patch", ["v2.patch"])
  tab.click("Next unread")
  expect tab.texts(css(".total, .bar output"))
    == ["19,997 of 20,000 read", "n.c, new lines 9999-10001"]
}

test "of many files that left only the near ones are drawn, and a comment below them is reached" {
  set_time_limit(120s)
  tab = open_patch(List.filled_by(300, i => patch_for("f{i}.c")).join(""))
  tab.click("Select f0.c, new line 2")
  write(tab, "Blocking", "No.")
  give_next(tab, a)
  expect 0 < tab.count(css(".departed")) < 100
  tab.click("Finish review")
  tab.click("Show me")
  wait(1s)
  expect 60.0 < tab.bounding_box(css(".outdated")).y < 700.0
  expect tab.texts(css(".departed code")).last() == "f299.c"
}
