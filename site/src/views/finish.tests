import test_tabs { BrowserTab, css, open_tab, wait }
import ../helpers {
  checklist, copied_reply, open_patch, open_sample, patch_for, read_everything, reply_of, select,
  write,
}
import ../rules/notes { Verdict }

with test_tabs

const changed_rule = "Select ferry/refunds.py, new line 14"

test "one unread line is enough to hold back approval" {
  tab = open_sample()
  read_everything(tab)
  tab.click("Read docs/fares.md, old line 9")
  tab.click("Finish review")
  expect checklist(tab) == ["1 changed line is unread", "No blocking comment is open"]
  expect tab.is_disabled("Approve")
  tab.click("Read on")
  tab.click("Read, go on")
  tab.click("Finish review")
  tab.click("Approve")
  tab.type("Reviewed by", "Ada")
  expect copied_reply(tab) == "Approved.\nI've read every changed line.\n\nReviewed-by: Ada\n"
  expect tab.texts(css(".reply pre"))
    == ["Approved. I've read every changed line. Reviewed-by: Ada"]
  tab.click("Back to the patch")
  tab.click("All reviews")
  expect tab.texts(css(".reviews .badge")) == ["Approved"]
}

test "an objection holds back approval until it's resolved" {
  tab = open_sample()
  read_everything(tab)
  tab.click(changed_rule)
  write(tab, "Blocking", "This was >=.")
  tab.click("Finish review")
  expect checklist(tab) == ["No changed line is unread", "1 blocking comment is open"]
  expect tab.is_disabled("Approve") and tab.is_checked("Request changes")
  tab.click("Show me")
  tab.click("Resolve")
  tab.click("Finish review")
  expect tab.is_enabled("Approve") and tab.is_checked("Just comment")
}

test "an objection in another tab withdraws an approval" {
  tab = open_sample()
  read_everything(tab)
  tab.click("Finish review")
  tab.click("Approve")
  other = open_tab(tab.address())
  other.click("Select ferry/bookings.py, old line 2")
  write(other, "Blocking", "Wait.")
  wait(1s)
  expect tab.is_disabled("Approve") and tab.is_checked("Request changes")
  expect copied_reply(tab).starts_with("Changes requested (1 blocking comment).")
}

test "the reply that's copied or downloaded quotes the selected lines" {
  tab = open_sample()
  select(tab, "ferry/refunds.py", "new line 14", "new line 15")
  write(tab, "Blocking", "This was >=.")
  tab.click("Finish review")
  tab.type("Opening words", "Hi Noor,")
  expect copied_reply(tab) == """
    Hi Noor,

    Changes requested (1 blocking comment).
    I've read 0 of 45 changed lines.

    In ferry/refunds.py, new lines 14-15:
    >    14 +        elif notice > timedelta(hours=48):
    >    15 +            return_share = 0.5

    Blocking: This was >=.
    (Moved code. Its other end is ferry/bookings.py, old line 23.)

    """
  tab.click("Markdown")
  tab.click("Download")
  expect tab.downloads().map(file => (file.name, file.text())) == [("review.md", copied_reply(tab))]
  expect copied_reply(tab).contains("**Blocking:** This was >=.")
}

test "her name and the reply's format are remembered for the next review" {
  tab = open_approved()
  tab.click("Finish review")
  tab.click("Download")
  expect tab.downloads().map(file => file.name) == ["review.txt"]
  tab.click("Markdown")
  tab.click("Back to the patch")
  tab.click("All reviews")
  tab.reload()
  tab.paste("Patch", patch_for("b.c"))
  tab.click("Start reviewing")
  tab.click("Read all of b.c")
  tab.click("Finish review")
  tab.click("Approve")
  tab.click("Download")
  file = tab.downloads().last() else panic("nothing was downloaded")
  expect file.name == "review.md" and file.text().ends_with("\nReviewed-by: Ada\n")
}

test "a verdict that was picked shows in the list of reviews" {
  tab = open_sample()
  tab.click("Finish review")
  tab.click("Request changes")
  tab.back()
  expect tab.texts(css(".reviews .badge")) == ["Changes requested"]
}

test "requesting changes counts when that was already selected" {
  tab = open_patch(patch_for("a.c"))
  tab.click("Select a.c, new line 2")
  write(tab, "Blocking", "No.")
  tab.click("Finish review")
  tab.click("Request changes")
  tab.back()
  expect tab.texts(css(".reviews .badge")) == ["Changes requested"]
  tab.forward()
  tab.click("Resolve")
  tab.reload()
  expect reply_of(tab).starts_with("Changes requested.\n")
}

test "so does just commenting, and a later objection doesn't change it" {
  tab = open_patch(patch_for("a.c"))
  tab.click("Finish review")
  tab.click("Just comment")
  tab.click("Back to the patch")
  tab.click("Select a.c, new line 2")
  write(tab, "Blocking", "No.")
  expect reply_of(tab).starts_with("No verdict yet (1 blocking comment).\n")
}

test "a verdict is saved just when it's picked, whichever was selected and however it's picked" {
  set_time_limit(120s)
  tab = open_patch(patch_for("a.c"))
  is_blocked = each(false, true)
  if is_blocked {
    tab.click("Select a.c, new line 2")
    write(tab, "Blocking", "No.")
  }

  verdict = each(Verdict.comment, :request_changes)
  tab.click("Finish review")
  tab.press_in(verdict.label, "shift+tab")
  tab.back()
  expect tab.texts(css(".reviews .badge")).is_empty()
  tab.forward()
  tab.click("Finish review")
  match each("button", "words", "space") {
    "button" => tab.click(verdict.label)
    "words" => tab.click(css(".verdict span", text: verdict.label))
    else => tab.press_in(verdict.label, "space")
  }

  expect tab.is_checked(verdict.label)
  tab.back()
  expect tab.texts(css(".reviews .badge")) == [verdict.outcome]
}

test "the arrow keys pick a verdict, and pass over one that isn't offered" {
  tab = open_patch(patch_for("a.c"))
  tab.click("Finish review")
  tab.press_in("Just comment", "up")
  tab.back()
  expect tab.texts(css(".reviews .badge")) == ["Changes requested"]
}

test "an unsaved comment is pointed out" {
  tab = open_sample()
  tab.click(changed_rule)
  tab.click("Question")
  tab.type("Comment", "Why")
  tab.click("Finish review")
  expect checklist(tab).last() == "An unsaved comment isn't in the reply"
  tab.click("Finish it")
  expect tab.is_focused("Comment")
}

test "a nitpick that's being made into an objection is pointed out" {
  tab = open_sample()
  tab.click(changed_rule)
  write(tab, "Nitpick", "This was >=.")
  tab.click("Edit")
  tab.click("Blocking")
  tab.click("Finish review")
  expect checklist(tab).last() == "An unsaved comment isn't in the reply"
}

fn open_approved() -> BrowserTab {
  tab = open_patch(patch_for("a.c"))
  tab.click("Read all of a.c")
  tab.click("Finish review")
  tab.click("Approve")
  tab.type("Reviewed by", "Ada")
  tab.click("Back to the patch")
  tab.click("Select a.c, new line 2")
  tab
}

const no_verdict = "No verdict yet.\nI've read every changed line.\n"

test "a half-written objection withdraws an approval, which has to be given again" {
  tab = open_approved()
  tab.click("Blocking")
  tab.paste("Comment", "No")
  for _ in 0..2 {
    tab.click("Finish review")
    expect tab.is_disabled("Approve") and copied_reply(tab) == no_verdict
    expect checklist(tab)[1] == "An unsaved blocking comment holds back approval"
    tab.reload()
  }

  tab.click("Discard")
  tab.click("Discard it")
  for _ in 0..2 {
    tab.click("Finish review")
    expect tab.is_enabled("Approve") and copied_reply(tab) == no_verdict
    tab.reload()
  }
}

test "a draft does to an approval just what saving it would do, in the list too" {
  set_time_limit(120s)
  tab = open_approved()
  is_edit = each(false, true)
  if is_edit { write(tab, "Question", "Why?") }
  tab.click(if is_edit { "Edit" } else { "Question" })
  (kind, text, stands) = each(
    ("Question", "No", true),
    ("Nitpick", "No", true),
    ("Blocking", "", true),
    ("Blocking", " \u{a0}", true),
    ("Blocking", "Why?", false),
  )
  tab.type("Comment", text)
  tab.click(css("form button", text: kind))
  for _ in ["unsaved", "saved"] {
    tab.back()
    expect tab.is_visible("Approved") == stands
    tab.forward()
    tab.click("Finish review")
    expect tab.is_enabled("Approve") == stands and tab.has_text("Reply", "Reviewed-by") == stands
    tab.click("Back to the patch")
    if tab.count(css("form.note")) == 1 { tab.press_in("Comment", "ctrl+enter") }
  }
}

test "an objection that's begun in another tab withdraws an approval for good" {
  tab = open_approved()
  other = open_tab(tab.address())
  other.click("Finish review")
  expect other.is_checked("Approve")
  tab.click("Blocking")
  tab.paste("Comment", "No")
  wait(1s)
  expect other.is_disabled("Approve")
  tab.click("Discard")
  tab.click("Discard it")
  wait(1s)
  expect other.is_enabled("Approve") and other.is_checked("Just comment")
}
