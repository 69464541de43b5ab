import test_tabs { css }
import ../helpers { checklist, copied_reply, open_patch, patch_for, quoted, wrapped_patch }

with test_tabs

const strays_unread = """
  No verdict yet.
  I've read every changed line.
  I haven't read some text outside the diff that may hold changes.

  """

test "what was wrapped off a file's last line is shown, and holds back approval" {
  tab = open_patch(wrapped_patch)
  tab.click("Read all of a.c")
  expect tab.screen().contains("|| is_guest(user);")
  expect tab.texts(css(".total")) == ["1 of 1 read"]
  tab.click("Finish review")
  expect tab.is_disabled("Approve")
  expect copied_reply(tab) == strays_unread
}

const first_strays = "Stray changes read in mail 1"

test "the tick for stray changes is saved, and taking it away withdraws an approval" {
  tab = open_patch(wrapped_patch)
  tab.click("Read all of a.c")
  tab.click(first_strays)
  tab.click("Finish review")
  tab.click("Approve")
  tab.reload()
  expect tab.texts(css(".total")) == ["1 of 1 read"]
  tab.click("Finish review")
  expect copied_reply(tab) == "Approved.\nI've read every changed line.\n"
  tab.back()
  expect tab.texts(css(".reviews .badge")) == ["Approved"]
  expect tab.texts(css(".standing")) == ["1 of 1 read · 0 comments"]
  tab.forward()
  tab.click(first_strays)
  tab.click("Finish review")
  expect copied_reply(tab) == strays_unread
  tab.back()
  expect tab.texts(css(".reviews .badge")).is_empty()
}

test "a quoted, indented or context diff beside the patch needs one tick" {
  (patch, other) = (patch_for("a.c"), patch_for("b.c"))
  context = "*** b.c.orig\n--- b.c\n***************\n*** 1 ****\n! x\n--- 1 ----\n! y\n"
  (text, marked) = each(
    ("{quoted(other)}\n{patch}", "> @@ -1,3 +1,3 @@"),
    ("{patch}\nand also:\n{quoted(other, mark: "  ")}", "@@ -1,3 +1,3 @@"),
    ("{patch}\n{context}", "*** 1 ****|--- 1 ----"),
  )
  tab = open_patch(text)
  expect tab.texts(css(".sheet h3")) == ["a.c"]
    and tab.texts(css(".strays mark")).join("|") == marked
  tab.click("Read all of a.c")
  tab.click("Finish review")
  expect tab.is_disabled("Approve")
  tab.click("Read them")
  tab.click(first_strays)
  tab.click("Finish review")
  expect tab.is_enabled("Approve")
}

test "each mail with stray changes has its own tick, and the checklist and U lead to it" {
  mails = [wrapped_patch, patch_for("b.c"), "  @@ -1 +1 @@\n{patch_for("c.c")}wrapped\n"]
  tab = open_patch(mails.map(body => "Subject: [PATCH] Mend it\n\n{body}").join(""))
  tab.resize(1280, 2000)
  expect tab.count(css(".strays input")) == 2
  for path in ["a.c", "b.c", "c.c"] { tab.click("Read all of {path}") }
  tab.resize(1280, 600)
  tab.click("Finish review")
  expect checklist(tab)[1] == "Stray changes are unread in 2 mails"
  expect copied_reply(tab) == strays_unread
  tab.click("Read them")
  tab.click(first_strays)
  tab.click("Finish review")
  expect tab.is_disabled("Approve") and copied_reply(tab) == strays_unread
  if each(true, false) {
    tab.click("Read them")
  } else {
    tab.click("Back to the patch")
    tab.press("u")
  }

  expect tab.is_focused(css("#strays-2")) and 40.0 < tab.bounding_box(css("#strays-2")).y < 200.0
  tab.click("Stray changes read in mail 3")
  tab.click("Finish review")
  expect tab.is_enabled("Approve")
}

test "the checklist leads to stray changes that are too far down to be drawn" {
  tab = open_patch(patch_for("a.c").repeat(40) + wrapped_patch)
  expect tab.count(css(".strays")) == 0
  tab.click("Finish review")
  tab.click("Read them")
  expect tab.is_focused(css(".strays")) and 40.0 < tab.bounding_box(css(".strays")).y < 500.0
}

test "Next unread leads to stray changes once they're all that's left" {
  tab = open_patch("{patch_for("a.c")}wrapped\n")
  tab.click("Read all of a.c")
  tab.click("Next unread")
  expect tab.is_focused(css(".strays"))
  tab.click(first_strays)
  expect tab.is_disabled("Next unread")
}
