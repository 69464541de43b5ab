// The series in from_git are just as `git format-patch --stdout` wrote them.
import test_tabs { BrowserTab, css }
import ../helpers { open_patch, patch_for, reply_of, write }

with test_tabs

const quoting_series: Str = embed "../from_git/quoted_subject.patch"
const second_version: Str = embed "../from_git/interdiff.patch"

fn open_series(text: Str) -> BrowserTab {
  tab = open_patch(text)
  tab.resize(1280, 3000)
  tab
}

fn listed(tab: BrowserTab) -> List<Text> { tab.texts(css("[role=tree] .name")) }

test "a patch whose message quotes another's subject goes by its own number" {
  tab = open_series(quoting_series)
  expect listed(tab) == ["patch 1/2", "a.c", "patch 2/2", "a.c"]
  tab.click("Select a.c, new line 6 (patch 2/2)")
  write(tab, "Question", "Why?")
  tab.click("Skip a.c (patch 2/2)")
  expect reply_of(tab).contains(
    "This review doesn't cover a.c (patch 2/2), which I skipped.\n\nIn a.c, new line 6 (patch 2/2):\n>   6 +six\n"
  )
}

test "a cover letter's interdiff is no patch, and needs one tick" {
  tab = open_series(second_version)
  tab.reload()
  expect tab.texts(css(".total")) == ["0 of 6 read"]
  expect listed(tab) == ["patch 1/2", "a.c", "patch 2/2", "b.c"]
  expect tab.texts(css(".strays mark")) == ["@@ -22,7 +22,7 @@ five", "@@ -1,3 +1,3 @@"]
  for tick in ["Read all of a.c", "Read all of b.c", "Stray changes read in mail 1"] {
    tab.click("Finish review")
    expect tab.is_disabled("Approve")
    tab.click("Back to the patch")
    tab.click(tick)
  }

  tab.click("Finish review")
  tab.click("Approve")
  tab.back()
  expect tab.texts(css(".reviews :is(.version, .standing, .badge)"))
    == ["v2", "6 of 6 read · 0 comments", "Approved"]
}

test "an interdiff by itself is no patch, unless its mail isn't a cover letter" {
  body = "Cover\n\nInterdiff against v1:\n{patch_for("a.c")}"
  expect open_patch("Subject: [PATCH v2 0/2] {body}")
    .has_text(css(".refusal"), "There's no patch here.")
  tab = open_patch("Subject: [PATCH v2 1/2] {body}")
  expect tab.texts(css(".total")) == ["0 of 2 read"] and tab.count(css(".strays")) == 0
}
