// The series in from_git are just as `git format-patch --stdout` wrote them.
import test_tabs { BrowserTab, css }
import ../helpers { open_patch, reply_of, write }

with test_tabs

const quoting_series: Str = embed "../from_git/quoted_subject.patch"

fn open_series(text: Str) -> BrowserTab {
  tab = open_patch(text)
  tab.resize(1280, 3000)
  tab
}

fn listed(tab: BrowserTab) -> List<Text> { tab.texts(css("[role=tree] .name")) }

test "a patch whose message quotes another's subject goes by its own number" {
  tab = open_series(quoting_series)
  expect listed(tab) == ["patch 1/2", "a.c", "patch 2/2", "a.c"]
  tab.click("Select a.c, new line 6 (patch 2/2)")
  write(tab, "Question", "Why?")
  tab.click("Skip a.c (patch 2/2)")
  expect reply_of(tab).contains(
    "This review doesn't cover a.c (patch 2/2), which I skipped.\n\nIn a.c, new line 6 (patch 2/2):\n>   6 +six\n"
  )
}
