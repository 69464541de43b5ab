import test_tabs { css }
import ../helpers { open_patch, open_sample, plain_diff, sample_title }

with test_tabs

test "a pasted patch opens, and is still there after a reload" {
  tab = open_patch(plain_diff("x.c"))
  tab.reload()
  expect tab.texts(css("h1")) == ["Changes to x.c"]
  tab.click("All reviews")
  expect tab.texts(css(".standing")) == ["0 of 2 read · 0 comments"]
  expect tab.count(css(".version")) == 0
  expect tab.is_disabled("Start reviewing")
}

test "the same patch twice is one review" {
  tab = open_sample()
  tab.back()
  tab.click("Try a sample patch")
  tab.click("All reviews")
  expect tab.texts(css(".reviews a")) == [sample_title]
}

test "a review is deleted only after a yes, and its address then says so" {
  tab = open_sample()
  address = tab.address()
  tab.click("All reviews")
  tab.click("Delete {sample_title}")
  tab.click("Cancel")
  tab.click("Delete {sample_title}")
  tab.click("Delete")
  expect tab.count(css(".reviews")) == 0
  tab.visit(address)
  expect tab.is_visible("That review isn't in this browser's notebook.")
}
