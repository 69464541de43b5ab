import test_tabs { BrowserTab, css, open_tab, wait }
import ../helpers { open_patch, open_sample, patch_for, reply_of }

with test_tabs

fn marks(tab: BrowserTab) -> List<Text> { tab.texts(css(".sheet header .badge, nav .left")) }

test "in a series, a file is skipped in one patch alone" {
  a = patch_for("a.c")
  tab = open_patch("Subject: [PATCH 1/2] A\n\n{a}Subject: [PATCH 2/2] B\n\n{a}")
  tab.click("Skip a.c (patch 2/2)")
  tab.reload()
  expect marks(tab) == ["2 unread", "skipped", "skipped"]
  expect tab.texts(css("#file-1 header :is(.badge, button)")) == ["skipped", "Undo skip"]
  expect reply_of(tab).lines()[2..]
    == ["This review doesn't cover a.c (patch 2/2), which I skipped."]
  tab.click("Undo skip a.c (patch 2/2)")
  expect marks(tab) == ["2 unread", "2 unread"]
}

test "on a phone, nothing in a skipped file's header overlaps or is cut off" {
  tab = open_sample()
  tab.resize(360, 4000)
  tab.click("Skip tests/test_refunds.py")
  header = tab.bounding_box(css("#file-2 header"))
  boxes = tab.bounding_boxes(css("#file-2 header :is(h3, .badge, .counts, button, label)"))
  expect boxes.size == 6 and not tab.overflows_horizontally(css("html, main, #file-2 header"))
  for i, box in boxes {
    expect header.x <= box.x and box.x + box.width <= header.x + header.width
    expect header.y <= box.y and box.y + box.height <= header.y + header.height
    expect not boxes[..i].any(other => other.overlaps(box))
  }

  expect reply_of(tab)
    .ends_with("\nThis review doesn't cover tests/test_refunds.py, which I skipped.\n")
  tab.click("Files and comments")
  expect tab.texts(css("nav .left")) == ["17 unread", "19 unread", "skipped", "2 unread"]
}

test "a binary file and a bare rename can't be skipped" {
  others = "Binary files a/p and b/p differ\ndiff --git a/x b/y\nrename from x\nrename to y\n"
  tab = open_patch(patch_for("a.c") + others)
  expect tab.texts(css(".sheet header :is(h3, button)")) == ["a.c", "Skip", "p", "x → y"]
}

test "two tabs keep each other's skips and ticks" {
  first = open_patch(patch_for("a.c") + patch_for("b.c") + patch_for("c.c"))
  second = open_tab(first.address())
  first.click("Skip a.c")
  second.click("Skip b.c")
  first.click("Read all of c.c")
  wait(1s)
  for tab in [first, second] {
    expect tab.texts(css("nav .left")) == ["skipped", "skipped", "read"]
  }
}
