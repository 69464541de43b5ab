import test_tabs { BrowserTab, css, open_tab, wait }
import ../helpers {
  checklist, copied_reply, give_next, open_patch, open_sample, patch_for, reply_of, total, write,
}
import ../sample

with test_tabs

fn marks(tab: BrowserTab) -> List<Text> { tab.texts(css(".sheet header .badge, nav .left")) }

fn read_bookings_and_skip(path: Str) -> BrowserTab {
  tab = open_sample()
  tab.click("Read all of ferry/bookings.py")
  tab.click("Skip {path}")
  tab
}

test "a skipped file drops out of each count, before and after a reload" {
  set_time_limit(120s)
  tab = read_bookings_and_skip("docs/fares.md")
  for _ in 0..2 {
    expect total(tab) == "17 of 43 read"
    expect tab.count(css(".ribbon button")) == 3
      and not tab.is_visible("docs/fares.md: 0 of 2 read")
    expect reply_of(tab) == """
      No verdict yet.
      I've read 17 of 43 changed lines.
      This review doesn't cover docs/fares.md, which I skipped.

      """
    tab.reload()
  }

  tab.click("Read docs/fares.md, new line 9")
  tab.click("Finish review")
  expect checklist(tab) == ["26 changed lines are unread", "No blocking comment is open"]
  tab.back()
  expect tab.texts(css(".standing")) == ["17 of 43 read · 0 comments"]
}

test "Next unread, U and R pass over a skipped file, until that's undone" {
  set_time_limit(120s)
  tab = read_bookings_and_skip("ferry/refunds.py")
  expect total(tab) == "17 of 26 read"
  for way in ["u", "r", "Next unread"] {
    if way.size == 1 { tab.press(way) } else { tab.click(way) }
    expect tab.texts(css(".bar output"))
      == ["tests/test_cancel.py, old line 17; tests/test_refunds.py, new lines 17-22"]
    tab.press("escape")
  }

  tab.click("Undo skip ferry/refunds.py")
  expect total(tab) == "17 of 45 read" and not reply_of(tab).contains("skip")
}

test "skipping a file, and undoing that, leaves its ticks and its comment" {
  set_time_limit(120s)
  tab = open_sample()
  for line in [1, 2] { tab.click("Read ferry/refunds.py, new line {line}") }
  tab.click("Select ferry/refunds.py, new line 7")
  write(tab, "Nitpick", "Weather")
  for path in ["docs/fares.md", "ferry/refunds.py"] { tab.click("Skip {path}") }
  expect reply_of(tab) == """
    No verdict yet (1 nitpick).
    I've read 0 of 24 changed lines.
    This review doesn't cover ferry/refunds.py, which I skipped.
    This review doesn't cover docs/fares.md, which I skipped.

    In ferry/refunds.py, new line 7:
    >   7 +        # Nobody should pay for a sailing that the wether stopped.

    Nitpick: Weather

    """
  for path in ["docs/fares.md", "ferry/refunds.py"] { tab.click("Undo skip {path}") }
  expect total(tab) == "2 of 45 read"
  expect tab.texts(css("#file-1 .note :is(.place, p)")) == ["new line 7", "Weather"]
}

const b_skipped =
  "I've read 2 of 2 changed lines.\nThis review doesn't cover b.c, which I skipped.\n"

test "a review can be finished without a skipped file, but not approved until that's ticked" {
  set_time_limit(120s)
  tab = open_patch(patch_for("a.c") + patch_for("b.c"))
  tab.click("Read all of a.c")
  tab.click("Skip b.c")
  expect tab.is_disabled("Next unread")
  tab.resize(1280, 400)
  tab.click("Finish review")
  expect tab.is_disabled("Approve")
  expect checklist(tab)[0] == "Only skipped lines are unread, and they hold back approval"
  tab.click("Request changes")
  expect copied_reply(tab) == "Changes requested.\n{b_skipped}"
  tab.click("Go to them")
  expect 40.0 < tab.bounding_box(css("#file-1")).y < 120.0
  tab.resize(1280, 1000)
  tab.click("Read all of b.c")
  tab.click("Finish review")
  expect checklist(tab)[0] == "No changed line is unread"
  tab.click("Approve")
  expect copied_reply(tab) == "Approved.\n{b_skipped}"
  tab.click("Back to the patch")
  tab.click("Undo skip b.c")
  expect reply_of(tab) == "Approved.\nI've read every changed line.\n"
}

test "a next version starts with nothing skipped" {
  set_time_limit(120s)
  tab = read_bookings_and_skip("docs/fares.md")
  wait(1s)
  give_next(tab, sample.text.replace("[PATCH v2]", "[PATCH v3]"))
  expect total(tab) == "17 of 45 read" and not marks(tab).has("skipped")
  tab.click("Open the earlier review")
  expect total(tab) == "17 of 43 read" and marks(tab).has("skipped")
  tab.click("All reviews")
  expect tab.texts(css(".standing")) == ["17 of 45 read · 0 comments", "17 of 43 read · 0 comments"]
  expect tab.texts(css(".version")) == ["v3", "v2"]
}

test "in a series, a file is skipped in one patch alone" {
  a = patch_for("a.c")
  tab = open_patch("Subject: [PATCH 1/2] A\n\n{a}Subject: [PATCH 2/2] B\n\n{a}")
  tab.click("Skip a.c (patch 2/2)")
  tab.reload()
  expect total(tab) == "0 of 2 read" and marks(tab) == ["2 unread", "skipped", "skipped"]
  expect tab.texts(css("#file-1 header :is(.badge, button)")) == ["skipped", "Undo skip"]
  expect reply_of(tab).lines()[2..]
    == ["This review doesn't cover a.c (patch 2/2), which I skipped."]
  tab.click("Undo skip a.c (patch 2/2)")
  expect marks(tab) == ["2 unread", "2 unread"]
}

test "on a phone, nothing in a skipped file's header overlaps or is cut off" {
  tab = open_sample()
  tab.resize(360, 4000)
  tab.click("Skip tests/test_refunds.py")
  expect total(tab) == "0 of 38 read"
  header = tab.bounding_box(css("#file-2 header"))
  boxes = tab.bounding_boxes(css("#file-2 header :is(h3, .badge, .counts, button, label)"))
  expect boxes.size == 6 and not tab.overflows_horizontally(css("html, main, #file-2 header"))
  for i, box in boxes {
    expect header.x <= box.x and box.x + box.width <= header.x + header.width
    expect header.y <= box.y and box.y + box.height <= header.y + header.height
    expect not boxes[..i].any(other => other.overlaps(box))
  }

  expect reply_of(tab)
    .ends_with("\nThis review doesn't cover tests/test_refunds.py, which I skipped.\n")
  tab.click("Files and comments")
  expect tab.texts(css("nav .left")) == ["17 unread", "19 unread", "skipped", "2 unread"]
}

test "a binary file and a bare rename can't be skipped" {
  others = "Binary files a/p and b/p differ\ndiff --git a/x b/y\nrename from x\nrename to y\n"
  tab = open_patch(patch_for("a.c") + others)
  expect tab.texts(css(".sheet header :is(h3, button)")) == ["a.c", "Skip", "p", "x → y"]
}

test "two tabs keep each other's skips and ticks" {
  first = open_patch(patch_for("a.c") + patch_for("b.c") + patch_for("c.c"))
  second = open_tab(first.address())
  first.click("Skip a.c")
  second.click("Skip b.c")
  first.click("Read all of c.c")
  wait(1s)
  for tab in [first, second] {
    expect tab.texts(css("nav .left")) == ["skipped", "skipped", "read"]
  }
}
