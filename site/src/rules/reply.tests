import ../sample
import ./find_moves { find_moves }
import ./notes { Notes }
import ./parse { parse }
import ./passage { Passage }

fn on(hunk: Size, first: Size, last: Size, kind: Kind, text: Str) -> Comment {
  Comment { id: text, kind, passage: Passage { hunk, first, last }, text }
}

fn reviewed(text: Str, comments: [Comment]) -> Review {
  Review(Frozen.of(parse(text)), Notes { comments })
}

fn written(review: Review, options: Options) -> Text {
  write(review, find_moves(review.patch.value), options)
}

test "a reply quotes just the lines of each open comment, in the patch's order" {
  var review = reviewed(sample.text, [
    on(3, 2, 4, :blocking, "Keep 48."),
    on(1, 4, 5, :question, "Always?"),
    Comment { ..on(2, 6, 6, :nitpick, "Typo."), is_resolved: true },
  ])
  review.mark(progress.changed_lines_of_file(review.patch.value, 0), true)
  expect subject(review.patch.value) == "Re: [PATCH v2] Refund storm-bound sailings in full"
  expect written(review, Options { opening: "Thanks!\n", reviewer: "Ada" }) == """
    Thanks!

    Changes requested (1 blocking comment, 1 question).
    I've read 17 of 45 changed lines.

    In ferry/bookings.py, old lines 20-21:
    > 20    -    if booking.is_flexible:
    > 21    -        return_share = 1.0

    Question: Always?
    (Moved code. Its other end is ferry/refunds.py, new lines 12-13.)

    In tests/test_cancel.py, old lines 16-17; tests/test_refunds.py, new lines 16-17:
    > 16 16      seat = booking(fare=4200)
    > 17    -    assert cancel(seat, hours_before(seat, 48)) == 2100
    >    17 +    assert cancel(seat, hours_before(seat, 72)) == 2100

    Blocking: Keep 48.

    """
}

test "an approval is signed, and owns up to what it couldn't cover" {
  var review =
    reviewed("--- a/x\n+++ b/x\n@@ -1 +1 @@\n-a\n+b\nBinary files a/p.png and b/p.png differ", [])
  review.mark(progress.changed_lines_of_file(review.patch.value, 0), true)
  review.choose(:approve)
  expect written(review, Options { reviewer: "Ada <ada@example.org>" }) == """
    Approved.
    I've read every changed line.
    This review doesn't cover p.png, which is binary.

    Reviewed-by: Ada <ada@example.org>

    """
}

test "a reply that could have been an approval isn't signed unless it is one" {
  var review = reviewed("--- a/x\n+++ b/x\n@@ -1 +1 @@\n-a\n+b\n", [])
  review.mark(progress.changed_lines_of_file(review.patch.value, 0), true)
  options = Options { format: each(Format.email, :markdown), reviewer: "Ada" }
  expect written(review, options) == "No verdict yet.\nI've read every changed line.\n"
  review.choose(:request_changes)
  expect written(review, options) == "Changes requested.\nI've read every changed line.\n"
  review.choose(:approve)
  expect written(review, Options { reviewer: " " }) == "Approved.\nI've read every changed line.\n"
}

test "a patch with no lines can be approved, and the reply doesn't say that any were read" {
  var review = reviewed(
    "diff --git a/x b/y\nrename from x\nrename to y\ndiff --git a/r b/r\nold mode 100644\nnew mode 100755\n",
    [],
  )
  review.choose(:approve)
  expect written(review, Options {}) == "Approved.\nThere were no changed lines to read.\n"
}

test "an email keeps the old and new numbers in their own columns, however wide they get" {
  patch = "--- a/x\n+++ b/x\n@@ -9,2 +99,2 @@\n a\n-b\n\\ No newline at end of file\n+b\n"
  expect written(reviewed(patch, [on(0, 0, 2, :nitpick, "Hm.")]), Options {}).cut_text("\n\n").1
    == """
      In x, old lines 9-10, new lines 99-100:
      >   9  99  a
      >  10     -b
      > \\ No newline at end of file
      >     100 +b

      Nitpick: Hm.

      """
}

test "quoted Markdown can't close its own fence" {
  patch = "--- a/_x_.md\n+++ b/_x_.md\n@@ -4 +4,2 @@\n ```\n+end\n\\ No newline at end of file"
  text = written(reviewed(patch, [on(0, 0, 1, :nitpick, "Hm.")]), Options { format: :markdown })
  expect text.cut_text("\n\n").1 == """
    In `_x_.md, new lines 4-5`:
    ````diff
     ```
    +end
    \\ No newline at end of file
    ````

    **Nitpick:** Hm.

    """
}
