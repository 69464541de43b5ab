import ../helpers { new_file, patch_for }
import ./hunk { Side }
import ./parse { parse }
import ./progress
import ./reply { Options }

const a = patch_for("a.c")
const shifted = a.replace("@@ -1,3 +1,3 @@", "@@ -11,3 +11,3 @@")

fn on(hunk: Size, first: Size, last: Size, only: Side? = none) -> Comment {
  place = Place.current(Passage { hunk, first, last, only })
  Comment { id: "{hunk} {first} {last}", kind: :question, place, text: "Why?" }
}

fn all_read(text: Str, comments: [Comment]) -> Review {
  patch = Frozen.of(parse(text))
  var review = Review(patch, Notes { comments }, false)
  for file in 0..patch.files.size {
    review.mark(progress.changed_lines_of_file(patch.value, file), true)
  }

  review
}

fn next(earlier: Review, text: Str) -> Review {
  patch = parse(text)
  saved = carry_on(earlier, patch).notes
  Review(Frozen.of(patch), saved, false)
}

fn standing(review: Review) -> Text {
  "{review.notes.read_lines.size} of {progress.of_review(review).changed()}"
}

fn entries(review: Review) -> List<Text> {
  text = reply.write(review, [], Options {})
  text.lines().filter(line => line.starts_with("In ")).map(line => Text(line))
}

test "ticks and open comments come along, and nothing else does" {
  var earlier =
    all_read("{a}wrapped\n", [on(0, 1, 2), Comment { ..on(0, 0, 0), is_resolved: true }])
  earlier.mark_strays(0, true)
  earlier.choose(:approve)
  expect earlier.verdict() == :approve
  later = next(earlier, "{shifted}wrapped\n")
  expect later.notes == Notes { read_lines: earlier.notes.read_lines, comments: [on(0, 1, 2)] }
  expect entries(later) == ["In a.c, old line 12, new line 12:"] and not later.can_approve()
}

test "a line starts as read just when its partner was ticked" {
  var earlier = all_read(a, [])
  expect standing(next(earlier, a.replace("+TWO", "+ TWO"))) == "0 of 2"
  expect standing(next(earlier, patch_for("b.c"))) == "0 of 2"
  expect standing(next(earlier, "{a}@@ -11,3 +11,3 @@\n one\n-two\n+TWO\n three\n")) == "0 of 4"
  removed_line = Set.of([Spot { hunk: 0, index: 1 }])
  expect next(earlier, a.replace(" three", " four")).notes.read_lines == removed_line
  earlier.mark([Spot { hunk: 0, index: 2 }], false)
  expect next(earlier, shifted).notes.read_lines == removed_line
}

test "a comment is outdated if a line inside it has no partner" {
  earlier = all_read(new_file("a b c d e"), [on(0, 0, 4), on(0, 4, 4)])
  expect entries(next(earlier, new_file("a b d e")))
    == ["In n.c, new line 4:", "In an earlier version, n.c, new lines 1-5:"]
}

test "a comment is outdated if its lines all have partners, but those are apart" {
  earlier = all_read(new_file("a b c d"), [on(0, 1, 2)])
  later = next(earlier, each(new_file("a b c x b c d"), new_file("a b c") + new_file("x b c d")))
  expect standing(later) == "4 of 7"
  expect entries(later) == ["In an earlier version, n.c, new lines 2-3:"]
}

test "a comment keeps its column, and needs the lines that it passes over" {
  wide = "--- a/x\n+++ b/x\n@@ -1,2 +1,5 @@\n a\n+b\n+c\n+d\n e\n"
  earlier = all_read(wide, [on(0, 0, 4, only: :old)])
  expect entries(next(earlier, wide.replace("-1,2", "-7,2"))) == ["In x, old lines 7-8:"]
  expect reply.write(next(earlier, wide.replace("+c", "+C")), [], Options {})
    .ends_with("In an earlier version, x, old lines 1-2:\n> 1 1  a\n> 2 5  e\n\nQuestion: Why?\n")
}

test "a comment follows its file to another patch of the series, or keeps its old patch" {
  b = patch_for("b.c")
  earlier = all_read("Subject: [PATCH 1/2] A\n\n{a}Subject: [PATCH 2/2] B\n\n{b}", [on(1, 2, 2)])
  swapped = next(earlier, "Subject: [PATCH 1/2] B\n\n{b}Subject: [PATCH 2/2] A\n\n{a}")
  expect standing(swapped) == "4 of 4" and entries(swapped) == ["In b.c, new line 2 (patch 1/2):"]
  expect entries(next(earlier, a)) == ["In an earlier version, b.c, new line 2 (patch 2/2):"]
}

fn version(number: Int, words: Str) -> Text { "Subject: [PATCH v{number}] N\n\n{new_file(words)}" }

test "outdated comments stay so, oldest first, even if one is deleted and put back" {
  ninth = all_read(version(9, "a b c d e"), [on(0, 4, 4), on(0, 0, 0), on(0, 3, 3)])
  var latest = next(next(ninth, version(10, "a b c d E")), version(11, "A b c d e"))
  expected: List<Text> = [
    "In an earlier version (v9), n.c, new line 4:",
    "In an earlier version (v9), n.c, new line 5:",
    "In an earlier version (v10), n.c, new line 1:",
  ]
  expect entries(latest) == expected
  oldest = copy open_comments(latest)[0]
  latest.remove(oldest.id)
  latest.put(oldest)
  expect entries(latest) == expected
  expect entries(next(latest, version(12, "a b c d e"))) == expected
}
