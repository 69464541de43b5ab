import ../sample
import ./notes { Notes }
import ./parse { parse }

fn start() -> Review { Review(Frozen.of(parse(sample.text)), Notes {}, false) }

test "the counts agree with git's own" {
  files = of_files(start())
  expect files.map(file => (file.added, file.removed)) == [(5, 12), (19, 0), (6, 1), (1, 1)]
  expect total(files) == Progress { added: 31, removed: 14, unread: 45 }
}

test "reading one file leaves the others unread" {
  var review = start()
  review.mark(changed_lines_of_file(review.patch.value, 0), true)
  expect of_files(review).map(file => file.unread) == [0, 19, 7, 2]
}

test "going from one unread run to the next reads everything, wherever it starts" {
  var review = start(), at = Spot { hunk: each(0..5), index: each(0, 4) }, count = 0
  while next_unread(review, at) is some(run) {
    expect not review.can_approve()
    spots = run.spots(review.patch.value)
    review.mark(spots, true)
    (at, count) = (run.end(), count + spots.size)
  }

  expect count == 45 and review.can_approve()
}

test "a long change comes twenty lines at a time" {
  review = Review(
    Frozen.of(parse("--- a/x\n+++ b/x\n@@ -0,0 +1,45 @@\n" + "+a\n".repeat(45))),
    Notes {},
    false,
  )
  expect unread_runs(review).map(run => (run.first, run.last)) == [(0, 19), (20, 39), (40, 44)]
}

test "a skipped file's lines aren't counted or gone to, ticked or not" (files: [(Bool, Bool); 4]) {
  var review = start(), changed = 0, unread = 0
  for file, (is_ticked, is_skipped) in files {
    review.mark(changed_lines_of_file(review.patch.value, file), is_ticked)
    review.set_skipped(file, is_skipped)
    if is_skipped { continue }
    size = [17, 19, 7, 2][file]
    changed += size
    if not is_ticked { unread += size }
  }

  expect (of_review(review).changed(), of_review(review).unread) == (changed, unread)
  while next_unread(review, Spot { hunk: 2, index: 0 }) is some(run) {
    spots = run.spots(review.patch.value)
    review.mark(spots, true)
    unread -= spots.size
  }

  expect unread == 0
  expect review.can_approve() == files.all(((is_ticked, is_skipped)) => is_ticked or not is_skipped)
}
