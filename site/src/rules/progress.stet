// How much of a patch has been read, and what to read next.
import ./passage { Passage, Spot, whole_hunk }
import ./patch { Patch }
import ./review { Review, is_all_read }

// A long change is offered a screenful at a time, so that one key doesn't tick lines out of sight.
const longest_run = 20

pub data Progress { added: Int = 0, removed: Int = 0, unread: Int = 0 }

pub fn Progress.changed(self) -> Int { @added + @removed }
pub fn Progress.done(self) -> Int { @changed() - @unread }

pub fn Progress.add(edit self, other: Progress) {
  @added += other.added
  @removed += other.removed
  @unread += other.unread
}

spec fn is_change(patch: Patch, hunk: Int, index: Int) -> Bool {
  0 <= hunk < patch.hunks.size
    and 0 <= index < patch.hunks[hunk].lines.size
    and patch.hunks[hunk].lines[index].change != :unchanged
}

spec fn is_unread(review: Review, hunk: Int, index: Int) -> Bool {
  is_change(review.patch.value, hunk, index)
    and not review.notes.read_lines.has(Spot { hunk, index })
}

spec fn is_hunk_read(review: Review, hunk: Int) -> Bool {
  every index in 0..review.patch.hunks[hunk].lines.size { not is_unread(review, hunk, index) }
}

// Whether every changed line is ticked, outside the files that are skipped.
spec fn is_rest_read(review: Review) -> Bool {
  every position, hunk in review.patch.hunks {
    review.notes.skipped_files.has(hunk.file) or is_hunk_read(review, position)
  }
}

pub fn of_hunk(review: Review, hunk: Size) -> Progress {
  require hunk < review.patch.hunks.size
  spec lines = review.patch.hunks[hunk].lines
  claim result.added == lines.count(line => line.change == :added)
  claim result.removed == lines.count(line => line.change == :removed)
  claim result.unread == range_list(0, lines.size).count(index => is_unread(review, hunk, index))
  claim (result.unread == 0) == every index in 0..lines.size { not is_unread(review, hunk, index) }

  var progress = Progress {}
  for index, line in review.patch.hunks[hunk].lines {
    if line.change == :added { progress.added += 1 }
    if line.change == :removed { progress.removed += 1 }
    if line.is_changed() and not review.is_read(Spot { hunk, index }) { progress.unread += 1 }
  }

  progress
}

pub fn of_files(review: Review) -> List<Progress> {
  claim result.size == review.patch.files.size
  claim every hunk in review.patch.hunks { hunk.file < result.size }
  claim every file in result { file.unread >= 0 }
  claim every file, counted in result {
    (counted.unread == 0) == every position, hunk in review.patch.hunks {
      hunk.file != file or is_hunk_read(review, position)
    }
  }

  claim (every file in result { file.unread == 0 }) == is_all_read(review.patch.value, review.notes)

  var files = List.filled(review.patch.files.size, Progress {})
  for position, hunk in review.patch.hunks { files[hunk.file].add(of_hunk(review, position)) }

  files
}

pub fn total(files: [Progress]) -> Progress {
  claim result.added == files.sum(file => file.added)
  claim result.removed == files.sum(file => file.removed)
  claim result.unread == files.sum(file => file.unread)

  var sum = Progress {}
  for file in files { sum.add(file) }

  sum
}

// What each file counts for among the lines that have to be read.
pub fn without_skipped(files: [Progress], skipped: Set<Size>) -> List<Progress> {
  claim result.size == files.size
  claim every file, counted in result {
    counted == if skipped.has(file) { Progress {} } else { files[file] }
  }

  List.filled_by(files.size, file => if skipped.has(Size(file)) {
    Progress {}
  } else {
    files[file]
  })
}

pub fn of_review(review: Review) -> Progress {
  claim (result.unread == 0) == is_rest_read(review)

  files = of_files(review)
  counted = without_skipped(files, review.notes.skipped_files)
  prove every position, hunk in review.patch.hunks {
    if counted[hunk.file].unread == 0 {
      review.notes.skipped_files.has(hunk.file) or is_hunk_read(review, position)
    }
  }

  prove (every file in counted { file.unread == 0 }) == is_rest_read(review)
  total(counted)
}

pub fn changed_lines(patch: Patch, passage: Passage) -> List<Spot> {
  require passage.fits(patch)
  claim every spot: Spot {
    result.has(spot) == (is_change(patch, spot.hunk, spot.index) and passage.covers(patch, spot))
  }

  passage.spots(patch).filter(spot => patch.hunks[spot.hunk].lines[spot.index].is_changed())
}

pub fn changed_lines_of_file(patch: Patch, file: Size) -> List<Spot> {
  claim every spot: Spot {
    result.has(spot)
      == (is_change(patch, spot.hunk, spot.index) and patch.hunks[spot.hunk].file == file)
  }

  var spots = List<Spot>()
  for position, hunk in patch.hunks {
    if hunk.file == file {
      spots.append(changed_lines(patch, whole_hunk(patch, position)))
    }
  }

  spots
}

// The first run of unread lines that begins after a line, going round to the top if it has to.
pub fn next_unread(review: Review, after: Spot?) -> Passage? {
  claim (result is none) == is_rest_read(review)
  claim if result is some(found) { is_outside_skips(review, found) }

  runs = unread_runs(review)
  if after is some(spot) and runs.first_where(run => run.start() > spot) is some(run) { return run }
  runs.first()
}

spec fn is_outside_skips(review: Review, run: Passage) -> Bool {
  run.hunk < review.patch.hunks.size
    and not review.notes.skipped_files.has(review.patch.hunks[run.hunk].file)
}

fn unread_runs(review: Review) -> List<Passage> {
  claim result.is_empty() == is_rest_read(review)
  claim every run in result { is_outside_skips(review, run) }

  var runs = List<Passage>()
  for hunk in 0..review.patch.hunks.size {
    invariant runs.is_empty() == every above in 0..hunk {
      review.notes.skipped_files.has(review.patch.hunks[above].file) or is_hunk_read(review, above)
    }

    if review.is_skipped(review.patch.hunks[hunk].file) { continue }
    spots = changed_lines(review.patch.value, whole_hunk(review.patch.value, hunk))
    spec was_empty = runs.is_empty()
    prove every index in 0..review.patch.hunks[hunk].lines.size {
      spots.has(Spot { hunk, index }) == is_change(review.patch.value, hunk, index)
    }

    prove (every spot in spots { review.is_read(spot) }) == is_hunk_read(review, hunk)
    for at, spot in spots {
      invariant runs.is_empty()
        == (was_empty and every other in spots[..at] { review.is_read(other) })

      if review.is_read(spot) { continue }
      if edit runs.last() is some(run)
          and run.end().below(1) == spot
          and spot.index - run.first < longest_run {
        run.last += 1
      } else {
        runs.push(spot.alone())
      }
    }
  }

  runs
}
