// The lines that a patch skips are the same in the old file and the new, unless a hunk was lost.
import ./hunk { Hunk, Side }

// The positions of the files whose line numbers don't add up.
pub fn miscounted_files(hunks: [Hunk]) -> Set<Size> {
  claim every file: Size {
    result.has(file)
      == any position, hunk in hunks { hunk.file == file and not adds_up(hunks, position) }
  }

  var files = Set<Size>()
  for position, hunk in hunks {
    if not adds_up(hunks, position) { _ = files.add(hunk.file) }
  }

  files
}

fn adds_up(hunks: [Hunk], position: Size) -> Bool {
  require position < hunks.size

  // If it does, only the lines that the reviewer is shown have moved its new numbers from the old.
  claim if result {
    drift(hunks[position])
      == if position > 0 and hunks[position - 1].file == hunks[position].file {
        drift(hunks[position - 1]) + growth(hunks[position - 1])
      } else {
        0
      }
  }

  old_gap = skipped(hunks, position, :old)
  old_gap >= 0 and old_gap == skipped(hunks, position, :new)
}

spec fn drift(hunk: Hunk) -> Int { lines_above(hunk, :new) - lines_above(hunk, :old) }

spec fn growth(hunk: Hunk) -> Int {
  hunk.lines.count(line => line.change == :added)
    - hunk.lines.count(line => line.change == :removed)
}

fn skipped(hunks: [Hunk], position: Size, side: Side) -> Int {
  hunk = hunks[position]
  if hunks.get(position - 1) is some(previous) and previous.file == hunk.file {
    lines_above(hunk, side) - lines_above(previous, side) - size_on(previous, side)
  } else {
    lines_above(hunk, side)
  }
}

// A header gives an empty side the number of the line above it.
fn lines_above(hunk: Hunk, side: Side) -> Int {
  if size_on(hunk, side) == 0 { hunk.start(side) } else { hunk.start(side) - 1 }
}

fn size_on(hunk: Hunk, side: Side) -> Int { hunk.lines.count(line => line.is_on(side)) }

pub fn warning(path: Str) -> Text {
  "The line numbers of {path} don't add up, so some of its changes may be missing."
}
