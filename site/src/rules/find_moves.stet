// Searching a patch for moved blocks. The search only proposes, and `Move.is_true` decides.
import ./moves { Move, could_have_moved, unindented }
import ./passage { Spot, line_at }
import ./patch { Patch }

// A match with less in it than this, such as two closing braces, is more likely to be chance.
const least_lines = 2
const least_letters = 20

// A line that's added more often than this may be part of a block, but no search starts from it.
// That keeps a patch with thousands of equal lines from taking minutes.
const most_repeats = 40

// Longer blocks get their lines first, and no line is in two. They're returned in the patch's
// order.
pub fn find_moves(patch: Patch) -> List<Move> {
  claim every move in result { move.is_true(patch) }

  var taken = Set<Spot>(), proposed = List<Move>()
  for run in matching_runs(patch).sorted_by(run => -run.size) {
    for part in free_parts(run, taken) {
      move = substance_of(patch, part) else continue
      for offset in 0..move.size {
        taken.extend([move.from.below(offset), move.to.below(offset)])
      }

      proposed.push(move)
    }
  }

  proposed.sorted_by(move => min(move.from, move.to)).filter(move => move.is_true(patch))
}

fn matching_runs(patch: Patch) -> List<Move> {
  added = index_added_lines(patch)
  var runs = List<Move>()
  for position, hunk in patch.hunks {
    // For each other hunk and distance, this is where the last run ended.
    var reached = Map<(Size, Int), Int>()
    for index, line in hunk.lines {
      if line.change != :removed { continue }
      partners = added.get((patch.files[hunk.file].mail, unindented(line.text))) else continue
      if partners.size > most_repeats { continue }
      for to in partners {
        edit end = reached.get_or_insert((to.hunk, to.index - index), 0)
        if index < end { continue }
        run = run_through(patch, Spot { hunk: position, index }, to)
        end = run.from.index + run.size
        if run.size >= least_lines { runs.push(run) }
      }
    }
  }

  runs
}

// A block can't move from one patch of a series to another, so the mail is part of the key.
fn index_added_lines(patch: Patch) -> Map<(Size, Text), List<Spot>> {
  var added = Map<(Size, Text), List<Spot>>()
  for position, hunk in patch.hunks {
    for index, line in hunk.lines {
      if line.change != :added or line.text.is_blank() { continue }
      added.get_or_insert((patch.files[hunk.file].mail, unindented(line.text)), [])
        .push(Spot { hunk: position, index })
    }
  }

  added
}

// Grows a pair of lines upward and downward, for as long as they match.
fn run_through(patch: Patch, from: Spot, to: Spot) -> Move {
  var start = 0, end = 0
  while match_at(patch, from, to, start - 1) { start -= 1 }
  while match_at(patch, from, to, end) { end += 1 }
  Move { from: from.below(start), to: to.below(start), size: end - start }
}

fn match_at(patch: Patch, from: Spot, to: Spot, offset: Int) -> Bool {
  before = patch.hunks[from.hunk].lines.get(from.index + offset) else return false
  after = patch.hunks[to.hunk].lines.get(to.index + offset) else return false
  could_have_moved(before, after)
}

fn part_of(run: Move, start: Int, end: Int) -> Move {
  Move { from: run.from.below(start), to: run.to.below(start), size: end - start }
}

// What's left of a run between the lines that other blocks have taken.
fn free_parts(run: Move, taken: Set<Spot>) -> List<Move> {
  var parts = List<Move>(), start = 0
  for offset in 0..=run.size {
    if offset == run.size or taken.has(run.from.below(offset)) or taken.has(run.to.below(offset)) {
      if start < offset { parts.push(part_of(run, start, offset)) }
      start = offset + 1
    }
  }

  parts
}

// A run without the blank lines at its ends, or none if too little is left.
fn substance_of(patch: Patch, run: Move) -> Move? {
  lines = patch.hunks[run.from.hunk].lines[run.from.index..run.from.index + run.size]
  if lines.count(line => not line.text.is_blank()) < least_lines { return none }
  if lines.sum(line => count_letters(line.text)) < least_letters { return none }
  first = try lines.find_where(line => not line.text.is_blank())
  last = try lines.find_last_where(line => not line.text.is_blank())
  part_of(run, first, last + 1)
}

// Digits count too, and so does the first byte of any character outside ASCII.
fn count_letters(text: Str) -> Int {
  text.bytes.count(byte => byte is 'a'..='z' | 'A'..='Z' | '0'..='9' | 0xc0..=0xff)
}
