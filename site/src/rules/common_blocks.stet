// Finding the blocks that are made only of common lines, such as one check that was reindented in
// fifty places. Equal ones are paired in order, so no line is tried against all of its copies.
import ./find_moves {
  count_letters, least_letters, least_lines, mail_of, match_at, stays_in_its_mail, take_lines,
}
import ./hunk { Change, Line }
import ./moves { Move, unindented }
import ./passage { Spot }
import ./patch { Patch }

const hash_base: u32 = 16_777_619

// The fewest lines from `start` that would make a block. Both ends of a block have the same one.
data Opening { start: Spot, size: Size, hash: u32 }

// What a stretch has above one of its lines. `scale` is `hash_base` to the power of their number.
data Totals { filled_lines: Int = 0, letters: Int = 0, hash: u32 = 0, scale: u32 = 1 }

spec fn are_filed_by_mail(patch: Patch, waiting: Map<(Size, Size, u32), List<Spot>>) -> Bool {
  every key, spots in waiting {
    every spot in spots { mail_of(patch, spot.hunk) == key.0 }
  }
}

pub fn runs_outside(patch: Patch, blocks: [Move]) -> List<Move> {
  claim every run in result { stays_in_its_mail(patch, run) }

  var taken = Set<Spot>(), runs = List<Move>()
  for block in blocks { take_lines(block, edit taken) }

  var waiting = Map<(Size, Size, u32), List<Spot>>()
  for opening in reverse openings(patch, :added, taken) {
    invariant are_filed_by_mail(patch, waiting)

    waiting.get_or_insert(opening.key(patch), []).push(opening.start)
  }

  for opening in openings(patch, :removed, taken) {
    invariant are_filed_by_mail(patch, waiting)
    invariant every run in runs { stays_in_its_mail(patch, run) }

    edit candidates = waiting.get(opening.key(patch)) else continue
    while not taken.has(opening.start) and candidates.pop() is some(to) {
      invariant every spot in candidates {
        mail_of(patch, spot.hunk) == mail_of(patch, opening.start.hunk)
      }

      invariant every run in runs { stays_in_its_mail(patch, run) }

      run = free_run(patch, opening.start, to, taken)
      if run.size < opening.size { continue }
      take_lines(run, edit taken)
      runs.push(run)
    }
  }

  runs
}

fn Opening.key(self, patch: Patch) -> (Size, Size, u32) {
  (patch.files[patch.hunks[@start.hunk].file].mail, @size, @hash)
}

fn free_run(patch: Patch, from: Spot, to: Spot, taken: Set<Spot>) -> Move {
  claim result.from == from and result.to == to

  var size = 0
  while match_at(patch, from, to, size)
      and not taken.has(from.below(size))
      and not taken.has(to.below(size)) {
    size += 1
  }

  Move { from, to, size }
}

fn openings(patch: Patch, change: Change, taken: Set<Spot>) -> List<Opening> {
  var found = List<Opening>()
  for position, hunk in patch.hunks {
    var start = 0
    for index in 0..=hunk.lines.size {
      if hunk.lines.get(index)?.change == change and not taken.has(Spot { hunk: position, index }) {
        continue
      }

      if index - start >= least_lines {
        found.append(openings_in(hunk.lines[start..index], Spot { hunk: position, index: start }))
      }

      start = index + 1
    }
  }

  found
}

fn openings_in(lines: [Line], top: Spot) -> List<Opening> {
  above = running_totals(lines)
  var found = List<Opening>(), end = 0
  for start, line in lines {
    while above[end].filled_lines - above[start].filled_lines < least_lines
        or above[end].letters - above[start].letters < least_letters {
      if end == lines.size { return found }
      end += 1
    }

    if line.text.is_blank() { continue }
    hash = above[end].hash -% above[start].hash *% above[end - start].scale
    found.push(Opening { start: top.below(start), size: end - start, hash })
  }

  found
}

fn running_totals(lines: [Line]) -> List<Totals> {
  var totals = Totals {}, above: List<Totals> = [Totals {}]
  for line in lines {
    if not line.text.is_blank() { totals.filled_lines += 1 }
    totals.letters += count_letters(line.text)
    totals.hash = totals.hash *% hash_base +% hash_line(line)
    totals.scale = totals.scale *% hash_base
    above.push(totals)
  }

  above
}

fn hash_line(line: Line) -> u32 {
  var hash: u32 = if line.lacks_newline { 2 } else { 1 }
  for byte in unindented(line.text).bytes { hash = (hash *% hash_base) ^ u32(byte) ^ (hash >> 15) }

  hash
}
