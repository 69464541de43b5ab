// Searching a patch for moved blocks. The search only proposes, and `Move.is_true` decides.
import ./common_blocks
import ./hunk { Line, Side }
import ./moves { Move, could_have_moved, unindented }
import ./passage { Spot, line_at }
import ./patch { Patch }

// A match with less in it than this, such as two closing braces, is more likely to be chance.
pub const least_lines = 2
pub const least_letters = 20

// A line that's added more often than this isn't tried against each of its copies. That keeps a
// patch with thousands of equal lines from taking minutes. common_blocks.stet finds their blocks.
const most_repeats = 40

// The numbers here are README.md's, and are written out so that a change to the constants is
// caught.
spec fn is_substantial(patch: Patch, move: Move) -> Bool {
  hunk = patch.hunks.get(move.from.hunk) else return false
  if move.from.index + move.size > hunk.lines.size { return false }
  lines = hunk.lines[move.from.index..move.from.index + move.size]
  lines.count(line => not line.text.is_blank()) >= 2
    and lines.sum(line => count_letters(line.text)) >= 20
}

pub spec fn mail_of(patch: Patch, hunk: Size) -> Size? {
  patch.files.get((try patch.hunks.get(hunk)).file)?.mail
}

pub spec fn stays_in_its_mail(patch: Patch, move: Move) -> Bool {
  mail_of(patch, move.from.hunk) == mail_of(patch, move.to.hunk)
}

spec fn times_used(moves: [Move], side: Side, spot: Spot) -> Int {
  moves.count(move => move.has(side, spot))
}

spec fn share_no_line(moves: [Move]) -> Bool {
  every side: Side {
    every spot: Spot { times_used(moves, side, spot) <= 1 }
  }
}

spec fn are_all_taken(moves: [Move], taken: Set<Spot>) -> Bool {
  every side: Side {
    every spot: Spot { times_used(moves, side, spot) == 0 or taken.has(spot) }
  }
}

// Longer blocks get their lines first, and no line is in two. They're returned in the patch's
// order.
pub fn find_moves(patch: Patch) -> List<Move> {
  claim every move in result { move.is_true(patch) }
  claim every move in result { is_substantial(patch, move) }
  claim every move in result { stays_in_its_mail(patch, move) }
  claim share_no_line(result)

  blocks = share_out_lines(patch, matching_runs(patch).sorted_by(run => -run.size))
  share_out_lines(patch, blocks + common_blocks.runs_outside(patch, blocks))
    .sorted_by(move => min(move.from, move.to))
    .filter(move => move.is_true(patch))
}

// Each run in turn keeps the lines that those before it have left.
fn share_out_lines(patch: Patch, runs: [Move]) -> List<Move> {
  proved require every run in runs { stays_in_its_mail(patch, run) }
  claim every move in result { is_substantial(patch, move) }
  claim every move in result { stays_in_its_mail(patch, move) }
  claim share_no_line(result)

  var taken = Set<Spot>(), proposed = List<Move>()
  for run in runs {
    invariant every move in proposed {
      is_substantial(patch, move) and stays_in_its_mail(patch, move)
    }

    invariant share_no_line(proposed) and are_all_taken(proposed, taken)

    pieces = free_pieces(run, taken)
    for at, piece in pieces {
      invariant every move in proposed {
        is_substantial(patch, move) and stays_in_its_mail(patch, move)
      }

      invariant share_no_line(proposed + pieces[at..]) and are_all_taken(proposed, taken)

      move = substance_of(patch, piece) else continue
      take_lines(move, edit taken)
      proposed.push(move)
    }
  }

  proposed
}

pub fn take_lines(move: Move, edit taken: Set<Spot>) {
  claim every spot: Spot {
    taken.has(spot) == ((old taken).has(spot) or move.has(:old, spot) or move.has(:new, spot))
  }

  for offset in 0..move.size {
    taken.extend([move.from.below(offset), move.to.below(offset)])
  }
}

fn matching_runs(patch: Patch) -> List<Move> {
  claim every run in result { stays_in_its_mail(patch, run) }

  added = index_added_lines(patch)
  var runs = List<Move>()
  for position, hunk in patch.hunks {
    // For each other hunk and distance, this is where the last run ended.
    var reached = Map<(Size, Int), Int>()
    for index, line in hunk.lines {
      if line.change != :removed { continue }
      candidates = added.get((patch.files[hunk.file].mail, unindented(line.text))) else continue
      if candidates.size > most_repeats { continue }
      for to in candidates {
        edit end = reached.get_or_insert((to.hunk, to.index - index), 0)
        if index < end { continue }
        run = run_through(patch, Spot { hunk: position, index }, to)
        end = run.from.index + run.size
        if run.size >= least_lines { runs.push(run) }
      }
    }
  }

  runs
}

// A block can't move from one patch of a series to another, so the mail is part of the key.
fn index_added_lines(patch: Patch) -> Map<(Size, Text), List<Spot>> {
  claim every key, spots in result {
    every spot in spots { mail_of(patch, spot.hunk) == key.0 }
  }

  var added = Map<(Size, Text), List<Spot>>()
  for position, hunk in patch.hunks {
    for index, line in hunk.lines {
      if line.change != :added or line.text.is_blank() { continue }
      added.get_or_insert((patch.files[hunk.file].mail, unindented(line.text)), [])
        .push(Spot { hunk: position, index })
    }
  }

  added
}

// Grows a pair of lines upward and downward, for as long as they match.
fn run_through(patch: Patch, from: Spot, to: Spot) -> Move {
  var start = 0, end = 0
  while match_at(patch, from, to, start - 1) { start -= 1 }
  while match_at(patch, from, to, end) { end += 1 }
  Move { from: from.below(start), to: to.below(start), size: end - start }
}

pub fn match_at(patch: Patch, from: Spot, to: Spot, offset: Int) -> Bool {
  before = patch.hunks[from.hunk].lines.get(from.index + offset) else return false
  after = patch.hunks[to.hunk].lines.get(to.index + offset) else return false
  could_have_moved(before, after)
}

fn piece_of(run: Move, start: Int, end: Int) -> Move {
  Move { from: run.from.below(start), to: run.to.below(start), size: end - start }
}

// What's left of a run between the lines that other blocks have taken.
fn free_pieces(run: Move, taken: Set<Spot>) -> List<Move> {
  claim every piece in result {
    piece.from.hunk == run.from.hunk and piece.to.hunk == run.to.hunk
  }

  claim every side: Side {
    every spot: Spot { times_used(result, side, spot) <= Int(not taken.has(spot)) }
  }

  var pieces = List<Move>(), start = 0
  for offset in 0..=run.size {
    invariant 0 <= start <= offset
    invariant every side: Side {
      every spot: Spot {
        times_used(pieces, side, spot)
          <= Int(not taken.has(spot) and spot.index < run.start(side).index + start)
      }
    }

    invariant every side: Side {
      every spot: Spot {
        if run.has(side, spot) and start <= spot.index - run.start(side).index < offset {
          not taken.has(spot)
        }
      }
    }

    if offset == run.size or taken.has(run.from.below(offset)) or taken.has(run.to.below(offset)) {
      if start < offset { pieces.push(piece_of(run, start, offset)) }
      start = offset + 1
    }
  }

  pieces
}

// A run without the blank lines at its ends, or none if too little is left.
fn substance_of(patch: Patch, run: Move) -> Move? {
  claim if result is some(move) {
    is_substantial(patch, move) and move.from.hunk == run.from.hunk and move.to.hunk == run.to.hunk
  }

  claim if result is some(move) {
    every side: Side {
      every spot: Spot { not move.has(side, spot) or run.has(side, spot) }
    }
  }

  first = try removed_lines(patch, run).find_where(line => not line.text.is_blank())
  last = try removed_lines(patch, run).find_last_where(line => not line.text.is_blank())
  move = piece_of(run, first, last + 1)
  lines = removed_lines(patch, move)
  if lines.count(line => not line.text.is_blank()) < least_lines { return none }
  if lines.sum(line => count_letters(line.text)) < least_letters { return none }
  move
}

fn removed_lines(patch: Patch, run: Move) -> [Line] {
  patch.hunks[run.from.hunk].lines[run.from.index..run.from.index + run.size]
}

// Digits count too, and so does the first byte of any character outside ASCII.
pub fn count_letters(text: Str) -> Int {
  text.bytes.count(byte => byte is 'a'..='z' | 'A'..='Z' | '0'..='9' | 0xc0..=0xff)
}
