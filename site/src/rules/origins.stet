// What each changed line has to do with a line on the other side.
import ./moves { Move, could_have_moved }
import ./passage { Spot, line_at }
import ./patch { Patch }

// A line is `edited_in_move` if it stands between two halves of what was one block. That's the
// easiest kind of change to miss, since everything around it only moved.
pub type Origin = moved(Move) | edited_in_move(partner: Spot) | edited(partner: Spot)

// Two blocks that are further apart than this aren't taken for the halves of one.
const widest_gap = 3

pub fn trace_origins(patch: Patch, moves: [Move]) -> Map<Spot, Origin> {
  var origins = Map<Spot, Origin>()
  for move in moves {
    for offset in 0..move.size {
      origins[move.from.below(offset)] = :moved(move)
      origins[move.to.below(offset)] = :moved(move)
    }
  }

  starts = Set.of(moves.map(move => (move.from, move.to)))
  for move in moves {
    (from, to) = (move.from.below(move.size), move.to.below(move.size))
    for gap in 1..=widest_gap {
      if starts.has((from.below(gap), to.below(gap))) {
        pair_gap(patch, from, to, gap, edit origins)
      }
    }
  }

  for hunk in 0..patch.hunks.size { pair_neighbors(patch, hunk, edit origins) }

  origins
}

fn pair_gap(patch: Patch, from: Spot, to: Spot, gap: Int, edit origins: Map<Spot, Origin>) {
  for offset in 0..gap {
    (old_spot, new_spot) = (from.below(offset), to.below(offset))
    (before, after) = (line_at(patch, old_spot), line_at(patch, new_spot))
    if before.change != :removed or after.change != :added { continue }
    if could_have_moved(before, after) or origins.has(old_spot) or origins.has(new_spot) {
      continue
    }

    origins[old_spot] = :edited_in_move(new_spot)
    origins[new_spot] = :edited_in_move(old_spot)
  }
}

// Within a run of changes, the first removed line goes with the first added one, and so on.
fn pair_neighbors(patch: Patch, hunk: Size, edit origins: Map<Spot, Origin>) {
  var waiting = Deque<Spot>()
  for index, line in patch.hunks[hunk].lines {
    spot = Spot { hunk, index }
    if origins.has(spot) { continue }
    match line.change {
      :unchanged => waiting.clear()
      :removed => waiting.push_back(spot)
      :added => if waiting.pop_front() is some(partner) {
        origins[spot] = :edited(partner)
        origins[partner] = :edited(spot)
      }
    }
  }
}
