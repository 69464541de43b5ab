// What each changed line has to do with a line on the other side.
import ./moves { Move, could_have_moved }
import ./passage { Spot, line_at }
import ./patch { Patch }

// A line is `edited_in_move` if it stands between two halves of what was one block. That's the
// easiest kind of change to miss, since everything around it only moved. An edited line's
// `counterpart` is the same line on the other side, before or after the edit.
pub type Origin = moved(Move) | edited_in_move(counterpart: Spot) | edited(counterpart: Spot)

// Two blocks that are further apart than this aren't taken for the halves of one.
const widest_gap = 3

spec fn move_at(origins: Map<Spot, Origin>, spot: Spot) -> Move? {
  if origins.get(spot) is some(:moved(move)) { move } else { none }
}

// Whether a line is taken to have moved just when it's in one of the blocks.
spec fn follows_moves(origins: Map<Spot, Origin>, moves: [Move]) -> Bool {
  every spot: Spot {
    match move_at(origins, spot) {
      some(move) => moves.has(move) and (move.has(:old, spot) or move.has(:new, spot))
      none => every move in moves { not move.has(:old, spot) and not move.has(:new, spot) }
    }
  }
}

pub fn trace_origins(patch: Patch, moves: [Move]) -> Map<Spot, Origin> {
  claim follows_moves(result, moves)

  var origins = Map<Spot, Origin>()
  for at, move in moves {
    invariant follows_moves(origins, moves[..at])

    mark_moved(move, edit origins)
  }

  pair_gaps(patch, moves, edit origins)
  for hunk in 0..patch.hunks.size { pair_neighbors(patch, hunk, edit origins) }

  origins
}

fn mark_moved(move: Move, edit origins: Map<Spot, Origin>) {
  claim every spot: Spot {
    move_at(origins, spot)
      == if move.has(:old, spot) or move.has(:new, spot) {
        some(move)
      } else {
        move_at(old origins, spot)
      }
  }

  for offset in 0..move.size {
    spec done = Move { ..move, size: offset }

    invariant every spot: Spot {
      move_at(origins, spot)
        == if done.has(:old, spot) or done.has(:new, spot) {
          some(move)
        } else {
          move_at(old origins, spot)
        }
    }

    origins[move.from.below(offset)] = :moved(move)
    origins[move.to.below(offset)] = :moved(move)
  }
}

fn pair_gaps(patch: Patch, moves: [Move], edit origins: Map<Spot, Origin>) {
  claim every spot: Spot { move_at(origins, spot) == move_at(old origins, spot) }

  starts = Set.of(moves.map(move => (move.from, move.to)))
  for move in moves {
    (from, to) = (move.from.below(move.size), move.to.below(move.size))
    for gap in 1..=widest_gap {
      if starts.has((from.below(gap), to.below(gap))) {
        pair_gap(patch, from, to, gap, edit origins)
      }
    }
  }
}

fn pair_gap(patch: Patch, from: Spot, to: Spot, gap: Int, edit origins: Map<Spot, Origin>) {
  claim every spot: Spot { move_at(origins, spot) == move_at(old origins, spot) }

  for offset in 0..gap {
    (old_spot, new_spot) = (from.below(offset), to.below(offset))
    (before, after) = (line_at(patch, old_spot), line_at(patch, new_spot))
    if before.change != :removed or after.change != :added { continue }
    if could_have_moved(before, after) or origins.has(old_spot) or origins.has(new_spot) {
      continue
    }

    origins[old_spot] = :edited_in_move(new_spot)
    origins[new_spot] = :edited_in_move(old_spot)
  }
}

// Within a run of changes, the first removed line goes with the first added one, and so on.
fn pair_neighbors(patch: Patch, hunk: Size, edit origins: Map<Spot, Origin>) {
  claim every spot: Spot { move_at(origins, spot) == move_at(old origins, spot) }

  var waiting = Deque<Spot>()
  for index, line in patch.hunks[hunk].lines {
    invariant every other: Spot { move_at(origins, other) == move_at(old origins, other) }
    invariant every other in waiting { move_at(origins, other) is none }

    spot = Spot { hunk, index }
    if origins.has(spot) { continue }
    match line.change {
      :unchanged => waiting.clear()
      :removed => waiting.push_back(spot)
      :added => if waiting.pop_front() is some(counterpart) {
        origins[spot] = :edited(counterpart)
        origins[counterpart] = :edited(spot)
      }
    }
  }
}
