// Where each comment shows.
import ./hunk { Side }
import ./moves { Move, echoes, has_line }
import ./notes { Comment }
import ./passage { Passage }
import ./patch { Patch }
import ./remarks { in_patch_order }
import ./rows { Part, part_for }

// A comment in one place: on its own lines, or on those at the other end of a moved block.
pub data Pin { comment: Comment, passage: Passage }

pub fn Pin.is_echo(self) -> Bool { @passage != @comment.passage() }

// Whether each of `far`'s lines is the other end, in one block, of a line that `near` has.
spec fn is_other_end_of(far: Passage, near: Passage, moves: [Move]) -> Bool {
  any move in moves {
    any side: Side {
      top = if side == :old { move.to } else { move.from }
      far.hunk == top.hunk
        and top.index <= far.first <= far.last < top.index + move.size
        and has_line(near, move, side, far.first - top.index)
        and has_line(near, move, side, far.last - top.index)
    }
  }
}

// A passage that takes in both ends of a block isn't echoed onto itself.
pub fn other_ends(moves: [Move], passage: Passage) -> List<Passage> {
  // Each echo is kept whole. The next claim would let it be cut up, or trimmed to the lines that
  // the passage lacks.
  claim every far in echoes(moves, passage) { passage.includes(far) or result.has(far) }

  // No moved line's other end is missed. Unlike the claim above, this doesn't rely on the code of
  // `echoes` and `includes`.
  claim every move in moves {
    every side: Side {
      every offset in 0..move.size {
        if has_line(passage, move, side, offset)
            and not has_line(passage, move, side.other(), offset) {
          any far in result { has_line(far, move, side.other(), offset) }
        }
      }
    }
  }

  claim every far in result { is_other_end_of(far, passage, moves) }
  claim every far in result {
    passage.only is not none
      or far.hunk != passage.hunk
      or far.first < passage.first
      or far.last > passage.last
  }

  echoes(moves, passage).filter(other => not passage.includes(other))
}

// Whether the comment is pinned to the other end of each moved line that it was written on.
spec fn shows_at_both_ends(comment: Comment, moves: [Move], found: [Pin]) -> Bool {
  every move in moves {
    every side: Side {
      every offset in 0..move.size {
        if comment.passage() is some(own) and has_line(own, move, side, offset) {
          any pin in found {
            pin.comment == comment and has_line(pin.passage, move, side.other(), offset)
          }
        }
      }
    }
  }
}

pub fn pins(moves: [Move], comments: [Comment]) -> List<Pin> {
  claim every comment in comments {
    if comment.passage() is some(passage) { result.has(Pin { comment, passage }) }
  }

  // As in `other_ends`, this keeps each echo whole, and the next claim doesn't rely on the code
  // that finds them.
  claim every comment in comments {
    if comment.passage() is some(own) {
      every passage in echoes(moves, own) {
        own.includes(passage) or result.has(Pin { comment, passage })
      }
    }
  }

  claim every comment in comments { shows_at_both_ends(comment, moves, result) }

  // A comment shows on no other lines, and an outdated one on none at all.
  claim every pin in result {
    comments.has(pin.comment)
      and pin.comment.passage() is some(own)
      and (pin.passage == own or is_other_end_of(pin.passage, own, moves))
  }

  var found = List<Pin>()
  for comment in comments { found.append(pins_of(moves, comment)) }

  found
}

fn pins_of(moves: [Move], comment: Comment) -> List<Pin> {
  claim shows_at_both_ends(comment, moves, result)

  own = comment.passage() else return []
  var found: List<Pin> = [Pin { comment, passage: own }]
  for passage in other_ends(moves, own) { found.push(Pin { comment, passage }) }

  found
}

// An outdated comment has no lines to be pinned to, so it's at the top of one of the page's parts.
// A draft stands in for its comment, and shows even if another tab has deleted that.
pub fn outdated_by_part(
  patch: Patch,
  saved: [Comment],
  draft: Comment?,
) -> Map<Part, List<Comment>> {
  var comments = saved.filter(comment => comment.id != draft?.id)
  if draft is some(comment) { comments.push(comment) }

  var found = Map<Part, List<Comment>>()
  for comment in in_patch_order(comments) {
    if comment.place is :outdated(excerpt) {
      found.get_or_insert(part_for(patch, excerpt.paths), []).push(comment)
    }
  }

  found
}
