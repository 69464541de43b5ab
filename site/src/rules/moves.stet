// What it means for a block to have moved, and how a comment reaches its other end.
import ./hunk { Line, Side }
import ./passage { Passage, Spot, line_at }
import ./patch { Patch }

const indentation = ascii_set(" \t")

// `size` lines were removed at `from`, and added at `to`.
pub data Move { from: Spot, to: Spot, size: Size }

pub fn Move.start(self, side: Side) -> Spot {
  if side == :old { @from } else { @to }
}

// The block as it was removed, on the old side, or as it was added.
pub fn Move.passage(self, side: Side) -> Passage {
  start = @start(side)
  Passage { hunk: start.hunk, first: start.index, last: start.index + @size - 1 }
}

pub spec fn Move.has(self, side: Side, spot: Spot) -> Bool {
  top = if side == :old { @from } else { @to }
  spot.hunk == top.hunk and top.index <= spot.index < top.index + @size
}

pub fn unindented(text: Str) -> Str { text[text.bytes.skip(0, indentation)..] }

spec fn is_indent(bytes: [u8]) -> Bool {
  every byte in bytes { byte == ' ' or byte == '\t' }
}

spec fn differ_only_by_indent(a: [u8], b: [u8]) -> Bool {
  any i in 0..=a.size {
    any j in 0..=b.size { is_indent(a[..i]) and is_indent(b[..j]) and a[i..] == b[j..] }
  }
}

pub fn could_have_moved(before: Line, after: Line) -> Bool {
  claim result
    == (before.change == :removed
      and after.change == :added
      and before.lacks_newline == after.lacks_newline
      and differ_only_by_indent(before.text, after.text))

  before.change == :removed
    and after.change == :added
    and before.lacks_newline == after.lacks_newline
    and unindented(before.text) == unindented(after.text)
}

// Whether both ends are in the patch, and each line matches the one at the other end.
pub fn Move.is_true(self, patch: Patch) -> Bool {
  claim if result {
    every offset in 0..@size {
      before = patch.hunks[@from.hunk].lines[@from.index + offset]
      after = patch.hunks[@to.hunk].lines[@to.index + offset]
      before.change == :removed
        and after.change == :added
        and differ_only_by_indent(before.text, after.text)
    }
  }

  @size > 0
    and @passage(:old).fits(patch)
    and @passage(:new).fits(patch)
    and every offset in 0..@size {
      could_have_moved(line_at(patch, @from.below(offset)), line_at(patch, @to.below(offset)))
    }
}

pub fn Move.is_reindented(self, patch: Patch) -> Bool {
  any offset in 0..@size {
    line_at(patch, @from.below(offset)).text != line_at(patch, @to.below(offset)).text
  }
}

// No unchanged line lies between the two ends, as when a block is put inside an `if`.
pub fn Move.is_in_place(self, patch: Patch) -> Bool {
  @from.hunk == @to.hunk
    and patch.hunks[@from.hunk].lines[min(@from.index, @to.index)..max(@from.index, @to.index)].all(
      line => line.is_changed()
    )
}

// Whether a passage has the line that's `offset` below the top of one end of a block. This calls
// none of Passage's methods, so a slip in one of those can't weaken the claims that use it.
pub spec fn has_line(passage: Passage, move: Move, side: Side, offset: Int) -> Bool {
  top = if side == :old { move.from } else { move.to }
  passage.hunk == top.hunk
    and passage.first <= top.index + offset <= passage.last
    and (passage.only is none or passage.only == side)
}

// The other places where a comment on this passage shows. There's one for each end of a moved
// block that it touches.
pub fn echoes(moves: [Move], passage: Passage) -> List<Passage> {
  claim every move in moves {
    every side: Side {
      if echo(move, side, passage) is some(other) { result.has(other) }
    }
  }

  claim every move in moves {
    every side: Side {
      every offset in 0..move.size {
        if has_line(passage, move, side, offset) {
          any other in result { has_line(other, move, side.other(), offset) }
        }
      }
    }
  }

  claim every other in result {
    any move in moves {
      any side: Side { echo(move, side, passage) == other }
    }
  }

  var found = List<Passage>()
  for move in moves {
    if echo(move, :old, passage) is some(other) { found.push(other) }
    if echo(move, :new, passage) is some(other) { found.push(other) }
  }

  found
}

// The other end of the lines that a passage has at one end of a move.
fn echo(move: Move, side: Side, passage: Passage) -> Passage? {
  spec near_end = if side == :old { move.from } else { move.to }
  spec far_end = if side == :old { move.to } else { move.from }
  claim every offset in 0..move.size {
    is_selected =
      passage.surrounds(near_end.hunk, near_end.index + offset) and (passage.only else side) == side
    is_selected == (result is some(other) and other.surrounds(far_end.hunk, far_end.index + offset))
  }

  claim if result is some(other) {
    other.only is none and far_end.index <= other.first <= other.last < far_end.index + move.size
  }

  (near, far) = (move.start(side), move.start(side.other()))
  if passage.hunk != near.hunk or passage.only == side.other() { return none }
  first = max(passage.first - near.index, 0)
  last = min(passage.last - near.index, move.size - 1)
  if first > last { return none }
  Passage { hunk: far.hunk, first: far.index + first, last: far.index + last }
}
