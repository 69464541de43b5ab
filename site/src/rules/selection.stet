// Selecting lines, by the pointer or the keys.
import ./hunk { Side }
import ./passage { Passage, Spot, line_at }
import ./patch { Patch }

// A line, and the column that it was picked in if there are two.
pub data Point { spot: Spot, column: Side? = none }

// The anchor stays where the selection began, and the cursor is the end that moves.
pub data Selection { anchor: Point, cursor: Point }

pub type Direction = up | down

pub fn Selection.at(point: Point) -> Selection { Selection { anchor: point, cursor: point } }

pub fn Selection.of(passage: Passage) -> Selection {
  Selection {
    anchor: Point { spot: passage.start(), column: passage.only },
    cursor: Point { spot: passage.end(), column: passage.only },
  }
}

// One that reaches from one column into the other has the lines of both.
pub fn Selection.passage(self) -> Passage {
  Passage {
    hunk: @anchor.spot.hunk,
    first: min(@anchor.spot.index, @cursor.spot.index),
    last: max(@anchor.spot.index, @cursor.spot.index),
    only: if @anchor.column == @cursor.column { @anchor.column } else { none },
  }
}

// The selected lines that are in one column, or none if it has none of them.
pub fn Selection.in_column(self, patch: Patch, side: Side) -> Selection? {
  spots = @passage().spots(patch).filter(spot => line_at(patch, spot).is_on(side))
  Selection {
    anchor: Point { spot: try spots.first(), column: side },
    cursor: Point { spot: try spots.last(), column: side },
  }
}

// It stops at the edge of its hunk.
pub fn Selection.extend_to(edit self, patch: Patch, point: Point) {
  if point.spot.hunk == @anchor.spot.hunk {
    @cursor = point
  } else {
    while @extend(patch, if point.spot < @anchor.spot { :up } else { :down }) {}
  }
}

// Returns false if the hunk has no more lines that way.
pub fn Selection.extend(edit self, patch: Patch, direction: Direction) -> Bool {
  next = neighbor(patch, @cursor, direction) else return false
  if next.spot.hunk != @anchor.spot.hunk { return false }
  @cursor = next
  true
}

// The next line in the same column, which may be in another hunk or file.
pub fn neighbor(patch: Patch, from: Point, direction: Direction) -> Point? {
  var spot = try step(patch, from.spot, direction)
  while from.column is some(side) and not line_at(patch, spot).is_on(side) {
    spot = try step(patch, spot, direction)
  }

  Point { spot, column: from.column }
}

fn step(patch: Patch, spot: Spot, direction: Direction) -> Spot? {
  distance = if direction == :down { 1 } else { -1 }
  if 0 <= spot.index + distance < patch.hunks[spot.hunk].lines.size { return spot.below(distance) }
  next = try patch.hunks.get(spot.hunk + distance)
  Spot {
    hunk: spot.hunk + distance,
    index: if direction == :down { 0 } else { next.lines.size - 1 },
  }
}
