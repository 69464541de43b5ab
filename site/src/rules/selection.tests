import ../sample
import ./parse { parse }

const example = parse(sample.text) catch _ { panic("the sample is a patch") }

data Pick { hunk: u8, index: u8, column: Side? }

fn Pick.point(self) -> Point {
  hunk = Int(@hunk) % example.hunks.size
  spot = Spot { hunk, index: Int(@index) % example.hunks[hunk].lines.size }
  Point {
    spot,
    column: @column.map(side => if line_at(example, spot).is_on(side) {
      side
    } else {
      side.other()
    }),
  }
}

type Gesture = drag(Pick) | extend(Direction) | move(Direction) | narrow(Side)

test "whatever is selected can be commented on" (start: Pick, gestures: List<Gesture>) {
  var selection = Selection.at(start.point())
  for gesture in gestures {
    match gesture {
      :drag(pick) => selection.extend_to(example, pick.point())
      :extend(direction) => _ = selection.extend(example, direction)
      :narrow(side) => selection = selection.in_column(example, side) else continue
      :move(direction) =>
        selection = Selection.at(neighbor(example, selection.cursor, direction) else continue)
    }

    expect selection.passage().fits(example)
  }
}
