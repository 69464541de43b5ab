import ./hunk { Change, Hunk }
import ./patch { PatchedFile }

test "each column has all of its side's lines, in order" (changes: List<Change>) {
  var left = List<Size>(), right = List<Size>()
  for row in pair_lines(0, changes.map(change => Line { change, text: "" })) {
    if row is :pair(some(spot), _) { left.push(spot.index) }
    if row is :pair(_, some(spot)) { right.push(spot.index) }
  }

  all = List.filled_by(changes.size, i => Size(i))
  expect left == all.filter(i => changes[i] != :added)
  expect right == all.filter(i => changes[i] != :removed)
}

test "each line has one row, under its own file, in either layout" (
  hunks: List<(Bool, List<Change>)>,
  layout: Layout,
) {
  patch = Patch {
    files: List.filled(2, PatchedFile { old_path: "x", new_path: "x" }),
    hunks: hunks.map(((file, changes)) => Hunk(Int(file), 1, 1, changes.map(change => Line {
      change,
      text: "",
    }))),
  }

  var drawn = List<(Spot, Size)>(), expected = List<(Spot, Size)>()
  for file, rows in rows_by_file(patch, layout) {
    for row in rows {
      if row is :single(spot) | :pair(some(spot), _) { drawn.push((spot, file)) }
      if row is :pair(left, some(spot)) and left != spot { drawn.push((spot, file)) }
    }
  }

  for position, hunk in patch.hunks {
    for index in 0..hunk.lines.size { expected.push((Spot { hunk: position, index }, hunk.file)) }
  }

  expect drawn.sorted() == expected
}
