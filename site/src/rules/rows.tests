import ./hunk { Change }

test "each column has all of its side's lines, in order" (changes: List<Change>) {
  var left = List<Size>(), right = List<Size>()
  for row in pair_lines(0, changes.map(change => Line { change, text: "" })) {
    if row is :pair(some(spot), _) { left.push(spot.index) }
    if row is :pair(_, some(spot)) { right.push(spot.index) }
  }

  all = List.filled_by(changes.size, i => Size(i))
  expect left == all.filter(i => changes[i] != :added)
  expect right == all.filter(i => changes[i] != :removed)
}
