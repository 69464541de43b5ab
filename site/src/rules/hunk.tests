test "each side counts only its own lines" {
  changes = [Change.unchanged, :removed, :removed, :added, :unchanged]
  hunk = Hunk(0, 10, 20, changes.map(change => Line { change, text: "" }))
  expect List.filled_by(5, i => hunk.number(i, :old)) == [10, 11, 12, none, 13]
  expect List.filled_by(5, i => hunk.number(i, :new)) == [20, none, none, 21, 22]
}
