// No two lines are alike, so there's only one way to read an edit.
fn numbered(name: Str, endings: [Ending]) -> List<Text> {
  List.filled_by(endings.size, index => "+é{name}{index}{endings[index].text}")
}

test "each line keeps its ending when others are pasted, typed or deleted" (
  endings: (List<Ending>, List<Ending>, List<Ending>, List<Ending>),
  is_pasted: Bool,
) {
  above = numbered("above", endings.0).join("")
  replaced = numbered("replaced", endings.1).join("")
  below = numbered("below", endings.2).join("")
  pasted = if is_pasted { numbered("pasted", endings.3).join("") } else { "" }
  shown = FieldText(above + pasted + below).shown
  edited = FieldText(above + replaced + below).after_edit(shown, pasted)
  expect edited.exact() == above + pasted + below
  expect edited.after_edit("x\n{shown}", "").exact() == "x\n{above}{pasted}{below}"
}

test "pasting over the same words brings the new endings" {
  expect FieldText("a\r\nb\n").after_edit("a\nb\n", "a\nb\r\n").exact() == "a\nb\r\n"
}

test "a wrapped line that's joined again keeps its ending" {
  expect FieldText("+a\nb\r\n").after_edit("+a b\n", "").exact() == "+a b\r\n"
}

test "no edit changes anything but line endings" (before: Text, after: Text, pasted: Text) {
  shown = FieldText(after).shown
  expect FieldText(before).exact() == before
  exact = FieldText(before).after_edit(shown, pasted).exact()
  expect exact.replace("\r", "").replace("\n", "") == shown.replace("\n", "")
}

test "undoing any run of edits brings back each text with its endings" (
  endings: List<Ending>,
  deleted: List<u8>,
) {
  var lines = numbered("line", endings), field = FieldText(lines.join("")), texts = List<Text>()
  for position in deleted {
    if lines.is_empty() { break }
    texts.push(lines.join(""))
    _ = lines.remove(Int(position) % lines.size)
    field = field.after_edit(FieldText(lines.join("")).shown, "")
  }

  for text in reverse texts {
    field = field.after_edit(FieldText(text).shown, "")
    expect field.exact() == text
  }
}
