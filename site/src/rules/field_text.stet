// A field turns every line ending into "\n", and a change of line endings would then pass for a
// move. So this keeps the endings that were pasted, through whatever is typed or pasted later.
import crc

table Ending | text: Str {
  lf         | "\n"
  crlf       | "\r\n"
  cr         | "\r"
}

// There's one ending for each "\n" in `shown`. `earlier` has those of each text that the field has
// shown, by its fingerprint, since Undo can bring any of them back.
pub type FieldText {
  pub readonly shown: Text,
  endings: List<Ending>,
  earlier: Map<(Int, u32), Frozen<List<Ending>>> = Map(),
}

fn fingerprint(shown: Str) -> (Int, u32) { (count_lines(shown), crc.crc32(0, shown)) }

pub fn FieldText.new(exact: Str) -> FieldText {
  var endings = List<Ending>()
  for at, byte in exact.bytes {
    if byte == '\n' {
      endings.push(if exact.get(at - 1) == '\r' { :crlf } else { :lf })
    }

    if byte == '\r' and exact.get(at + 1) != '\n' { endings.push(:cr) }
  }

  FieldText { shown: exact.replace("\r\n", "\n").replace("\r", "\n"), endings }
}

pub fn FieldText.exact(self) -> Text {
  var text = ""
  for index, line in @shown.split('\n').list() {
    if index > 0 { text.add(@endings[index - 1].text) }
    text.add(line)
  }

  text
}

// The field now shows `shown`. `pasted` is what was on the clipboard, if a paste made the change.
pub fn FieldText.after_edit(self, shown: Str, pasted: Str) -> FieldText {
  var earlier = @earlier
  earlier[fingerprint(@shown)] = Frozen.of(@endings)
  endings = match earlier.get(fingerprint(shown)) {
    some(known) if pasted.is_empty() => known.value
    else => @endings_after(shown, pasted)
  }

  FieldText { shown, endings, earlier }
}

fn FieldText.endings_after(self, shown: Str, pasted: Str) -> List<Ending> {
  var head = 0, tail = 0
  most = min(@shown.size, shown.size)
  while head < most and @shown[head] == shown[head] { head += 1 }
  while tail < most and @shown[@shown.size - 1 - tail] == shown[shown.size - 1 - tail] { tail += 1 }

  // What's pasted may begin or end like its surroundings, so it's looked for as a whole.
  piece = FieldText(pasted)
  kept = shown.size - piece.shown.size
  earliest = max(kept - tail, 0)
  if not pasted.is_empty()
      and kept <= @shown.size
      and shown.bytes[earliest..].find_bytes(piece.shown) is some(distance)
      and earliest + distance <= head {
    return @splice(earliest + distance, piece.endings, kept - earliest - distance)
  }

  tail = min(tail, most - head)
  typed = List.filled(count_lines(shown.bytes[head..shown.size - tail]), Ending.lf)
  @splice(head, typed, tail)
}

// Keeps the endings of the first `head` and the last `tail` bytes.
fn FieldText.splice(self, head: Int, middle: [Ending], tail: Int) -> List<Ending> {
  above = count_lines(@shown.bytes[..head])
  below = count_lines(@shown.bytes[@shown.size - tail..])
  @endings[..above] + middle + @endings[@endings.size - below..]
}

fn count_lines(bytes: [u8]) -> Int { bytes.count(byte => byte == '\n') }
