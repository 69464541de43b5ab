// Coloring a line's syntax, and marking the words in which it differs from its counterpart.
import diff
import extra/viewers { Mark, Span }
import extra/viewers/code
import extra/viewers/diffs
import ./hunk { Hunk, Line }
import ./moves { unindented }

// The viewers' own reading of a hunk, which knows whether each line begins in a string or a
// comment. It's used only for that. The text and the numbers that are shown are always the Hunk's.
pub type Syntax { lines: List<diffs.DiffLine> }

pub fn read_syntax(hunk: Hunk, path: Str) -> Syntax {
  old_count = hunk.lines.count(line => line.is_on(:old))
  new_count = hunk.lines.count(line => line.is_on(:new))
  var text = "--- a/{path}\n+++ b/{path}\n@@ -1,{old_count} +1,{new_count} @@\n"
  for line in hunk.lines { text.add("{line.change.sign}{line.text}\n") }

  Syntax {
    lines: diffs.read_patch(text)
      .flat_map(file => file.lines.filter(line => line.change != :heading)),
  }
}

pub fn Syntax.color(self, index: Size, line: Line, counterpart: Line?) -> List<Span> {
  marks = counterpart.map(other => changed_words(line.text, other.text)) else []
  code.spans(line.text, @lines.get(index)?.lexer, marks)
}

// Nothing is marked if the two lines have little in common, since nearly all of it would be.
fn changed_words(text: Str, other: Str) -> List<Mark> {
  if max(text.size, other.size) > code.max_colored_bytes { return [] }
  words = unindented(text)
  var marks = List<Mark>(), at = text.size - words.size, shared = 0
  for segment in diff.words(words, unindented(other)) {
    if segment.kind == :added { continue }
    if segment.kind == :same {
      shared += segment.text.size
    } else {
      marks.push(Mark { start: at, end: at + segment.text.size })
    }

    at += segment.text.size
  }

  if 2 * shared < min(words.size, unindented(other).size) { [] } else { marks }
}

expect changed_words("  wait(48)", "wait(72)") == [Mark { start: 7, end: 9 }]
expect changed_words("import time", "return None").is_empty()
