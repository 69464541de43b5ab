// Stray changes: lines outside the diff that may be part of a change all the same.
import ./paths
import ./words { is_number }

// A line of a mail's text outside the diff.
pub data OuterLine { text: Text, is_stray: Bool }

// A line `is_left_over` if it's directly below a hunk, and nothing explains it.
pub fn OuterLine.new(text: Str, is_left_over: Bool = false) -> OuterLine {
  OuterLine { text, is_stray: is_left_over or heads_changes(text) }
}

// Whether it's a hunk's header or a context diff's range, however it's quoted or indented.
fn heads_changes(line: Str) -> Bool {
  text = line.trim_start_chars(ascii_set(" \t>"))
  if text.starts_with("@@ -") { return text.get(4) is some('0'..='9') }
  match text.trim_end().split_n(' ', 3) {
    ["***", range, "****"] | ["---", range, "----"] =>
      range.split_n(',', 2).all(number => is_number(number))
    else => false
  }
}

// Whether a tool wrote this line between two files or below the last. Code can begin with "diff "
// or "Index: " too, so those words aren't enough.
pub fn is_from_tool(line: Str, next: Str = "") -> Bool {
  line.trim_end() == "--"
    or paths.from_only_in(line) is not none
    or is_diff_command(line)
    or (line.starts_with("Index: ") and next.first_bytes(4) is "====" | "--- " | "diff")
}

pub fn is_diff_command(line: Str) -> Bool {
  line.starts_with("diff -") and line.get(6) is some('-' | 'a'..='z' | 'A'..='Z')
}
