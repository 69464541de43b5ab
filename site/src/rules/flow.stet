// Taking out the breaks that a message was wrapped with, for a screen that's narrower than a mail.
import ./paths
import ./strays { is_diff_command }
import ./words { is_number }

pub fn flowed(message: Str) -> Text {
  var text = "", follows_plain = false, is_fenced = false
  for index, line in message.split('\n').list() {
    is_fence = line.starts_with("```")
    if is_fence { is_fenced = not is_fenced }
    is_plain = not (is_fence or is_fenced or is_laid_out(line) or is_trailer(line, follows_plain))
    if index > 0 {
      text.add(if is_plain and follows_plain { " " } else { "\n" })
    }

    text.add(line)
    follows_plain = is_plain
  }

  text
}

// These begin an indented line, a quotation, an item, a heading, a table's row or a command.
const openers = " \t\u{a0}>-*+•=#|$"

fn is_laid_out(line: Str) -> Bool {
  is_option = line.starts_with("--") and line.get(2) is some('a'..='z')
  line.is_blank()
    or (openers.contains(line.first_chars(1)) and not is_option)
    or is_numbered(line)
    or is_diff_command(line)
    or paths.from_only_in(line) is not none
}

// As in "12. Mend it", "(b) Mend it" or "[1] A link".
fn is_numbered(line: Str) -> Bool {
  [word, _] = line.words_n(2) else return false
  if word.bytes.last() is not some('.' | ')' | ']') { return false }
  label = word[..word.size - 1].trim_start_chars(ascii_set("(["))
  label.size == 1 or is_number(label)
}

// A sentence may be wrapped just before a word with a colon.
fn is_trailer(line: Str, follows_plain: Bool) -> Bool {
  name = line.cut(' ').0.strip_suffix(":") else return false
  not follows_plain or name.has('-') or name != name.lower_ascii()
}

test "flowing only turns breaks into spaces" (lines: List<Text>) {
  expect flowed(lines.join("\n")).replace("\n", " ") == lines.join(" ").replace("\n", " ")
}

expect flowed("See:\nOnly in a: x\nOnly in b: y") == "See:\nOnly in a: x\nOnly in b: y"
