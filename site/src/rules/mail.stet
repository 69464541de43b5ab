// The message around a patch: who sent it, and what they said.
import codec
import ./strays { OuterLine }
import ./words { is_hash, is_number }

// `rest` is whatever else stood outside the diff, such as notes, a list of files and a signature.
// If it has stray changes, `unfolded` is every line outside the diff, even those of the headers.
pub data Mail {
  subject: Text = "",
  author: Text = "",
  message: Text = "",
  rest: Text = "",
  unfolded: List<OuterLine> = [],
}

pub fn Mail.has_strays(self) -> Bool { not @unfolded.is_empty() }

// Reads the lines that came before a patch's first file, and those between and after its files.
pub fn read_mail(above: [Text], below: [OuterLine]) -> Mail {
  // One stray line is enough, and then no line is left out of sight.
  claim result.has_strays()
    == (above.any(line => OuterLine(line).is_stray) or below.any(line => line.is_stray))
  claim if result.has_strays() {
    result.unfolded == above.map(line => OuterLine(line)) + below
  }

  lines = above.map(line => OuterLine(line)) + below
  text = above.join("\n")
  (headers, body) = split_headers(text.trim_start())
  ended = "\n{body}\n"
  (message, notes) = ended.cut_text("\n---\n")
  rest = "{notes else ""}{below.map(line => line.text).join("\n")}"
  Mail {
    subject: header(headers, "Subject") else "",
    author: header(headers, "From") else header(headers, "Author") else "",
    message: trim_lines(message),
    rest: trim_lines(rest),
    unfolded: if lines.any(line => line.is_stray) { lines } else { [] },
  }
}

// The line that `git format-patch` begins a mail with. It always has this date.
pub fn is_from_line(line: Str) -> Bool {
  line.split_n(' ', 3) is ["From", hash, date] and is_hash(hash) and date.starts_with("Mon Sep 17 ")
}

// `git log` may put the names of branches after the hash.
pub fn is_commit_line(line: Str) -> Bool {
  match line.split_n(' ', 3) {
    ["commit", hash] => is_hash(hash)
    ["commit", hash, names] => is_hash(hash) and names.starts_with("(") and not names.has('"')
    else => false
  }
}

pub fn is_header(line: Str) -> Bool {
  is_from_line(line)
    or is_commit_line(line)
    or line.starts_with("From: ")
    or line.starts_with("Subject: ")
}

pub fn Mail.is_cover_letter(self) -> Bool { is_numbered_zero(@subject) }

pub fn is_numbered_zero(subject: Str) -> Bool {
  number_in(subject) is some(number) and number.cut('/').0.to_int() == 0
}

// The author's name without the address, unless there's only an address.
pub fn Mail.author_name(self) -> Str {
  name = @author.cut('<').0.trim().trim_prefix(`"`).trim_suffix(`"`)
  if name.is_empty() { @author } else { name }
}

// The subject without its tag, such as "[PATCH v2]".
pub fn Mail.title(self) -> Str {
  if @subject.starts_with("[") and @subject.cut(']') is (_, some(title)) {
    title.trim()
  } else {
    @subject
  }
}

pub fn Mail.number_in_series(self) -> Str? { number_in(@subject) }

// This is "2/5" if the subject's tag is "[PATCH v3 2/5]". A mailing list may put its own tag first.
pub fn number_in(subject: Str) -> Str? {
  var rest = subject
  while rest.cut(']') is (tag, some(after)) {
    for word in (tag.cut('[').1 else tag).words() {
      if word.cut('/') is (number, some(_)) and number.to_int() is not none { return word }
    }

    rest = after.trim_start()
    if not rest.starts_with("[") { break }
  }

  none
}

// This is "v3" if the subject's tag is "[PATCH v3 2/5]". Only other tags and words such as "Re:"
// may come before it, since a title can have brackets of its own.
pub fn Mail.version(self) -> Text? {
  var rest = @subject[..]
  while rest.cut(']') is (head, some(after)) and head.cut('[') is (before, some(tag)) {
    if not before.words().all(word => word.ends_with(":")) { break }
    for word in tag.lower_ascii().replace(",", " ").words() {
      number = word.trim_prefix("patch").strip_prefix("v") else continue
      if is_number(number) { return "v{number}" }
    }

    rest = after
  }

  none
}

// The subject in the headers that these lines begin with.
pub fn own_subject(lines: [Str]) -> Text? {
  end = lines.find_where(line => line is "" | "\r") else lines.size
  header(lines[..end].map(line => line.trim_suffix("\r")).join("\n"), "Subject")
}

fn split_headers(text: Str) -> (Str, Str) {
  (first, rest) = text.cut_text("\n\n")
  if first.lines().any(is_header) { (first, rest else "") } else { ("", text) }
}

fn header(headers: Str, name: Str) -> Text? {
  unfolded = headers.replace("\n ", " ").replace("\n\t", " ")
  line = try unfolded.lines().first_where(line => line.starts_with("{name}: "))
  decode_words(line[name.size + 1..].trim())
}

fn trim_lines(text: Str) -> Str { text.trim_start_chars(ascii_set("\n")).trim_end() }

// Outside ASCII, a header has words such as "=?UTF-8?q?Zo=C3=AB?=" (RFC 2047).
fn decode_words(value: Str) -> Text {
  var text = "", was_encoded = false
  for word in value.words() {
    decoded = decode_word(word)
    if not text.is_empty() and not (was_encoded and decoded is not none) { text.add(" ") }
    was_encoded = decoded is not none
    text.add(decoded else word)
  }

  text
}

fn decode_word(word: Str) -> Text? {
  ["=", "UTF-8" | "utf-8", encoding, encoded, "="] = word.split('?').list() else return none
  text: Text = match encoding {
    "q" | "Q" =>
      try encoded.replace("%", "%25").replace("=", "%").replace("_", " ").percent_decode()
    "b" | "B" => try (try codec.from_base64(encoded)).utf8()
    else => return none
  }

  if text.has_controls() { none } else { text }
}

expect decode_words("=?UTF-8?q?Zo=C3=AB_?= =?utf-8?B?w5Z6?= <z@example.org>")
  == "Zoë Öz <z@example.org>"

expect decode_words("=?UTF-8?q?=ZZ?=") == "=?UTF-8?q?=ZZ?="
