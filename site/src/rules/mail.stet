// The message around a patch: who sent it, and what they said.
import codec

// `rest` is whatever else stood outside the diff, such as notes, a list of files and a signature.
pub data Mail { subject: Text = "", author: Text = "", message: Text = "", rest: Text = "" }

// Reads the lines that came before a patch's first file, and those between and after its files.
pub fn read_mail(above: [Text], below: [Text]) -> Mail {
  text = above.join("\n")
  (headers, body) = split_headers(text.trim_start())
  ended = "\n{body}\n"
  (message, notes) = ended.cut_text("\n---\n")
  rest = "{notes else ""}{below.join("\n")}"
  Mail {
    subject: header(headers, "Subject") else "",
    author: header(headers, "From") else header(headers, "Author") else "",
    message: trim_lines(message),
    rest: trim_lines(rest),
  }
}

// This is how a commit begins in `git format-patch` and in `git log`.
pub fn begins_commit(line: Str) -> Bool {
  line.split_n(' ', 3) is ["From" | "commit", hash, ..]
    and hash.size >= 40
    and codec.from_hex(hash) is not none
}

pub fn is_header(line: Str) -> Bool {
  begins_commit(line) or line.starts_with("From: ") or line.starts_with("Subject: ")
}

// The author's name without the address, unless there's only an address.
pub fn Mail.author_name(self) -> Str {
  name = @author.cut('<').0.trim().trim_prefix(`"`).trim_suffix(`"`)
  if name.is_empty() { @author } else { name }
}

// The subject without its tag, such as "[PATCH v2]".
pub fn Mail.title(self) -> Str {
  if @subject.starts_with("[") and @subject.cut(']') is (_, some(title)) {
    title.trim()
  } else {
    @subject
  }
}

pub fn Mail.place_in_series(self) -> Str? { place_in(@subject) }

// This is "2/5" if the subject's tag is "[PATCH v3 2/5]". A mailing list may put its own tag first.
fn place_in(subject: Str) -> Str? {
  var rest = subject
  while rest.cut(']') is (tag, some(after)) {
    for word in (tag.cut('[').1 else tag).words() {
      if word.cut('/') is (number, some(_)) and number.to_int() is not none { return word }
    }

    rest = after.trim_start()
    if not rest.starts_with("[") { break }
  }

  none
}

// Nothing parts the mails that are copied from a mail program. So if the last line is the subject
// of one in a series, this finds where its headers begin, below a cover letter or other text.
pub fn start_of_another(lines: [Text]) -> Size? {
  _ = try place_in(try (try lines.last()).strip_prefix("Subject: "))
  gap = try lines.find_last_where(line => line.is_blank())
  gap + try lines[gap..].find_where(line => is_header(line))
}

fn split_headers(text: Str) -> (Str, Str) {
  (first, rest) = text.cut_text("\n\n")
  if first.lines().any(is_header) { (first, rest else "") } else { ("", text) }
}

fn header(headers: Str, name: Str) -> Text? {
  unfolded = headers.replace("\n ", " ").replace("\n\t", " ")
  line = try unfolded.lines().first_where(line => line.starts_with("{name}: "))
  decode_words(line[name.size + 1..].trim())
}

fn trim_lines(text: Str) -> Str { text.trim_start_chars(ascii_set("\n")).trim_end() }

// Outside ASCII, a header has words such as "=?UTF-8?q?Zo=C3=AB?=" (RFC 2047).
fn decode_words(value: Str) -> Text {
  var text = "", was_encoded = false
  for word in value.words() {
    decoded = decode_word(word)
    if not text.is_empty() and not (was_encoded and decoded is not none) { text.add(" ") }
    was_encoded = decoded is not none
    text.add(decoded else word)
  }

  text
}

fn decode_word(word: Str) -> Text? {
  ["=", "UTF-8" | "utf-8", encoding, encoded, "="] = word.split('?').list() else return none
  text: Text = match encoding {
    "q" | "Q" =>
      try encoded.replace("%", "%25").replace("=", "%").replace("_", " ").percent_decode()
    "b" | "B" => try (try codec.from_base64(encoded)).utf8()
    else => return none
  }

  if text.has_controls() { none } else { text }
}

expect decode_words("=?UTF-8?q?Zo=C3=AB_?= =?utf-8?B?w5Z6?= <z@example.org>")
  == "Zoë Öz <z@example.org>"

expect decode_words("=?UTF-8?q?=ZZ?=") == "=?UTF-8?q?=ZZ?="
