// The message around a patch: who sent it, and what they said.
import codec
import ./strays { OuterLine, is_number }

// `rest` is whatever else stood outside the diff, such as notes, a list of files and a signature.
// If it has stray changes, `unfolded` is every line outside the diff, even those of the headers.
pub data Mail {
  subject: Text = "",
  author: Text = "",
  message: Text = "",
  rest: Text = "",
  unfolded: List<OuterLine> = [],
}

pub fn Mail.has_strays(self) -> Bool { not @unfolded.is_empty() }

// Reads the lines that came before a patch's first file, and those between and after its files.
pub fn read_mail(above: [Text], below: [OuterLine]) -> Mail {
  // One stray line is enough, and then no line is left out of sight.
  claim result.has_strays()
    == (above.any(line => OuterLine(line).is_stray) or below.any(line => line.is_stray))
  claim if result.has_strays() {
    result.unfolded == above.map(line => OuterLine(line)) + below
  }

  lines = above.map(line => OuterLine(line)) + below
  text = above.join("\n")
  (headers, body) = split_headers(text.trim_start())
  ended = "\n{body}\n"
  (message, notes) = ended.cut_text("\n---\n")
  rest = "{notes else ""}{below.map(line => line.text).join("\n")}"
  Mail {
    subject: header(headers, "Subject") else "",
    author: header(headers, "From") else header(headers, "Author") else "",
    message: trim_lines(message),
    rest: trim_lines(rest),
    unfolded: if lines.any(line => line.is_stray) { lines } else { [] },
  }
}

fn is_hash(word: Str) -> Bool {
  word.size >= 7 and word.bytes.all(byte => byte is '0'..='9' | 'a'..='f')
}

// `git format-patch` always writes this date.
pub fn begins_formatted(line: Str) -> Bool {
  line.split_n(' ', 3) is ["From", hash, date] and is_hash(hash) and date.starts_with("Mon Sep 17 ")
}

// How many of the lines below git's "From" line are surely that mail's, whatever they quote.
pub fn sure_extent(below: [Str]) -> Size {
  next_mail = below.find_where(begins_formatted) else below.size
  lines = below[..next_mail].map(line => line.trim_suffix("\r"))
  headers = lines[..(lines.find("") else lines.size)].join("\n")
  subject = header(headers, "Subject") else return 0
  if lines.find_where(begins_signature) is some(signature) { return signature }
  if is_numbered_zero(subject) { return next_mail }

  // With no signature, another mail may follow the diff, unless the message goes on below that.
  if lines.find_where(begins_diff) is some(diff) {
    return if (lines.find("---") else 0) > diff { next_mail } else { diff }
  }

  // A patch of a series has had neither its diff nor its signature, so that "From" line is quoted.
  if not subject.starts_with("[") or place_in(subject) is none { return next_mail }
  below.find_where(begins_signature) else next_mail
}

// Git trims each line of a message, so a signature that's quoted there has lost its space.
fn begins_signature(line: Str) -> Bool { line.trim_suffix("\r") == "-- " }

fn begins_diff(line: Str) -> Bool {
  line.starts_with("diff --git ") or line.starts_with("@@ -") or line.starts_with("Binary files ")
}

// Each of these is one patch. Plain diffs would run together, so they're parted as git would do it.
pub fn join_series(patches: [Text]) -> Text {
  var series = ""
  for text in patches {
    if not series.is_empty() and not begins_formatted(text.cut('\n').0) {
      series.add("From {"0".repeat(40)} Mon Sep 17 00:00:00 2001\n")
    }

    series.add("{text.trim_suffix("\n")}\n")
  }

  series
}

// `git log` may put the names of branches after the hash.
fn begins_logged(line: Str) -> Bool {
  match line.split_n(' ', 3) {
    ["commit", hash] => is_hash(hash)
    ["commit", hash, names] => is_hash(hash) and names.starts_with("(") and not names.has('"')
    else => false
  }
}

pub fn is_header(line: Str) -> Bool {
  begins_formatted(line)
    or begins_logged(line)
    or line.starts_with("From: ")
    or line.starts_with("Subject: ")
}

// Whether a line below a diff begins the next mail or commit. `git log --oneline` has only a hash.
pub fn begins_next(line: Str) -> Bool { is_header(line) or is_hash(line.cut(' ').0) }

// A long number looks like a hash, but is hardly one unless the commit `above` began with one too.
pub fn begins_with_number(above: [Text], line: Str) -> Bool {
  is_number(line.cut(' ').0) and not above.any(other => is_hash(other.cut(' ').0))
}

// Whether a line ends a mail or a commit that has had no diff, and only the text `above`. One whose
// subject promises a diff may quote a log on the way there.
pub fn ends_without_diff(above: [Text], line: Str) -> Bool {
  begins_formatted(line) or (begins_logged(line) and not above.any(other => promises_diff(other)))
}

fn promises_diff(line: Str) -> Bool {
  line.strip_prefix("Subject: ") is some(subject) and not is_numbered_zero(subject)
}

pub fn Mail.is_cover_letter(self) -> Bool { is_numbered_zero(@subject) }

// Whether the rest of the mail that has the text `above` compares its series with another version.
pub fn begins_interdiff(above: [Text], line: Str) -> Bool {
  text = line.trim_end()
  (text == "Interdiff:" or (text.starts_with("Interdiff against ") and text.ends_with(":")))
    and read_mail(above, []).is_cover_letter()
}

fn is_numbered_zero(subject: Str) -> Bool {
  place_in(subject) is some(place) and place.cut('/').0.to_int() == 0
}

// The author's name without the address, unless there's only an address.
pub fn Mail.author_name(self) -> Str {
  name = @author.cut('<').0.trim().trim_prefix(`"`).trim_suffix(`"`)
  if name.is_empty() { @author } else { name }
}

// The subject without its tag, such as "[PATCH v2]".
pub fn Mail.title(self) -> Str {
  if @subject.starts_with("[") and @subject.cut(']') is (_, some(title)) {
    title.trim()
  } else {
    @subject
  }
}

pub fn Mail.place_in_series(self) -> Str? { place_in(@subject) }

// This is "2/5" if the subject's tag is "[PATCH v3 2/5]". A mailing list may put its own tag first.
fn place_in(subject: Str) -> Str? {
  var rest = subject
  while rest.cut(']') is (tag, some(after)) {
    for word in (tag.cut('[').1 else tag).words() {
      if word.cut('/') is (number, some(_)) and number.to_int() is not none { return word }
    }

    rest = after.trim_start()
    if not rest.starts_with("[") { break }
  }

  none
}

// This is "v3" if the subject's tag is "[PATCH v3 2/5]". Only other tags and words such as "Re:"
// may come before it, since a title can have brackets of its own.
pub fn Mail.version(self) -> Text? {
  var rest = @subject[..]
  while rest.cut(']') is (head, some(after)) and head.cut('[') is (before, some(tag)) {
    if not before.words().all(word => word.ends_with(":")) { break }
    for word in tag.lower_ascii().replace(",", " ").words() {
      number = word.trim_prefix("patch").strip_prefix("v") else continue
      if is_number(number) { return "v{number}" }
    }

    rest = after
  }

  none
}

// Nothing parts the mails that are copied from a mail program. So if the last line is the subject
// of one in a series, this finds where its headers begin, below a cover letter or other text.
pub fn start_of_another(lines: [Text]) -> Size? {
  _ = try place_in(try (try lines.last()).strip_prefix("Subject: "))
  gap = try lines.find_last_where(line => line.is_blank())
  gap + try lines[gap..].find_where(line => is_header(line))
}

fn split_headers(text: Str) -> (Str, Str) {
  (first, rest) = text.cut_text("\n\n")
  if first.lines().any(is_header) { (first, rest else "") } else { ("", text) }
}

fn header(headers: Str, name: Str) -> Text? {
  unfolded = headers.replace("\n ", " ").replace("\n\t", " ")
  line = try unfolded.lines().first_where(line => line.starts_with("{name}: "))
  decode_words(line[name.size + 1..].trim())
}

fn trim_lines(text: Str) -> Str { text.trim_start_chars(ascii_set("\n")).trim_end() }

// Outside ASCII, a header has words such as "=?UTF-8?q?Zo=C3=AB?=" (RFC 2047).
fn decode_words(value: Str) -> Text {
  var text = "", was_encoded = false
  for word in value.words() {
    decoded = decode_word(word)
    if not text.is_empty() and not (was_encoded and decoded is not none) { text.add(" ") }
    was_encoded = decoded is not none
    text.add(decoded else word)
  }

  text
}

fn decode_word(word: Str) -> Text? {
  ["=", "UTF-8" | "utf-8", encoding, encoded, "="] = word.split('?').list() else return none
  text: Text = match encoding {
    "q" | "Q" =>
      try encoded.replace("%", "%25").replace("=", "%").replace("_", " ").percent_decode()
    "b" | "B" => try (try codec.from_base64(encoded)).utf8()
    else => return none
  }

  if text.has_controls() { none } else { text }
}

expect decode_words("=?UTF-8?q?Zo=C3=AB_?= =?utf-8?B?w5Z6?= <z@example.org>")
  == "Zoë Öz <z@example.org>"

expect decode_words("=?UTF-8?q?=ZZ?=") == "=?UTF-8?q?=ZZ?="
