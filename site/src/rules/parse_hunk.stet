// Reading one hunk. It has to have just the lines that its header promises, since a line that was
// lost or wrapped on the way would put every number after it out by one.
import ./hunk { Hunk, Line, Side }
import ./paths
import ./reading { Reading }
import ./series { heads_mail_or_commit }

pub table Problem   | advice: Str {
  no_changes        | "There's no patch here. Look for lines that begin with “diff”, “---” and “@@”, as git diff writes them."
  encoded           | "This is the encoded source of an email. Open it in your mail program, and copy the patch from there."
  no_file           | "This hunk doesn't say which file it changes. Copy the “---” and “+++” lines above it too."
  no_hunk           | "A file is named, but its changes don't follow. The patch may have been cut short."
  bad_header        | "This hunk's header can't be read. It should look like “@@ -12,7 +12,9 @@”."
  merge             | "This is the combined diff of a merge, which has more than one old side. Compare with one parent instead."
  no_changed_line   | "This hunk has no added or removed line, so it may be a word diff. A plain diff is needed, made without --word-diff."
  line_without_sign | "This line is inside a hunk, but doesn't begin with +, - or a space. A mail program may have wrapped it, or lost some lines above it."
  too_few_lines     | "This hunk has fewer lines than its header says, so the end of the patch may be missing."
  too_many_lines    | "This line is beyond what its hunk's header counts, so its number can't be trusted. If it isn't part of the patch, delete it."
}

// `at` is the position of the line at fault, from 0.
pub data Unreadable { problem: Problem, at: Size? }

// One side of a header. "-12,7" is the seven lines from line 12.
data Extent { start: u32, count: u32 }

data Header { before: Extent, after: Extent, heading: Text }

spec fn has_extent(hunk: Hunk, side: Side, extent: Extent) -> Bool {
  hunk.start(side) == extent.start and hunk.lines.count(line => line.is_on(side)) == extent.count
}

// Reads the hunk whose header is at `at`, and moves `at` past it.
pub fn parse_hunk(source: [Str], edit at: Size, file: Size, reading: Reading) -> Hunk {
  require at < source.size
  claim if succeeds and reading == :fresh { result.has_change() }
  claim if succeeds {
    parse_header(source[old at]) is some(promised)
      and has_extent(result, :old, promised.before)
      and has_extent(result, :new, promised.after)
      and result.file == file
  }

  header_at = at
  header = parse_header(source[at]) else fail Unreadable { problem: :bad_header, at }
  lines = parse_lines(source, edit at, header)
  if reading.follows(:hunk_has_change) and not lines.any(line => line.is_changed()) {
    fail Unreadable { problem: :no_changed_line, at: header_at }
  }

  if overruns(source, at) is some(extra) { fail Unreadable { problem: :too_many_lines, at: extra } }
  Hunk(file, header.before.start, header.after.start, lines, heading: header.heading)
}

fn parse_header(text: Str) -> Header? {
  (extents, some(heading)) = (try text.strip_prefix("@@ -")).cut_text(" @@") else return none
  (before, some(after)) = extents.cut_text(" +") else return none
  header = Header {
    before: try parse_extent(before),
    after: try parse_extent(after),
    heading: heading.trim(),
  }

  if header.before.count == 0 and header.after.count == 0 { none } else { header }
}

fn parse_extent(text: Str) -> Extent? {
  (start, count) = text.cut(',')
  extent = Extent {
    start: try u32.of(try start.parse_digits(10)),
    count: try u32.of(try (count else "1").parse_digits(10)),
  }

  if extent.start == 0 and extent.count > 0 { none } else { extent }
}

fn parse_lines(source: [Str], edit at: Size, header: Header) -> List<Line> {
  claim if succeeds {
    result.count(line => line.is_on(:old)) == header.before.count
  }

  claim if succeeds { result.count(line => line.is_on(:new)) == header.after.count }

  // If the header ends in a CR, the mail added one to each line. Otherwise a CR is the file's own.
  header_at = at
  ending = if source[at].ends_with("\r") { "\r" } else { "" }
  var lines = List<Line>(), old_left = Int(header.before.count), new_left = Int(header.after.count)
  at += 1
  while old_left > 0 or new_left > 0 {
    invariant lines.count(line => line.is_on(:old)) + old_left == header.before.count
    invariant lines.count(line => line.is_on(:new)) + new_left == header.after.count

    text = source.get(at) else fail Unreadable { problem: :too_few_lines, at: header_at }
    var line = parse_line(text.trim_suffix(ending))
      else fail Unreadable { problem: :line_without_sign, at }
    if line.is_on(:old) { old_left -= 1 }
    if line.is_on(:new) { new_left -= 1 }
    if old_left < 0 or new_left < 0 { fail Unreadable { problem: :too_many_lines, at } }

    at += 1
    line.lacks_newline = source.get(at) is some(next) and next.starts_with(`\ `)
    if line.lacks_newline { at += 1 }
    lines.push(line)
  }

  lines
}

// Mail programs trim the space from an empty line, and some make a leading space unbreakable.
fn parse_line(text: Str) -> Line? {
  if text.strip_prefix("+") is some(rest) { return Line { change: :added, text: rest } }
  if text.strip_prefix("-") is some(rest) { return Line { change: :removed, text: rest } }
  if text.is_empty() { return Line { change: :unchanged, text } }
  Line { change: :unchanged, text: text.strip_prefix(" ") else try text.strip_prefix("\u{a0}") }
}

// Whether the two lines that name a file begin here.
pub fn has_markers(source: [Str], at: Size) -> Bool {
  at + 1 < source.size and source[at].starts_with("--- ") and source[at + 1].starts_with("+++ ")
}

// Finds a line after a hunk's end that looks like more of it. If that were taken for the mail's
// own text, a patch could be approved with a change that nobody was asked to read.
fn overruns(source: [Str], end: Size) -> Size? {
  for at in end..source.size {
    text = source[at].trim_end()
    if has_markers(source, at) or text is "--" | "---" { return none }
    line = try parse_line(text)
    if line.is_changed() or (at == end and not text.is_empty()) { return at }
  }

  none
}

// Whether a hunk that can't be read marks its changes within lines, and begins none with a sign.
pub fn is_word_diff(source: [Str], header_at: Size) -> Bool {
  var has_marks = false
  for at in header_at + 1..source.size {
    line = source[at].trim_end()
    if line.starts_with("@@") or has_markers(source, at) or line is "--" | "---" { break }
    if line.starts_with("+") or line.starts_with("-") { return false }
    if (line.contains("[-") and line.contains("-]"))
        or (line.contains("\{+") and line.contains("+}")) {
      has_marks = true
    }
  }

  has_marks
}

// Whether a hunk that was read up to `end` only met its count by taking lines from what follows it.
// A signature's dashes look like a removed line, and a file's two names like an edited one.
pub fn took_from_below(source: [Str], header_at: Size, end: Size) -> Bool {
  next = source.get(end) else return false
  if source[end - 1].trim_end() == "--" { return not can_follow_hunk(next.trim_end()) }
  if not has_markers(source, end - 2) { return false }
  following = parse_header(next) else return false
  header = parse_header(source[header_at]) else panic("the hunk has been read")
  paths.has_timestamp(source[end - 1]) or not following.follows(header)
}

const sequels: List<Text> = ["@@", "--", "diff ", "Index: ", "Only in ", "Binary files "]

fn can_follow_hunk(line: Str) -> Bool {
  line.is_empty() or heads_mail_or_commit(line) or sequels.any(start => line.starts_with(start))
}

// Two hunks of one file have as many lines between them on the old side as on the new. Tools differ
// by one on where an empty side starts.
fn Header.follows(self, above: Header) -> Bool {
  old_gap = Int(@before.start) - above.before.start - above.before.count
  new_gap = Int(@after.start) - above.after.start - above.after.count
  slack = [@before, @after, above.before, above.after].count(extent => extent.count == 0)
  old_gap >= -slack and (old_gap - new_gap).abs() <= slack
}
