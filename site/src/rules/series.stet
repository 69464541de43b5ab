// Where one mail of a series ends and the next begins. The parser hands over each file, and each
// line that's outside the diff, and this sorts them into mails. A commit counts as a mail.
//
// The numbers here are those of README.md's rules, under "The mails of a series".
import ./mail {
  Mail, is_commit_line, is_from_line, is_header, is_numbered_zero, number_in, read_mail,
}
import ./patch { PatchedFile }
import ./reading { Reading }
import ./strays { OuterLine }
import ./words { is_hash, is_number }

// The mail that's being read. It can't end above the line `earliest_end`. `above` is its text
// before its first file, and `below` is its text since.
type OpenMail {
  earliest_end: Size = 0,
  first_file: Size? = none,
  is_in_interdiff: Bool = false,
  above: List<Text> = [],
  below: List<OuterLine> = [],
}

pub type Series { reading: Reading, finished: List<Mail> = [], open: OpenMail = OpenMail {} }

pub fn Series.new(reading: Reading) -> Series { Series { reading } }

// The position that the mail that's being read will have.
pub fn Series.position(self) -> Size { @finished.size }

// An interdiff's old side is the previous version, so all of its lines are to be added as text.
pub fn Series.is_in_interdiff(self) -> Bool { @open.is_in_interdiff }

// A line `is_left_over` if it's directly below a hunk, and no tool wrote it.
pub fn Series.add_line(edit self, source: [Str], at: Size, is_left_over: Bool) {
  line = source[at].trim_suffix("\r")
  if at >= @open.earliest_end {
    // Rule 1. This line isn't kept, since what follows it needn't be headers.
    if is_from_line(line) { return @begin_git_mail(source, at) }
    if @open.start_of_next(line, is_left_over) is some(start) { @begin_mail_from(start) }
  }

  @open.keep(line, is_left_over)
  if @reading.follows(:interdiff_is_text) and @open.begins_interdiff(line) {
    @open.is_in_interdiff = true
  }
}

// `earlier` is all the files above this one, which is named at the line `at`.
pub fn Series.add_file(edit self, file: PatchedFile, earlier: [PatchedFile], at: Size) {
  if at >= @open.earliest_end
      and @open.first_file is some(first)
      and earlier[first..].any(other => changes_again(file, other)) {
    @end_mail()
  }

  if not @open.has_diff() { @open.first_file = earlier.size }
}

// Hands over all the mails, once the text has ended.
pub fn Series.finish(edit self) -> List<Mail> {
  @end_mail()
  replace(edit @finished, [])
}

fn Series.end_mail(edit self) {
  if @open.has_diff() or @open.above.any(line => not line.is_blank()) {
    @finished.push(read_mail(@open.above, @open.below))
  }

  @open = OpenMail {}
}

fn Series.begin_git_mail(edit self, source: [Str], at: Size) {
  @end_mail()
  if @reading.follows(:git_mail_stays_whole) {
    @open.earliest_end = at + 1 + sure_extent(source[at + 1..])
  }
}

// The lines of `above` from `start` on turn out to be the next mail's headers.
fn Series.begin_mail_from(edit self, start: Size) {
  headers: List<Text> = copy @open.above[start..]
  @open.above.truncate(start)
  @end_mail()
  @open.above = headers
}

fn OpenMail.has_diff(self) -> Bool { @first_file is not none }

fn OpenMail.keep(edit self, line: Str, is_left_over: Bool) {
  if @has_diff() {
    @below.push(OuterLine(line, is_left_over: is_left_over))
  } else {
    @above.push(line)
  }
}

// Rule 2. How many of the lines below git's "From" line are surely that mail's, whatever they
// quote.
fn sure_extent(below: [Str]) -> Size {
  lines = below[..(below.find_where(is_from_line) else below.size)]
  subject = mail.own_subject(lines) else return 0
  searched = if lacks_its_diff(subject, lines) { below } else { lines }
  searched.find_where(begins_signature) else own_diff(subject, lines) else lines.size
}

// If a patch of a series has had no diff yet, the next "From" line may only be quoted.
fn lacks_its_diff(subject: Str, lines: [Str]) -> Bool {
  is_numbered_patch =
    subject.starts_with("[") and number_in(subject) is not none and not is_numbered_zero(subject)
  is_numbered_patch and not lines.any(begins_diff)
}

// A cover letter has no diff of its own, and one above the "---" line is quoted in the message.
fn own_diff(subject: Str, lines: [Str]) -> Size? {
  if is_numbered_zero(subject) { return none }
  diff = try lines.find_where(begins_diff)
  message_end = lines.find_where(line => line.trim_suffix("\r") == "---") else 0
  if diff < message_end { none } else { diff }
}

// Git trims each line of a message, so a signature that's quoted there has lost its space.
fn begins_signature(line: Str) -> Bool { line.trim_suffix("\r") == "-- " }

fn begins_diff(line: Str) -> Bool {
  line.starts_with("diff --git ") or line.starts_with("@@ -") or line.starts_with("Binary files ")
}

// If this line is the next mail's, how many lines of `above` stay with this one.
fn OpenMail.start_of_next(self, line: Str, is_left_over: Bool) -> Size? {
  if @is_in_interdiff {
    // Rule 5. Each of an interdiff's lines has a sign or a space, so none looks like a header.
    if is_header(line) { @above.size } else { none }
  } else if @has_diff() {
    // Rule 3.
    is_wrapped = is_left_over and @is_only_a_number(line)
    if heads_mail_or_commit(line) and not is_wrapped { @above.size } else { none }
  } else {
    // Rule 4.
    is_next_commit = is_commit_line(line) and not @above.any(other => promises_diff(other))
    if is_next_commit { @above.size } else { @start_of_numbered(line) }
  }
}

// `git log --oneline` has only a hash.
pub fn heads_mail_or_commit(line: Str) -> Bool { is_header(line) or is_hash(line.cut(' ').0) }

// A long number looks like a hash, but is hardly one unless this commit began with one too.
fn OpenMail.is_only_a_number(self, line: Str) -> Bool {
  is_number(line.cut(' ').0) and not @above.any(other => is_hash(other.cut(' ').0))
}

// A mail with such a subject may quote a log on the way to its diff.
fn promises_diff(line: Str) -> Bool {
  line.strip_prefix("Subject: ") is some(subject) and not is_numbered_zero(subject)
}

// Nothing stands between the mails that are copied from a mail program. So if this line is the
// subject of one in a series, this finds where its headers begin, below a cover letter or other
// text.
fn OpenMail.start_of_numbered(self, line: Str) -> Size? {
  _ = try number_in(try line.strip_prefix("Subject: "))
  gap = try @above.find_last_where(other => other.is_blank())
  gap + (@above[gap..].find_where(other => is_header(other)) else @above.size - gap)
}

// Rule 5. Whether the rest of this mail compares its series with another version.
fn OpenMail.begins_interdiff(self, line: Str) -> Bool {
  text = line.trim_end()
  (text == "Interdiff:" or (text.starts_with("Interdiff against ") and text.ends_with(":")))
    and read_mail(@above, []).is_cover_letter()
}

// Rule 6. A file that's changed a second time is numbered afresh, so that begins another patch.
fn changes_again(file: PatchedFile, earlier: PatchedFile) -> Bool {
  // One patch may replace a file by a link, copy a file that it edits, or swap two names.
  if earlier.fate == :deleted { return false }
  if earlier.new_path == file.new_path { return true }
  earlier.new_path == file.old_path and match file.fate {
    :copied => false
    :renamed => earlier.fate is :edited | :created
    else => true
  }
}

// Each dropped file is one patch. Plain diffs would run together, so they get the line of rule 1.
pub fn join_series(patches: [Text]) -> Text {
  var series = ""
  for text in patches {
    if not series.is_empty() and not is_from_line(text.cut('\n').0) {
      series.add("From {"0".repeat(40)} Mon Sep 17 00:00:00 2001\n")
    }

    series.add("{text.trim_suffix("\n")}\n")
  }

  series
}
