// Writing a review out, to send to the patch's author.
import json { Json }
import extra/viewers { escape_invisible }
import ./citation { describe }
import ./gaps
import ./hunk { Line }
import ./margins { other_ends }
import ./moves { Move }
import ./notes { Comment, Kind, Quoted, Verdict }
import ./patch { Patch }
import ./progress
import ./remarks { open_comments, quote }
import ./review { Review, are_strays_read, is_all_read, unread_strays }

pub table Format | label: Str | file_name: Str {
  email          | "Email"    | "review.txt"
  markdown       | "Markdown" | "review.md"
}

pub Format is Json

pub data Options { format: Format = :email, opening: Text = "", reviewer: Text = "" }

pub fn subject(patch: Patch) -> Text {
  original =
    patch.mails.first_where(mail => not mail.subject.is_empty())?.subject else patch.title()
  "Re: {original.trim_prefix("Re: ")}"
}

pub fn write(review: Review, moves: [Move], options: Options) -> Text {
  // Her name goes on a reply just when she has chosen to approve.
  claim result
    == if review.notes.choice == Verdict.approve and not options.reviewer.is_blank() {
      "{unsigned(review, moves, options.opening, options.format)}\nReviewed-by: {options.reviewer.trim()}\n"
    } else {
      unsigned(review, moves, options.opening, options.format)
    }

  var text = unsigned(review, moves, options.opening, options.format)
  if review.verdict() == :approve and not options.reviewer.is_blank() {
    text.add("\nReviewed-by: {options.reviewer.trim()}\n")
  }

  text
}

// This isn't given the reviewer's name, so it can't sign for her.
fn unsigned(review: Review, moves: [Move], opening: Str, format: Format) -> Text {
  // Only her own words come before the verdict, and what she has read comes directly after it.
  spec greeting = if opening.is_blank() { "" } else { "{opening.trim()}\n\n" }
  claim result.starts_with("{greeting}{verdict_line(review)}\n{reading_line(review)}\n")

  // Next it owns up to any stray changes that she hasn't ticked.
  claim if not are_strays_read(review.patch.value, review.notes) {
    result.starts_with("{greeting}{verdict_line(review)}\n{reading_line(review)}\n{strays_line}\n")
  }

  // Either form has all the notes on files.
  claim result.contains(
    notes_on_files(review)
      .flat_map(note => "\n{write_note(review.patch.value, note, format)}".bytes)
  )

  // Each open comment is written out once, and nothing comes after them.
  claim result.ends_with(
    open_comments(review)
      .flat_map(comment => "\n{write_comment(review.patch.value, moves, comment, format)}\n".bytes)
  )

  var text = ""
  if not opening.is_blank() { text.add("{opening.trim()}\n\n") }
  text.add("{verdict_line(review)}\n{coverage_lines(review, format)}\n")
  for comment in open_comments(review) {
    text.add("\n{write_comment(review.patch.value, moves, comment, format)}\n")
  }

  text
}

fn verdict_line(review: Review) -> Text {
  claim result.starts_with("Approved") == (review.notes.choice == Verdict.approve)

  comments = open_comments(review)
  var counts = List<Text>()
  for kind in [Kind.blocking, :question, :nitpick] {
    count = comments.count(comment => comment.kind == kind)
    if count > 0 { counts.push(count.with_noun(kind.noun, "{kind.noun}s")) }
  }

  outcome = review.verdict().outcome
  if counts.is_empty() { "{outcome}." } else { "{outcome} ({counts.join(", ")})." }
}

const strays_line = "I haven't read some text outside the diff that may hold changes."

fn coverage_lines(review: Review, format: Format) -> Text {
  var text = reading_line(review)
  if not unread_strays(review.patch.value, review.notes).is_empty() { text.add("\n{strays_line}") }
  for note in notes_on_files(review) {
    text.add("\n{write_note(review.patch.value, note, format)}")
  }

  text
}

type Caveat = binary | lacks_hunks | skipped | miscounted
data FileNote { file: Size, caveat: Caveat }

fn notes_on_files(review: Review) -> List<FileNote> {
  // Each file that she skipped is named, and no other is called skipped.
  claim every file: Size {
    result.has(FileNote { file, caveat: :skipped })
      == (file < review.patch.files.size and review.notes.skipped_files.has(file))
  }

  claim every i in 1..result.size { result[i - 1].file <= result[i].file }

  miscounted = gaps.miscounted_files(review.patch.hunks)
  var notes = List<FileNote>(), warned = Set<Text>()
  for file, patched in review.patch.files {
    if patched.is_binary {
      notes.push(FileNote { file, caveat: :binary })
    } else if patched.lacks_hunks {
      notes.push(FileNote { file, caveat: :lacks_hunks })
    }

    if review.is_skipped(file) { notes.push(FileNote { file, caveat: :skipped }) }

    // Several patches of a series may change one file.
    if miscounted.has(file) and warned.add(patched.new_path) {
      notes.push(FileNote { file, caveat: :miscounted })
    }
  }

  notes
}

fn write_note(patch: Patch, note: FileNote, format: Format) -> Text {
  claim if note.caveat == :skipped {
    name = patch.with_series_label(note.file, verbatim(patch.files[note.file].new_path, format))
    result == "This review doesn't cover {name}, which I skipped."
  }

  path = verbatim(patch.files[note.file].new_path, format)
  match note.caveat {
    :binary => "This review doesn't cover {path}, which is binary."
    :lacks_hunks => "This review doesn't cover {path}, whose changed lines aren't in the patch."
    :skipped =>
      "This review doesn't cover {patch.with_series_label(note.file, path)}, which I skipped."
    :miscounted => gaps.warning(path)
  }
}

fn reading_line(review: Review) -> Text {
  claim if result == "I've read every changed line." {
    is_all_read(review.patch.value, review.notes) and review.notes.skipped_files.is_empty()
  }

  // The figures leave out what she skipped, so then only figures are true.
  lines = progress.of_review(review)
  counts_all = review.notes.skipped_files.is_empty()
  if counts_all and lines.changed() == 0 {
    "There were no changed lines to read."
  } else if counts_all and lines.unread == 0 {
    "I've read every changed line."
  } else {
    "I've read {lines.done().with_commas()} of {lines.changed().with_noun("changed line", "changed lines")}."
  }
}

fn write_comment(patch: Patch, moves: [Move], comment: Comment, format: Format) -> Text {
  require comment.place.fits(patch)

  // An entry cites and quotes its own comment's passage.
  claim if comment.place is :current(passage) {
    citation = verbatim(describe(patch, passage), format)
    result.starts_with("In {citation}:\n{quotation(quote(patch, passage), format)}")
  }

  // An outdated one names its version, and has nothing from this one, not even a moved block.
  claim if comment.place is :outdated(excerpt) {
    version = if excerpt.version is some(name) { " ({name})" } else { "" }
    citation = verbatim(excerpt.citation, format)
    lines = quotation(excerpt.lines, format)
    result == "In an earlier version{version}, {citation}:\n{lines}\n{labeled(comment, format)}"
  }

  (lead_in, cited, quoted) = match comment.place {
    :current(passage) =>
      (Text("In "), describe(patch, passage), quotation(quote(patch, passage), format))
    :outdated(excerpt) => (excerpt.lead_in(), excerpt.citation, quotation(excerpt.lines, format))
  }

  var text = "{lead_in}{verbatim(cited, format)}:\n{quoted}\n{labeled(comment, format)}"
  own = comment.passage() else return text
  for other in other_ends(moves, own) {
    text.add("\n(Moved code. Its other end is {verbatim(describe(patch, other), format)}.)")
  }

  text
}

fn labeled(comment: Comment, format: Format) -> Text {
  if format == :email { return "{comment.kind.label}: {comment.text}" }

  // Markdown sees a fence or a list only at the start of a line.
  gap = if comment.text.has('\n') { "\n\n" } else { " " }
  "**{comment.kind.label}:**{gap}{comment.text}"
}

fn quotation(lines: [Quoted], format: Format) -> Text {
  claim if format == :email { result == email_quote(lines) }
  claim if format == :markdown { result == markdown_quote(lines) }

  if format == :email { email_quote(lines) } else { markdown_quote(lines) }
}

const no_newline = `\ No newline at end of file`

// A break inside a line would let the rest of it pass for the reviewer's words. A CR at its end is
// only the file's line ending.
fn write_line(line: Line) -> Text {
  words = line.text.trim_suffix("\r")
  "{line.change.sign}{escape_invisible(words)}{line.text[words.size..]}"
}

// The old numbers are in one column and the new in the next, as they are on the page.
fn email_quote(lines: [Quoted]) -> Text {
  width = lines
      .map(quoted => "{max(quoted.old_number else 0, quoted.new_number else 0)}".size)
      .max()
    else 0
  var text = ""
  for quoted in lines {
    numbers = "{column(quoted.old_number, width)} {column(quoted.new_number, width)}"
    text.add("> {numbers} {write_line(quoted.line)}\n")
    if quoted.line.lacks_newline { text.add("> {no_newline}\n") }
  }

  text
}

fn column(number: Int?, width: Int) -> Text { (number.map(n => "{n}") else "").pad_start(width) }

fn markdown_quote(lines: [Quoted]) -> Text {
  var code = ""
  for quoted in lines {
    code.add("{write_line(quoted.line)}\n")
    if quoted.line.lacks_newline { code.add("{no_newline}\n") }
  }

  fence = fence_for(code, 3)
  "{fence}diff\n{code}{fence}\n"
}

// Markdown would take the underscores of a path such as __init__.py for emphasis.
fn verbatim(text: Str, format: Format) -> Text {
  claim result.contains(text)
  claim if format == :email { result == text }

  if format == :email { return text }
  fence = fence_for(text, 1)
  if fence.size == 1 { "`{text}`" } else { "{fence} {text} {fence}" }
}

// More backticks than the text has in a row.
fn fence_for(text: Str, least: Int) -> Text {
  var longest = 0, run = 0
  for byte in text.bytes {
    run = if byte == '`' { run + 1 } else { 0 }
    longest = max(longest, run)
  }

  "`".repeat(max(least, longest + 1))
}
