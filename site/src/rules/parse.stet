// Reading a unified diff, as `git diff`, `git format-patch` or `diff -u` writes it.
import extra/viewers { escape_invisible }
import ./hunk { Hunk }
import ./parse_hunk { Unreadable, has_markers, is_word_diff, parse_hunk, took_from_below }
import ./patch { Patch, PatchedFile }
import ./paths
import ./reading { Reading }
import ./series { Series }
import ./strays { is_diff_command, is_from_tool }

// What the last line belonged to. `names` is what followed "diff --git ".
type Stage = prose | git_header(names: Text) | hunks

// What an "Only in" line names. It's kept aside, since a later line may show that it's just prose.
data LoneFile { files_above: Size, file: PatchedFile }

// `left_over` is where the last hunk ended, unless a tool wrote the line there. The mails are in
// `series` until the text has been read.
type Reader {
  reading: Reading,
  series: Series,
  patch: Patch = Patch {},
  lone_files: List<LoneFile> = [],
  stage: Stage = :prose,
  at: Size = 0,
  left_over: Size? = none,
}

pub fn parse(text: Str, reading: Reading = :fresh) -> Patch fails Unreadable {
  // Each hunk of a new review has a line to tick, so none can be approved unread.
  claim if succeeds and reading == :fresh {
    every hunk in result.hunks { hunk.has_change() }
  }

  var source = text.trim_prefix("\u{feff}").split('\n').list()
  if text.ends_with("\n") { _ = source.pop() }

  while is_quoted(source) {
    if source.any(line => line.starts_with(">@@ -")) { return read_bare_quotation(source, reading) }

    source = source.map(line => line.trim_prefix(">").trim_prefix(" "))
  }

  read_source(source, reading)
}

// These marks have no space of their own, so a space after one begins an unchanged line.
fn read_bare_quotation(quoted: [Str], reading: Reading) -> Patch fails Unreadable {
  source = quoted.map(line => line.trim_prefix(">"))
  read_source(source, reading) catch failure {
    if reading.follows(:quotation_marks_agree) { fail failure }
    read_source(source.map(line => line.trim_prefix(" ")), reading)
  }
}

fn read_source(source: [Str], reading: Reading) -> Patch fails Unreadable {
  var reader = Reader { reading, series: Series(reading) }
  while reader.at < source.size { reader.step(source) }
  reader.patch.mails = reader.series.finish()
  reader.drop_cover_letters_files()

  // Lone files can be all that differs, but not beside a diff in a format that can't be read.
  if reader.patch.files.is_empty()
      and (reader.lone_files.is_empty() or source.any(is_diff_command)) {
    fail Unreadable { problem: :no_changes, at: none }
  }

  if has_unexplained_file(reader.patch) { fail Unreadable { problem: :no_hunk, at: none } }
  insert_lone_files(edit reader.patch, reader.lone_files)

  // A direction mark in a path would turn round the numbers that are cited after it.
  for edit file in reader.patch.files {
    (file.old_path, file.new_path) =
      (escape_invisible(file.old_path), escape_invisible(file.new_path))
  }

  take reader.patch
}

// In a cover letter, "Only in" is just text.
fn Reader.drop_cover_letters_files(edit self) {
  others = @lone_files.filter(lone => not @patch.mails[lone.file.mail].is_cover_letter())
  is_alone = @patch.files.is_empty() and others.is_empty()
  if not is_alone or @reading.follows(:cover_letter_is_no_patch) { @lone_files = others }
}

// Git never writes "Only in". The hunks keep their positions, which notes are saved by.
fn insert_lone_files(edit patch: Patch, named: [LoneFile]) {
  from_git = Set.of(patch.files.filter(file => file.has_git_header).map(file => file.mail))
  added = named.filter(lone => not from_git.has(lone.file.mail))
  if added.is_empty() { return }
  for index, lone in added { patch.files.insert(lone.files_above + index, lone.file) }
  for edit hunk in patch.hunks {
    file = hunk.file + added.partition_point(lone => lone.files_above <= hunk.file)
    hunk = Hunk(file, hunk.old_start, hunk.new_start, hunk.lines, heading: hunk.heading)
  }
}

// Git doesn't name a file unless something has happened to it, so the rest must have been lost.
fn has_unexplained_file(patch: Patch) -> Bool {
  with_hunks = Set.of(patch.hunks.map(hunk => hunk.file))
  any index, file in patch.files { needs_hunks(file) and not with_hunks.has(index) }
}

fn needs_hunks(file: PatchedFile) -> Bool {
  file.fate == :edited and not file.is_binary and file.new_mode is none
}

// A forwarded patch has "> " before each line.
fn is_quoted(source: [Str]) -> Bool {
  not source.any(line => line.starts_with("@@ -") or line.starts_with("diff --git "))
    and source.any(
      line => line.starts_with(">") and line.trim_start_chars(ascii_set("> ")).starts_with("@@ -")
    )
}

fn Reader.step(edit self, source: [Str]) {
  line = source[@at].trim_suffix("\r")
  if @series.is_in_interdiff() {
    @series.add_line(source, @at, false)
    @at += 1
    return
  }

  if line.starts_with("@@@ -") { fail Unreadable { problem: :merge, at: @at } }
  if line.starts_with("@@ -") or (line.starts_with("@@") and @stage == :hunks) {
    header_at = @at
    return @read_hunk(source) catch failure {
      if not is_word_diff(source, header_at) { fail failure }
      fail Unreadable { problem: :no_changed_line, at: header_at }
    }
  }

  if has_markers(source, @at) {
    has_hunk = source.get(@at + 2) is some(next) and next.starts_with("@@")
    if not has_hunk { fail Unreadable { problem: :no_hunk, at: @at } }
    @read_markers(line[4..], source[@at + 1][4..])
    @at += 2
  } else {
    @read_line(source, line)
    @at += 1
  }
}

fn Reader.read_hunk(edit self, source: [Str]) {
  if @stage != :hunks { fail Unreadable { problem: :no_file, at: @at } }
  header_at = @at
  @patch.hunks.push(parse_hunk(source, edit @at, @patch.files.size - 1, @reading))
  if source.get(@at) is some(line) and not is_from_tool(line, next: source.get(@at + 1) else "") {
    @left_over = @at
  }

  if not @reading.follows(:hunk_ends_cleanly) { return }

  if took_from_below(source, header_at, @at) {
    fail Unreadable { problem: :too_few_lines, at: header_at }
  }

  // A hunk that gained a line has pushed its last one out, and that may be a blank one.
  if source.get(@at)?.trim_suffix("\r") == " " {
    fail Unreadable { problem: :too_many_lines, at: @at }
  }
}

fn Reader.read_markers(edit self, old_marker: Str, new_marker: Str) {
  file = paths.from_markers(old_marker, new_marker)

  // A header that's complete in itself, such as a bare rename, may be followed by another's diff.
  if @stage is :git_header(names)
      and edit @patch.files.last() is some(last)
      and (needs_hunks(last) or paths.name_same_file(names, old_marker, new_marker)) {
    last.lacks_hunks = false

    // A rename or a copy has already given its names, and without any prefix to guess at.
    if last.fate == :edited or last.new_path == names {
      (last.old_path, last.new_path, last.fate) = (file.old_path, file.new_path, file.fate)
    }
  } else {
    @add_file(file)
  }

  @stage = :hunks
}

fn Reader.read_line(edit self, source: [Str], line: Str) {
  if line.strip_prefix("diff --git ") is some(names) {
    file = paths.from_git_line(names) else PatchedFile { old_path: names, new_path: names }
    @add_file(PatchedFile { ..file, has_git_header: true })
    @stage = :git_header(names)
    return
  }

  if @stage is :git_header(names) and edit @patch.files.last() is some(file) {
    if read_git_header(edit file, line) {
      if file.is_binary
          and file.new_path == names
          and (twins(names, " ", @reading) else paths.from_unlike_names(names)) is some(named) {
        (file.old_path, file.new_path) = (named.old_path, named.new_path)
      }

      // Only now is it known which file this is, and so which patch it belongs to.
      if line.starts_with("rename to ") and @patch.files.pop() is some(renamed) {
        @add_file(renamed)
      }

      return
    }
  }

  if @stage == :hunks and line.is_blank() { return }
  @stage = :prose
  if binary_file(line, @reading) is some(file) {
    @add_file(file)
  } else {
    @read_prose(source, line)
  }
}

fn Reader.read_prose(edit self, source: [Str], line: Str) {
  if names_an_encoding(line) { fail Unreadable { problem: :encoded, at: @at } }
  if paths.from_only_in(line) is some(file) { @add_lone_file(file) }
  @series.add_line(source, @at, @left_over == @at)
}

fn names_an_encoding(line: Str) -> Bool {
  line.lower_ascii().strip_prefix("content-transfer-encoding: ")
    is some("quoted-printable" | "base64")
}

fn Reader.add_lone_file(edit self, named: PatchedFile) {
  file = PatchedFile { ..named, mail: @series.position() }
  @lone_files.push(LoneFile { files_above: @patch.files.size, file })
}

fn Reader.add_file(edit self, take file: PatchedFile) {
  @series.add_file(file, @patch.files, @at)
  @patch.files.push(PatchedFile { ..file, mail: @series.position() })
}

// Returns false if the line isn't one of git's headers.
fn read_git_header(edit file: PatchedFile, line: Str) -> Bool {
  match line.words_n(3) {
    ["new", "file", mode] => {
      file.fate = :created
      if mode != "mode 100644" { file.new_mode = mode.trim_prefix("mode ") }
    }
    ["deleted", "file", _] => file.fate = :deleted
    ["new", "mode", mode] => file.new_mode = mode
    ["rename", "from", name] => (file.old_path, file.fate) = (paths.unquote(name), :renamed)
    ["copy", "from", name] => (file.old_path, file.fate) = (paths.unquote(name), :copied)
    ["rename" | "copy", "to", name] => file.new_path = paths.unquote(name)
    ["Binary", "files", _] | ["GIT", "binary", _] => file.is_binary = true
    ["index", hashes, ..] =>
      file.lacks_hunks = not hashes.split_text("..").all(hash => is_hash_of_nothing(hash))
    ["similarity", "index", share] => file.lacks_hunks = share != "100%"
    ["index" | "similarity" | "dissimilarity", ..] | ["old", "mode", _] => {}
    else => return false
  }

  true
}

// What git writes for no file, and for an empty one under SHA-1 or SHA-256.
fn is_hash_of_nothing(hash: Str) -> Bool {
  hash.first_bytes(7) is "0000000" | "e69de29" | "473a0f4"
}

// This one line is all that `diff -r` says about a binary file.
fn binary_file(line: Str, reading: Reading) -> PatchedFile? {
  names = try (try line.strip_prefix("Binary files ")).strip_suffix(" differ")
  if twins(names, " and ", reading) is some(file) { return PatchedFile { ..file, is_binary: true } }
  (before, some(after)) = names.cut_text(" and ") else return none
  PatchedFile { ..paths.from_markers(before, after), is_binary: true }
}

fn twins(names: Str, joint: Str, reading: Reading) -> PatchedFile? {
  if reading.follows(:binary_paths_are_twins) { paths.from_twins(names, joint) } else { none }
}
