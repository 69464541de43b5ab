// Reading a unified diff, as `git diff`, `git format-patch` or `diff -u` writes it.
import ./parse_hunk { Unreadable, has_markers, parse_hunk }
import ./patch { Patch, PatchedFile }
import ./paths

// What the last line belonged to.
type Place = prose | git_header | hunks

type Reader { patch: Patch = Patch {}, place: Place = :prose, at: Size = 0 }

pub fn parse(text: Str) -> Patch fails Unreadable {
  var source = text.trim_prefix("\u{feff}").split('\n').list()
  if text.ends_with("\n") { _ = source.pop() }

  var reader = Reader {}
  while reader.at < source.size { reader.step(source) }
  if reader.patch.files.is_empty() { fail Unreadable { problem: :no_changes, at: none } }
  take reader.patch
}

fn Reader.step(edit self, source: [Str]) {
  line = source[@at].trim_suffix("\r")
  if line.starts_with("@@@ -") { fail Unreadable { problem: :merge, at: @at } }
  if line.starts_with("@@ -") or (line.starts_with("@@") and @place == :hunks) {
    return @read_hunk(source)
  }

  if has_markers(source, @at) {
    has_hunk = source.get(@at + 2) is some(next) and next.starts_with("@@")
    if not has_hunk { fail Unreadable { problem: :no_hunk, at: @at } }
    @read_markers(paths.from_markers(line[4..], source[@at + 1][4..]))
    @at += 2
  } else {
    @read_line(line)
    @at += 1
  }
}

fn Reader.read_hunk(edit self, source: [Str]) {
  if @place != :hunks { fail Unreadable { problem: :no_file, at: @at } }
  @patch.hunks.push(parse_hunk(source, edit @at, @patch.files.size - 1))
}

// The names in a git header are the better ones, since their prefixes are certain.
fn Reader.read_markers(edit self, take file: PatchedFile) {
  if @place != :git_header {
    @add_file(file)
  } else if edit @patch.files.last() is some(last) and last.fate == :edited {
    (last.old_path, last.new_path, last.fate) = (file.old_path, file.new_path, file.fate)
  }

  @place = :hunks
}

fn Reader.read_line(edit self, line: Str) {
  if line.strip_prefix("diff --git ") is some(names) {
    @add_file(paths.from_git_line(names) else PatchedFile { old_path: names, new_path: names })
    @place = :git_header
  } else if @place == :git_header
      and not line.is_blank()
      and edit @patch.files.last() is some(file) {
    read_git_header(edit file, line)
  } else if binary_file(line) is some(file) {
    @add_file(file)
    @place = :prose
  } else if @place != :hunks or not line.is_blank() {
    @place = :prose
  }
}

fn Reader.add_file(edit self, take file: PatchedFile) { @patch.files.push(file) }

fn read_git_header(edit file: PatchedFile, line: Str) {
  match line.words_n(3) {
    ["new", "file", mode] => {
      file.fate = :created
      if mode != "mode 100644" { file.new_mode = mode.trim_prefix("mode ") }
    }
    ["deleted", "file", _] => file.fate = :deleted
    ["new", "mode", mode] => file.new_mode = mode
    ["rename", "from", name] => (file.old_path, file.fate) = (paths.unquote(name), :renamed)
    ["copy", "from", name] => (file.old_path, file.fate) = (paths.unquote(name), :copied)
    ["rename" | "copy", "to", name] => file.new_path = paths.unquote(name)
    ["Binary", "files", _] | ["GIT", "binary", _] => file.is_binary = true
    else => {}
  }
}

// This one line is all that `diff -r` says about a binary file.
fn binary_file(line: Str) -> PatchedFile? {
  names = try (try line.strip_prefix("Binary files ")).strip_suffix(" differ")
  (before, some(after)) = names.cut_text(" and ") else return none
  PatchedFile { ..paths.from_markers(before, after), is_binary: true }
}
