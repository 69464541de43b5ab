// Reading the names of files from a patch's headers.
import ./patch { PatchedFile }

const nowhere = "/dev/null"

// Reads what follows "--- " and "+++ ".
pub fn from_markers(old_marker: Str, new_marker: Str) -> PatchedFile {
  (old_path, new_path) = (unquote(name_in(old_marker)), unquote(name_in(new_marker)))
  if old_path == nowhere {
    path = new_path.trim_prefix("b/")
    PatchedFile { old_path: path, new_path: path, fate: :created }
  } else if new_path == nowhere {
    path = old_path.trim_prefix("a/")
    PatchedFile { old_path: path, new_path: path, fate: :deleted }
  } else {
    without_prefixes(old_path, new_path)
  }
}

// A tab ends the name, but a terminal makes the one before a timestamp into spaces.
fn name_in(marker: Str) -> Str {
  if marker.cut('\t') is (name, some(_)) { return name }
  marker[..(find_timestamp(marker) else marker.size)].trim_end()
}

pub fn has_timestamp(marker: Str) -> Bool { find_timestamp(marker) is not none }

// Only a fraction of a second and a zone can come after the time.
fn find_timestamp(marker: Str) -> Size? {
  shape =
    marker.replace("\t", " ").trim_end().bytes.map(byte => if byte.is_digit() { '0' } else { byte })
  (before, some(after)) = shape.cut_bytes(" 0000-00-00 00:00:00") else return none
  if after.all(byte => byte is '0' | '.' | ' ' | '+' | '-') { before.size } else { none }
}

// Whether the markers repeat the names that followed "diff --git ".
pub fn name_same_file(names: Str, old_marker: Str, new_marker: Str) -> Bool {
  (old_name, new_name) = (name_in(old_marker), name_in(new_marker))
  (old_name == nowhere or names.starts_with("{old_name} "))
    and (new_name == nowhere or names.trim_end().ends_with(" {new_name.trim_end()}"))
}

// Reads what follows "diff --git ". Names may have spaces, so the line is cut in the middle. That
// gives none for a file that's renamed or copied, whose names git writes again on the next lines.
pub fn from_git_line(names: Str) -> PatchedFile? {
  middle = names.size / 2
  if names.get(middle) != ' ' { return none }
  file = without_prefixes(unquote(names[..middle]), unquote(names[middle + 1..]))
  if file.old_path == file.new_path { file } else { none }
}

// Reads two different names after "diff --git ", for a file that nothing else is going to name.
pub fn from_unlike_names(names: Str) -> PatchedFile? {
  gap = names.find_bytes(" b/") else names.find_bytes(` "b/`) else try names.find(' ')
  without_prefixes(unquote(names[..gap]), unquote(names[gap + 1..]))
}

// Reads two paths with a `joint` between them, if they're the same apart from their first folders.
// Each then has half of the slashes, which shows where it is whatever words they hold.
pub fn from_twins(names: Str, joint: Str) -> PatchedFile? {
  slashes = List.filled_by(names.size, at => at).filter(at => names[at] == '/')
  if slashes.is_empty() or slashes.size % 2 == 1 { return none }
  (first, second) = (slashes[0], slashes[slashes.size / 2])
  shared = names[second..]
  if not names[first..second].starts_with("{shared}{joint}") { return none }
  gap = first + shared.size
  without_prefixes(unquote(names[..gap]), unquote(names[gap + joint.size..]))
}

// Reads "Only in DIR: NAME", which is all that `diff -r` says of a file that one side lacks.
pub fn from_only_in(line: Str) -> PatchedFile? {
  (folder, some(name)) = (try line.strip_prefix("Only in ")).cut_text(": ") else return none
  if folder.is_empty() or name.is_blank() { return none }
  whole = "{unquote(folder).trim_suffix("/")}/{unquote(name)}"
  path = if whole.get(1) == '/' { whole[2..] } else { whole[..] }
  PatchedFile { old_path: path, new_path: path, lacks_hunks: true }
}

// Git's prefixes are usually "a/" and "b/", but it can be set to use other letters, or none.
fn without_prefixes(old_path: Str, new_path: Str) -> PatchedFile {
  if old_path.get(1) == '/' and new_path.get(1) == '/' and old_path[0] != new_path[0] {
    return PatchedFile { old_path: old_path[2..], new_path: new_path[2..] }
  }

  PatchedFile { old_path, new_path }
}

// Git writes an unusual name as a C string, with the bytes outside ASCII in octal.
pub fn unquote(name: Str) -> Text {
  opened = name.strip_prefix(`"`) else return name
  var rest = (opened.strip_suffix(`"`) else return name).bytes
  var bytes = List<u8>()
  while rest is [first, ..] {
    if first != '\\' or rest.size == 1 {
      bytes.push(first)
      rest = rest[1..]
    } else if rest.size >= 4 and rest[1..4].parse_digits(8) is some(code) and code < 256 {
      bytes.push(u8(code))
      rest = rest[4..]
    } else {
      bytes.push(escaped(rest[1]))
      rest = rest[2..]
    }
  }

  // A name that can't be shown on one line stays as git wrote it.
  text = bytes.utf8() else return name
  if text.has_controls() { name } else { text }
}

// Git's other escapes are all control characters.
table escaped(letter: u8) -> u8 {
  '"' or '\\' => letter
  else        => 0
}

expect unquote(`"caf\303\251 \"1\".txt"`) == `café "1".txt`
expect unquote(`"two\nlines"`) == `"two\nlines"`
expect from_git_line("a/my b/c.txt b/my b/c.txt")?.new_path == "my b/c.txt"
expect from_git_line("a/x.c a/x.c")?.new_path == "a/x.c"
expect from_git_line("a/x.c b/y.c") is none
