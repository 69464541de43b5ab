import ../helpers { one_hunk }
import ./parse { parse }

fn both_paths(text: Str) -> (Text, Text) {
  [file] = parse(text).files else panic("there's one file")
  (file.old_path, file.new_path)
}

test "a timestamp isn't part of the path when a terminal has made its tab into spaces" {
  stamp = "2027-01-08 09:07:53.405662127 +0000"
  expect both_paths("--- x.orig      {stamp}\n+++ x.c {stamp}\n{one_hunk}") == ("x.orig", "x.c")
}

test "a binary file from git diff --no-index has one path on each side" {
  expect both_paths("diff --git a/p.png b/q.png\nBinary files a/p.png and b/q.png differ\n")
    == ("p.png", "q.png")
}

const names: List<Text> = [
  "x.c", "src/a/x.c", "my  notes", "é", "log 2027-01-08", "this and that", "x ",
]

test "a path is read back from every kind of header" {
  (before, after) = (names[each(0..names.size)], names[each(0..names.size)])
  git_line = "diff --git a/{before} b/{after}\n"
  expect both_paths("{git_line}--- a/{before}\t\n+++ b/{after}\t\n{one_hunk}") == (before, after)
  expect both_paths("{git_line}Binary files a/{before} and b/{after} differ\n") == (before, after)
  expect both_paths("{git_line}GIT binary patch\nliteral 2\n") == (before, after)
}

test "a path is read back from before any timestamp" {
  path = names[each(0..names.size)].trim_end()
  gap = each("\t", " ", "      ")
  stamp =
    each("2027-01-08 09:07:53.405662127 +0000", "1969-12-31 19:00:00 -0500", "2027-01-08 09:07:53")
  expect both_paths("--- {path}{gap}{stamp}\n+++ {path}{gap}{stamp}\r\n{one_hunk}") == (path, path)
  expect both_paths("--- /dev/null{gap}{stamp}\n+++ {path}{gap}{stamp}\n@@ -0,0 +1 @@\n+a")
    == (path, path)
}

// What a path is made of here, since each could be taken for the gap between two paths.
table Piece    | text: Str {
  letter       | "x"
  space        | " "
  joining_word | " and "
  last_word    | " differ"
  folder       | "x/"
  prefix       | " b/"
  accent       | "é"
  timestamp    | " 2027-01-08 09:07:53"
}

test "a binary file's paths are read back whatever they hold, if only their first folders differ" (
  pieces: List<Piece>,
) {
  name = "f{pieces.map(it => it.text).join("")}"
  (old_folder, new_folder) =
    each(("a", "b"), ("old", "new"), ("v1", "v1.1"), ("this and that", "b and b"), ("src", "src"))
  (before, after) = ("{old_folder}/{name}", "{new_folder}/{name}")
  expected = if old_folder == "a" { (name, name) } else { (before, after) }
  line = "Binary files {before} and {after} differ\n"
  expect both_paths(line) == expected
  expect both_paths("diff --git {before} {after}\n{line}") == expected
  expect both_paths("diff --git {before} {after}\nGIT binary patch\nliteral 2\n") == expected
}

test "so are paths that git has quoted" {
  (before, after) = (`"old/\303\251 and x"`, `"new/\303\251 and x"`)
  expect both_paths("diff --git {before} {after}\nBinary files {before} and {after} differ\n")
    == ("old/é and x", "new/é and x")
}

expect both_paths("Binary files p.png and q and r.png differ\n") == ("p.png", "q and r.png")
