import ./parse { parse }

fn both_paths(text: Str) -> (Text, Text) {
  [file] = parse(text).files else panic("there's one file")
  (file.old_path, file.new_path)
}

const one_hunk = "@@ -1 +1 @@\n-a\n+b\n"

test "a timestamp isn't part of the path when a terminal has made its tab into spaces" {
  stamp = "2027-01-08 09:07:53.405662127 +0000"
  expect both_paths("--- x.orig      {stamp}\n+++ x.c {stamp}\n{one_hunk}") == ("x.orig", "x.c")
}

test "a binary file from git diff --no-index has one path on each side" {
  expect both_paths("diff --git a/p.png b/q.png\nBinary files a/p.png and b/q.png differ\n")
    == ("p.png", "q.png")
}
