import ./parse { parse }

const hash = "c5747912689b8307ca1a60d2e5e3f4f0141c6667"

fn diff_of(path: Str) -> Text {
  "diff --git a/{path} b/{path}\n--- a/{path}\n+++ b/{path}\n@@ -1 +1 @@\n-a\n+b\n"
}

fn formatted(tag: Str, message: Str, path: Str) -> Text {
  "From {hash} Mon Sep 17 00:00:00 2001\nFrom: Ada\nSubject: [{tag}] Mend it\n\n{message}\n---\n"
    + "{diff_of(path)}-- \n2.39.5\n\n"
}

fn part_names(text: Str) -> List<Text> {
  patch = parse(text)
  List.filled_by(patch.files.size, file => patch.part_name(file) else "no name")
}

test "a backport that names its upstream commit keeps its number in the series" {
  message = "commit {hash} upstream."
  series = formatted("PATCH 6.1 12/40", message, "x") + formatted("PATCH 6.1 13/40", message, "y")
  expect part_names(series) == ["patch 12/40", "patch 13/40"]
}

test "a log with short hashes has a patch for each commit" {
  expect part_names("c574791 One\n{diff_of("x")}890f8ac Two\n{diff_of("y")}")
    == ["patch 1", "patch 2"]
}
