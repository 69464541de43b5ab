import ../helpers { new_file, patch_for }
import ./parse { parse }
import ./partners { find_partners }

fn between(earlier_text: Str, later_text: Str) -> Comparison {
  (earlier, later) = (parse(earlier_text), parse(later_text))
  compare(earlier, later, find_partners(earlier, later), [])
}

fn listing(file: Dropped) -> Text {
  lines = file.lines.map(
    quoted => "{quoted.old_number else 0} {quoted.new_number else 0} {quoted.line.text}"
  )
  "{file.paths.new_path}, {file.series_label else "alone"}: {lines.join(", ")}"
}

test "lines with no partner are new in one version, and dropped from the other" {
  found = between(new_file("a b c d e"), new_file("a b d e"))
  expect found.new_lines.map(spot => spot.index) == [1, 2]
  expect found.dropped.map(listing) == ["n.c, alone: 0 2 b, 0 3 c, 0 4 d"]
  expect found.paths_that_left.is_empty()
  expect found.summary() == "2 changed lines are new in this version. 0 comments came along."
}

test "an unchanged line is neither new nor dropped" {
  found = between(patch_for("a.c"), patch_for("a.c").replace("three", "four"))
  expect found.new_lines.map(spot => spot.index) == [2]
  expect found.dropped.map(listing) == ["a.c, alone: 0 2 TWO"]
}

test "a path that left is named once, even if it had no lines, and its lines keep their patches" {
  (a, b) = (patch_for("a.c"), patch_for("b.c"))
  found = between("{a}{b}{b}Binary files a/p and b/p differ\n", a)
  expect found.paths_that_left.map(paths => paths.new_path) == ["b.c", "p"]
  expect found.dropped.map(listing)
    == ["b.c, patch 1: 2 0 two, 0 2 TWO", "b.c, patch 2: 2 0 two, 0 2 TWO"]
  expect found.new_lines.is_empty()
}

test "a dropped file's label is stored under the name that saved reviews have for it" {
  stored = `{"paths":{"old_path":"a.c","new_path":"a.c"},"part":"patch 2","lines":[]}`
  file = json.decode<Dropped>(stored)
  expect file.series_label == "patch 2" and json.encode(file) == stored
}
