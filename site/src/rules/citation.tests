import ./parse { parse }

const body = "@@ -10,5 +20,4 @@\n a\n-b\n-c\n+d\n e\n-f\n+g\n"

fn described(first: Size, last: Size, only: Side? = none, new_name: Str = "x.c") -> Text {
  describe(parse("--- a/x.c\n+++ b/{new_name}\n{body}"), Passage { hunk: 0, first, last, only })
}

test "a passage is cited on the sides that it changes" {
  expect described(1, 2) == "x.c, old lines 11-12"
  expect described(3, 3) == "x.c, new line 21"
  expect described(0, 1) == "x.c, old lines 10-11"
  expect described(3, 4) == "x.c, new lines 21-22"
  expect described(2, 5) == "x.c, old lines 12-14, new lines 21-22"
}

test "an unchanged line is cited on both sides" {
  expect described(4, 4) == "x.c, old line 13, new line 22"
}

test "a passage from one column passes over the other's lines" {
  expect described(1, 5, only: :old) == "x.c, old lines 11-14"
  expect described(4, 4, only: :new) == "x.c, new line 22"
}

test "each side of a renamed file has its own name" {
  expect described(1, 1, new_name: "y.c") == "x.c, old line 11"
  expect described(3, 3, new_name: "y.c") == "y.c, new line 21"
  expect described(2, 3, new_name: "y.c") == "x.c, old line 12; y.c, new line 21"
}

test "in a series, a citation names its patch" {
  series = parse("--- a/x.c\n+++ b/x.c\n{body}".repeat(2))
  expect describe(series, Passage { hunk: 1, first: 3, last: 3 }) == "x.c, new line 21 (patch 2)"
}
