import ../helpers { Sketch, new_file, patch_for, sketched }
import ./parse { parse }

// The later version's lines, with a dot for each that has no partner.
fn kept(earlier: Str, later: Str) -> Text {
  patch = parse(later)
  found = find_partners(parse(earlier), patch).values()
  var words = List<Text>()
  for hunk in 0..patch.hunks.size {
    for index, line in patch.hunks[hunk].lines {
      words.push(if found.has(Spot { hunk, index }) { line.text } else { "." })
    }
  }

  words.join(" ")
}

const a = patch_for("a.c")

test "numbers, headings, subjects and a mail's own line endings don't matter" {
  later = each(
    a.replace("@@ -1,3 +1,3 @@", "@@ -11,3 +11,3 @@ main"),
    "Subject: [PATCH v2 2/2] Mend it\n\n{a}",
    a.replace("\n", "\r\n"),
  )
  expect kept(a, later) == "one two TWO three"
}

test "a line that differs at all has no partner, and nor do its neighbors" {
  expect kept(a, a.replace("+TWO", each("+ TWO", "+TWO ", "+TWO\r"))) == "one . . ."
  expect kept(a, a.replace(" three", " four")) == "one two . ."
  expect kept(a, "{a}\\ No newline at end of file\n") == "one two . ."
  expect kept(a, a.replace("-two\n+TWO", "+two\n-TWO")) == ". . . ."
}

test "both paths have to be the same" {
  later = each(patch_for("b.c"), a.replace("a/a.c", "a/b.c"), a.replace("b/a.c", "b/b.c"))
  expect kept(a, later) == ". . . ."
  expect kept(a, patch_for("b.c") + a) == ". . . . one two TWO three"
}

test "a hunk that occurs twice has no partner, even in another patch of the series" {
  twice = each(a + a, "{a}@@ -11,3 +11,3 @@\n one\n-two\n+TWO\n three\n")
  expect kept(a, twice) == ". . . . . . . ."
  expect kept(twice, a) == ". . . ."
}

test "lines that repeat have partners only while their whole hunk is the same" {
  earlier = new_file("a x x x x b c d")
  expect kept(earlier, "Subject: Again\n\n{earlier}") == "a x x x x b c d"
  expect kept(earlier, new_file("a x x x x b c D")) == "a x . . x b . ."
}

test "a hunk's edge equals only an edge" {
  expect kept(new_file("a b c d e"), new_file("a b d e")) == "a . . e"
  expect kept(new_file("a b c d e"), new_file("b c d")) == ". c ."
}

// A slow model, from README.md's rule on partners. It writes out what each rule compares.
data Seen { spot: Spot, in_hunk: Text, among_neighbors: Text }

fn survey(hunks: [Sketch]) -> List<Seen> {
  var all = List<Seen>()
  for hunk, sketch in hunks {
    var rows: List<Text> = ["edge"]
    rows.extend(sketch.rows())
    rows.push("edge")
    for index in 0..rows.size - 2 {
      all.push(Seen {
        spot: Spot { hunk, index },
        in_hunk: "{sketch.markers()} {index} {rows.join("|")}",
        among_neighbors: "{sketch.markers()} {rows[index..index + 3].join("|")}",
      })
    }
  }

  all
}

test "partners are those of a slow model" (
  shared: List<Sketch>,
  dropped: List<Sketch>,
  added: List<Sketch>,
) {
  // Moving a hunk's first line to its end leaves some of the others as they were.
  edited = dropped.map(sketch => Sketch { ..sketch, lines: sketch.lines[1..] + sketch.lines[..1] })
  (earlier, later) = (shared + dropped, added + edited + shared.reversed())
  (before, after) = (survey(earlier), survey(later))
  var expected = Map<Spot, Spot>()
  for seen in before {
    if before.count(other => other.in_hunk == seen.in_hunk) == 1
        and after.filter(other => other.in_hunk == seen.in_hunk) is [partner] {
      expected[seen.spot] = partner.spot
    }

    if before.count(other => other.among_neighbors == seen.among_neighbors) == 1
        and after.filter(other => other.among_neighbors == seen.among_neighbors) is [partner] {
      expected[seen.spot] = partner.spot
    }
  }

  expect find_partners(sketched(earlier), sketched(later)) == expected
}
