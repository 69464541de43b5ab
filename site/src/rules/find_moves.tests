import ./citation { describe }
import ./moves { echoes }
import ./parse { parse }
import ./passage { Passage }

const one = "first = open(path)"
const two = "second = first.read()"
const three = "third = decode(second)"
const four = "return fourth(third)"

// A patch that removes some lines at line 10 of a.py, and adds some at line 50 of b.py.
fn swap(removed: [Str], added: [Str]) -> Patch {
  parse(
    "--- a/a.py\n+++ b/a.py\n@@ -10,{removed.size} +9,0 @@\n-{removed.join("\n-")}\n"
      + "--- a/b.py\n+++ b/b.py\n@@ -49,0 +50,{added.size} @@\n+{added.join("\n+")}\n"
  )
}

fn found(removed: [Str], added: [Str]) -> List<Text> {
  patch = swap(removed, added)
  find_moves(patch)
    .map(move => "{describe(patch, move.passage(:old))} > {describe(patch, move.passage(:new))}")
}

test "a block has moved even if its indentation has changed" {
  expect found([one, "", "\t{two}", ""], [four, "  {one}", " ", two, ""])
    == ["a.py, old lines 10-12 > b.py, new lines 51-53"]
}

test "any other difference means that it hasn't" {
  changed = each("{two} ", "{two}\r", "\u{a0}{two}", two.upper_ascii(), two.replace(" ", "  "))
  expect found([one, two], [one, changed]).is_empty()
}

test "an edited line splits a block, and is in neither half" {
  expect found([one, two, "x < 1", three, four], [one, two, "x <= 1", three, four]) == [
    "a.py, old lines 10-11 > b.py, new lines 50-51",
    "a.py, old lines 13-14 > b.py, new lines 53-54",
  ]
}

test "a chance match isn't a move" {
  expect found(["}", "end", "}"], ["}", "end", "}"]).is_empty()
  expect found([one + two, ""], [one + two, ""]).is_empty()
}

test "a block needs twenty letters or digits, and nothing else counts toward them" {
  nine = each("azAZ09mM5", "éжß漢字かなöñ", "a_b c.d(e)f+g@[h]`\{i/:")
  expect found(["{nine}x", nine], ["{nine}x", nine]).is_empty()
  expect found(["{nine}x", "{nine}y"], ["{nine}x", "{nine}y"]).size == 1
}

test "what's left of a block beside a longer one has to be large enough by itself" {
  expect found([one, two, three, "x", three, four], [one, two, three, four])
    == ["a.py, old lines 10-12 > b.py, new lines 50-52"]
}

test "a block is found however common its lines are" {
  expect found([one, one], List.filled(41, one))
    == ["a.py, old lines 10-11 > b.py, new lines 50-51"]
  expect found(List.filled(498, one), List.filled(201, one))
    == ["a.py, old lines 10-210 > b.py, new lines 50-250"]
}

test "a check that's reindented in fifty places is paired with itself in each" {
  var text = "--- a/a.py\n+++ b/a.py\n"
  for i in 1..=50 {
    text.add("@@ -{10 * i},2 +{10 * i},2 @@\n-{one}\n-{two}\n+  {one}\n+  {two}\n")
  }

  expect find_moves(parse(text)) == List.filled_by(50, hunk => Move {
    from: Spot { hunk, index: 0 },
    to: Spot { hunk, index: 2 },
    size: 2,
  })
}

test "the longer of two matches wins" {
  expect found([one, two, "x", one, two, three], [one, two, three])
    == ["a.py, old lines 13-15 > b.py, new lines 50-52"]
}

test "a block that one patch adds and the next removes hasn't moved" {
  markers = "--- a/a.py\n+++ b/a.py\n"
  series = "{markers}@@ -0,0 +1,2 @@\n+{one}\n+{two}\n{markers}@@ -1,2 +0,0 @@\n-{one}\n-{two}\n"
  expect find_moves(parse(series)).is_empty()
}

test "one rare line is enough to find a block of common ones" {
  lines = List.filled(500, one) + [two] + List.filled(500, one)
  expect found(lines, lines) == ["a.py, old lines 10-1010 > b.py, new lines 50-1050"]
}

test "a comment is echoed on just the lines that it shares with a block" {
  patch = swap([one, two, three, "x"], ["y", "z", one, two, three])
  all = find_moves(patch)
  expect echoes(all, Passage { hunk: 0, first: 1, last: 3 })
    == [Passage { hunk: 1, first: 3, last: 4 }]
  expect echoes(all, Passage { hunk: 1, first: 0, last: 2 })
    == [Passage { hunk: 0, first: 0, last: 0 }]
  expect echoes(all, Passage { hunk: 1, first: 0, last: 1 }).is_empty()
}

table Stock | text: Str               | meaning: Int {
  first     | one                     | 1
  indented  | "\t first = open(path)" | 1
  trailing  | "first = open(path) "   | 2
  second    | two                     | 3
  blank     | ""                      | 4
}

type Stocks = List<Stock> where it.size > 0

test "the ends of a block match, and no line is in two blocks" (removed: Stocks, added: Stocks) {
  var seen = Set<Spot>()
  for move in find_moves(swap(removed.map(line => line.text), added.map(line => line.text))) {
    for offset in 0..move.size {
      (from, to) = (move.from.below(offset), move.to.below(offset))
      expect removed[from.index].meaning == added[to.index].meaning
      expect seen.add(from) and seen.add(to)
    }
  }
}

// Any two of these lines that aren't blank have letters enough for a block.
test "no block is left among the lines that the search didn't take" (
  removed: Stocks,
  arrived: Stocks,
  are_common: Bool,
) {
  copies = Stock.all.flat_map(line => List.filled(if are_common { 41 } else { 0 }, line))
  added = arrived + copies
  var before = removed.map(line => line.meaning), after = added.map(line => line.meaning)
  for move in find_moves(swap(removed.map(line => line.text), added.map(line => line.text))) {
    // What's taken no longer matches anything.
    before[move.from.index..move.from.index + move.size].fill(-1)
    after[move.to.index..move.to.index + move.size].fill(-2)
  }

  for from in 0..before.size {
    for to in 0..after.size {
      var size = 0
      while before.get(from + size) is some(meaning) and after.get(to + size) == meaning {
        size += 1
      }

      expect removed[from..from + size].count(line => line != :blank) < 2
    }
  }
}

test "a block is found whatever surrounds it" (above: List<Stock>, below: List<Stock>) {
  (top, bottom) = (above.map(line => line.text), below.map(line => line.text))
  patch = swap(top + [three, four] + bottom, bottom + [three, four] + top)
  block = Passage { hunk: 0, first: top.size, last: top.size + 1 }
  expect echoes(find_moves(patch), block)
    == [Passage { hunk: 1, first: bottom.size, last: bottom.size + 1 }]
}
