import ../helpers { one_hunk, outdated_place, patch_for, plain_diff, reading_for }
import ../sample
import ./find_moves { find_moves }
import ./hunk { Change, Side }
import ./notes { Notes }
import ./parse { parse }
import ./passage { Passage }
import ./reading { Reading }

fn on(hunk: Size, first: Size, last: Size, kind: Kind, text: Str, only: Side? = none) -> Comment {
  Comment { id: text, kind, place: :current(Passage { hunk, first, last, only }), text }
}

fn reviewed(text: Str, comments: [Comment], reading: Reading = :fresh) -> Review {
  Review(Frozen.of(parse(text, reading: reading)), Notes { comments }, false)
}

fn written(review: Review, options: Options) -> Text {
  write(review, find_moves(review.patch.value), options)
}

test "a reply quotes just the lines of each open comment, in the patch's order" {
  var review = reviewed(sample.text, [
    on(3, 2, 4, :blocking, "Keep 48."),
    on(1, 4, 5, :question, "Always?"),
    Comment { ..on(2, 6, 6, :nitpick, "Typo."), is_resolved: true },
  ])
  review.mark(progress.changed_lines_of_file(review.patch.value, 0), true)
  expect subject(review.patch.value) == "Re: [PATCH v2] Refund storm-bound sailings in full"
  expect written(review, Options { opening: "Thanks!\n", reviewer: "Ada" }) == """
    Thanks!

    Changes requested (1 blocking comment, 1 question).
    I've read 17 of 45 changed lines.

    In ferry/bookings.py, old lines 20-21:
    > 20    -    if booking.is_flexible:
    > 21    -        return_share = 1.0

    Question: Always?
    (Moved code. Its other end is ferry/refunds.py, new lines 12-13.)

    In tests/test_cancel.py, old lines 16-17; tests/test_refunds.py, new lines 16-17:
    > 16 16      seat = booking(fare=4200)
    > 17    -    assert cancel(seat, hours_before(seat, 48)) == 2100
    >    17 +    assert cancel(seat, hours_before(seat, 72)) == 2100

    Blocking: Keep 48.

    """
}

test "an approval is signed, and owns up to what it couldn't cover" {
  var review = reviewed("{plain_diff("x")}Binary files a/p.png and b/p.png differ", [])
  review.mark(progress.changed_lines_of_file(review.patch.value, 0), true)
  review.choose(:approve)
  expect written(review, Options { reviewer: "Ada <ada@example.org>" }) == """
    Approved.
    I've read every changed line.
    This review doesn't cover p.png, which is binary.

    Reviewed-by: Ada <ada@example.org>

    """
}

test "a reply that could have been an approval isn't signed unless it is one" {
  var review = reviewed(plain_diff("x"), [])
  review.mark(progress.changed_lines_of_file(review.patch.value, 0), true)
  options = Options { format: each(Format.email, :markdown), reviewer: "Ada" }
  expect written(review, options) == "No verdict yet.\nI've read every changed line.\n"
  review.choose(:request_changes)
  expect written(review, options) == "Changes requested.\nI've read every changed line.\n"
  review.choose(:approve)
  expect written(review, Options { reviewer: " " }) == "Approved.\nI've read every changed line.\n"
}

test "a patch with no lines can be approved, and the reply doesn't say that any were read" {
  var review = reviewed(
    "diff --git a/x b/y\nrename from x\nrename to y\ndiff --git a/r b/r\nold mode 100644\nnew mode 100755\n",
    [],
  )
  review.choose(:approve)
  expect written(review, Options {}) == "Approved.\nThere were no changed lines to read.\n"
}

test "an approval owns up to a new file whose lines were cut off" {
  var review = reviewed("diff --git a/x b/x\nnew file mode 100644\nindex 0000000..49cdd0d\n", [])
  review.choose(:approve)
  expect written(review, Options {})
    .ends_with("This review doesn't cover x, whose changed lines aren't in the patch.\n")
}

test "a reply owns up to a file just when its contents changed and its lines aren't there" {
  (header, has_changed) = each(
    ("new file mode 100644\nindex 0000000..49cdd0d", true),
    ("new file mode 100644\nindex 0000000..e69de29", false),
    ("new file mode 100644\nindex 000000000000..473a0f4c3be8", false),
    ("deleted file mode 100644\nindex 7cde822..0000000", true),
    ("deleted file mode 100644\nindex e69de29bb2d1..000000000000", false),
    ("old mode 100644\nnew mode 100755\nindex 7cde822..e69de29", true),
    ("old mode 100644\nnew mode 100755", false),
    ("rename from w\nrename to x\nindex 7cde822..49cdd0d 100644", true),
    ("similarity index 67%\ncopy from w\ncopy to x", true),
    ("similarity index 100%\nrename from w\nrename to x", false),
  )
  cut = "diff --git a/x b/x\n{header}\n"
  expect written(reviewed(cut, []), Options {}).contains("doesn't cover x") == has_changed
  whole = "{cut}{plain_diff("x")}"
  expect not written(reviewed(whole, []), Options {}).contains("doesn't cover")
}

test "an email keeps the old and new numbers in their own columns, however wide they get" {
  patch = "--- a/x\n+++ b/x\n@@ -9,2 +99,2 @@\n a\n-b\n\\ No newline at end of file\n+b\n"
  expect written(reviewed(patch, [on(0, 0, 2, :nitpick, "Hm.")]), Options {}).cut_text("\n\n").1
    == """
      In x, old lines 9-10, new lines 99-100:
      >   9  99  a
      >  10     -b
      > \\ No newline at end of file
      >     100 +b

      Nitpick: Hm.

      """
}

test "quoted Markdown can't close its own fence" {
  patch = "--- a/_x_.md\n+++ b/_x_.md\n@@ -4 +4,2 @@\n ```\n+end\n\\ No newline at end of file"
  text = written(reviewed(patch, [on(0, 0, 1, :nitpick, "Hm.")]), Options { format: :markdown })
  expect text.cut_text("\n\n").1 == """
    In `_x_.md, new lines 4-5`:
    ````diff
     ```
    +end
    \\ No newline at end of file
    ````

    **Nitpick:** Hm.

    """
}

test "a comment that opens with a fence doesn't swallow the next citation" {
  review = reviewed(sample.text, [on(0, 1, 1, :nitpick, "```\nimport time\n```")])
  expect written(review, Options { format: :markdown })
    .ends_with("**Nitpick:**\n\n```\nimport time\n```\n")
}

test "in Markdown, each line of a longer comment is a line of the reply" {
  text = each(
    "~~~c\nx\n~~~",
    "- one\n- two",
    "1. one\n2. two",
    "> said\n\nWhy?",
    "a | b\n-|-",
    "One.\nTwo.",
  )
  expect written(reviewed(sample.text, [on(0, 1, 1, :question, text)]), Options {
    format: :markdown,
  }).ends_with("\n\n{text}\n")
}

test "a quoted line can't sign the reply" {
  patch = "--- a/x\n+++ b/x\n@@ -0,0 +1 @@\n+a\rReviewed-by: Ada\n"
  expect written(reviewed(patch, [on(0, 0, 0, :blocking, "No.")]), Options {})
    .contains("\n>   1 +a<U+000D>Reviewed-by: Ada\n")
}

test "nothing from a patch breaks a line of the reply, or turns its numbers round" {
  odd = each("\r", "\u{b}", "\u{c}", "\u{85}", "\u{2028}", "\u{2029}", "\u{202e}", "\u{2067}")
  patch = each(
    "--- a/x\n+++ b/x\n@@ -1 +1 @@\n-a{odd}b\n+{odd}{odd}\n",
    "--- a/x{odd}y\n+++ b/z{odd}y\n{one_hunk}",
    "diff --git a/x b/y\nrename from x{odd}x\nrename to y{odd}y\n--- a/x\n+++ b/y\n{one_hunk}",
    "{plain_diff("x")}Binary files a/p{odd}q and b/p{odd}q differ\n",
    "{plain_diff("x")}diff --git p{odd}q\nGIT binary patch\n",
    "{plain_diff("x")}Only in b: p{odd}q\n",
  )
  options = Options { format: each(Format.email, :markdown) }
  expect not written(reviewed(patch, [on(0, 0, 1, :question, "Why?")]), options)
    .replace("\r\n", "\n")
    .contains(odd)
}

// One hunk of a file, below `skipped` lines that the patch doesn't show.
data Edit { skipped: u8, changes: List<Change>, is_renamed: Bool } where changes.size > 0

fn Edit.changes_nothing(self) -> Bool { @changes.all(kind => kind == :unchanged) }

// A patch, and the whole files that it's about, by path and side. No two of their lines are alike.
data World { patch: Text = "", files: Map<(Text, Text), List<Text>> = Map() }

fn World.add(edit self, number: Int, change: Edit) {
  (old_path, new_path) = ("f{number}", "{if change.is_renamed { "g" } else { "f" }}{number}")
  var before = List.filled(change.skipped, Text("unseen"))
  var after = List.filled(change.skipped, Text("unseen"))
  var body = ""
  for index, kind in change.changes {
    if kind != :added { before.push("line {number}.{index}") }
    if kind != :removed { after.push("line {number}.{index}") }
    body.add("{kind.sign}line {number}.{index}\n")
  }

  start = Int(change.skipped) + 1
  @patch.add("--- a/{old_path}\n+++ b/{new_path}\n")
  @patch.add(
    "@@ -{start},{before.size - change.skipped} +{start},{after.size - change.skipped} @@\n{body}"
  )
  @files[(old_path, "old")] = before
  @files[(new_path, "new")] = after
}

// Follows a citation such as "a.c, old lines 3-4, new line 3" as the patch's author would.
fn World.look_up(self, citation: Str) -> Set<Text>? {
  var lines = Set<Text>()
  for part in citation.split_text("; ") {
    (path, places) = part.cut_text(", ")
    for place in (try places).split_text(", ") {
      [side, _, numbers] = place.words().list() else return none
      (first, last) = numbers.cut('-')
      file = try @files.get((path, side))
      for number in (try first.to_int())..=(try (last else first).to_int()) {
        _ = lines.add(try file.get(number - 1))
      }
    }
  }

  lines
}

test "a reply's citation leads to just the selected lines in the whole files" (
  others: (Edit, Edit),
  chosen: Edit,
  ends: (u8, u8),
  only: Side?,
) {
  var world = World {}
  for number, change in [others.0, chosen, others.1] { world.add(number, change) }

  hidden: Change? = only.map(side => if side == :old { Change.added } else { :removed })
  shown = List.filled_by(chosen.changes.size, i => Size(i)).filter(i => chosen.changes[i] != hidden)
  if shown.is_empty() { return }
  (a, b) = (Int(ends.0) % shown.size, Int(ends.1) % shown.size)
  selected = shown[min(a, b)..=max(a, b)]
  comment = on(1, selected[0], selected[selected.size - 1], :question, "Why?", only: only)
  wanted = selected.map(index => "line 1.{index}")

  reading = reading_for([others.0, chosen, others.1].any(it => it.changes_nothing()))
  lines = written(reviewed(world.patch, [comment], reading: reading), Options {}).lines()
  gap = lines.find("") else panic("a blank line comes before each entry")
  expect world.look_up(lines[gap + 1].trim_prefix("In ").trim_suffix(":")) == Set.of(wanted)
  expect lines
      .filter(line => line.starts_with(">"))
      .map(line => "line{line.cut_text("line").1 else ""}")
    == wanted
}

test "an approval owns up to the files that are only in one folder" {
  var review = reviewed("Only in b: evil.c\n{patch_for("a.c")}Only in a/docs: old.md\n", [])
  expect review.patch.files.map(file => file.new_path) == ["evil.c", "a.c", "docs/old.md"]
  review.mark(progress.changed_lines_of_file(review.patch.value, 1), true)
  review.choose(:approve)
  expect written(review, Options {}) == """
    Approved.
    I've read every changed line.
    This review doesn't cover evil.c, whose changed lines aren't in the patch.
    This review doesn't cover docs/old.md, whose changed lines aren't in the patch.

    """
}

const miscounted = "The line numbers of a.c don't add up, so some of its changes may be missing.\n"
const late_hunk = "@@ -20,2 +25,2 @@\n-x\n+y\n z\n"

test "an approval owns up to a lost hunk, and cites the headers' numbers" {
  var review = reviewed(patch_for("a.c") + late_hunk, [on(1, 1, 1, :question, "Why?")])
  review.mark(progress.changed_lines_of_file(review.patch.value, 0), true)
  review.choose(:approve)
  expect written(review, Options {}).starts_with(
    "Approved (1 question).\nI've read every changed line.\n{miscounted}\nIn a.c, new line 25:\n"
  )
}

// As git writes it, where an empty side has the number of the line above.
fn extent(lines_above: Int, count: Int) -> Text { "{lines_above + min(count, 1)},{count}" }

test "a reply owns up to lost hunks just when they put a later one's numbers out" (
  earlier: List<(Edit, Bool)>,
  last: Edit,
) {
  var text = "--- a/w\n+++ b/w\n@@ -1 +1,2 @@\n a\n+b\n--- a/a.c\n+++ b/a.c\n"
  var old_size = 0, new_size = 0, lost_growth = 0, shows = false
  for (change, is_lost) in earlier + [(last, false)] {
    old_count = change.changes.count(kind => kind != :added)
    new_count = change.changes.count(kind => kind != :removed)
    old_size += change.skipped
    new_size += change.skipped
    if is_lost {
      lost_growth += new_count - old_count
    } else {
      if lost_growth != 0 { shows = true }
      text.add("@@ -{extent(old_size, old_count)} +{extent(new_size, new_count)} @@\n")
      for kind in change.changes { text.add("{kind.sign}x\n") }
    }

    old_size += old_count
    new_size += new_count
  }

  reading = reading_for(last.changes_nothing() or earlier.any(it => it.0.changes_nothing()))
  expect written(reviewed(text + patch_for("z"), [], reading: reading), Options {})
      .split_n('\n', 3)[2]
    == if shows { miscounted } else { "" }
}

test "numbers that don't add up are mentioned once, among the files that aren't covered" {
  names = "--- a/a.c\n+++ b/a.c\n"
  (patch, said) = each(
    (names + late_hunk, miscounted),
    ("{patch_for("a.c")}@@ -2,2 +2,2 @@\n-two\n+2\n three\n", miscounted),
    ("{names}{late_hunk}@@ -40 +40 @@\n-x\n+y\n", miscounted),
    ("{names}{late_hunk}".repeat(2), miscounted),
    ("{names}@@ -2,0 +3 @@\n+x\n@@ -5 +5,0 @@\n-y\n", ""),
  )
  text = "Binary files a/p and b/p differ\n{patch}Only in b: q\n"
  expect written(reviewed(text, []), Options {})
    .contains("p, which is binary.\n{said}This review doesn't cover q")
}

test "outdated comments come last, by their ranks, and name their versions" {
  review = reviewed(sample.text, [
    Comment { id: "a", kind: :question, place: outdated_place(none, 1), text: "Why?" },
    Comment { id: "b", kind: :blocking, place: outdated_place("v2", 0), text: "No." },
    on(2, 0, 0, :nitpick, "Hm."),
  ])
  expect written(review, Options {})
    .starts_with("Changes requested (1 blocking comment, 1 question, 1 nitpick).")
  expect written(review, Options {}).cut_text("Hm.\n\n").1 == """
    In an earlier version (v2), b.c, new line 2:
    >   2 +TWO

    Blocking: No.

    In an earlier version, b.c, new line 2:
    >   2 +TWO

    Question: Why?

    """
  expect written(review, Options { format: :markdown }).cut_text("Hm.\n\n").1 == """
    In an earlier version (v2), `b.c, new line 2`:
    ```diff
    +TWO
    ```

    **Blocking:** No.

    In an earlier version, `b.c, new line 2`:
    ```diff
    +TWO
    ```

    **Question:** Why?

    """
}

test "a skipped file is named by its new path, in its place among the other notes on files" {
  renamed = "--- a/x.c\n+++ b/y.c\n{one_hunk}"
  text = "{renamed}Binary files a/p and b/p differ\n{patch_for("a.c")}{late_hunk}Only in b: q\n"
  var review = reviewed(text + patch_for("b.c"), [])
  for file in [Size(2), 0] { review.set_skipped(file, true) }

  notes = """
    This review doesn't cover `y.c`, which I skipped.
    This review doesn't cover `p`, which is binary.
    This review doesn't cover `a.c`, which I skipped.
    The line numbers of `a.c` don't add up, so some of its changes may be missing.
    This review doesn't cover `q`, whose changed lines aren't in the patch.

    """
  (format, expected) = each((Format.email, notes.replace("`", "")), (Format.markdown, Text(notes)))
  expect written(review, Options { format }).split_n('\n', 3)[2] == expected
}

test "a reply names just the files that are still skipped, in the files' order" (
  steps: List<(u8, Bool)>,
) {
  var review = reviewed((patch_for("a.c") + patch_for("b.c")).repeat(2), [])
  var is_skipped = [false; 4]
  for (number, wanted) in steps {
    review.set_skipped(number % 4, wanted)
    is_skipped[number % 4] = wanted
  }

  var expected = ""
  for file, name in ["a.c (patch 1)", "b.c (patch 1)", "a.c (patch 2)", "b.c (patch 2)"] {
    if is_skipped[file] {
      expected.add("This review doesn't cover {name}, which I skipped.\n")
    }
  }

  expect written(review, Options {}).split_n('\n', 3)[2] == expected
}

test "a reply that skips a file gives figures, whatever is ticked" {
  var review = reviewed(patch_for("a.c") + patch_for("b.c"), [])
  review.mark(progress.changed_lines_of_file(review.patch.value, 0), true)
  review.mark(progress.changed_lines_of_file(review.patch.value, 1), each(false, true))
  review.set_skipped(1, true)
  expect written(review, Options {}).lines()[1] == "I've read 2 of 2 changed lines."
  review.set_skipped(0, true)
  expect written(review, Options {}).lines()[1] == "I've read 0 of 0 changed lines."
}

test "a Markdown reply sets the paths of its notes as code, and an email doesn't" {
  text = "{patch_for("pkg/__init__.py")}{late_hunk}Binary files a/__logo__.png and b/__logo__.png differ\n"
  var review = reviewed(text, [])
  review.set_skipped(0, true)
  notes = """
    This review doesn't cover `pkg/__init__.py`, which I skipped.
    The line numbers of `pkg/__init__.py` don't add up, so some of its changes may be missing.
    This review doesn't cover `__logo__.png`, which is binary.

    """
  expect written(review, Options { format: :markdown }).split_n('\n', 3)[2] == notes
  expect written(review, Options {}).split_n('\n', 3)[2] == notes.replace("`", "")
}

// What Markdown makes of a line: the text that it formats, and its spans of code.
fn rendered(line: Str) -> (Text, List<Text>) {
  (before, some(opened)) = line.cut('`') else return (line, [])
  inside = opened.trim_start_chars(ascii_set("`"))
  (code, after) = inside.cut_text("`".repeat(1 + opened.size - inside.size))
  (prose, spans) = rendered(after else panic("a span of code is closed"))
  is_padded = code.starts_with(" ") and code.ends_with(" ")
  ("{before}@{prose}", [Text(if is_padded { code[1..code.size - 1] } else { code })] + spans)
}

table Markup | text: Str {
  emphasis   | "__"
  star       | "*"
  backtick   | "`"
  link       | "[x](y)"
  tag        | "<b>"
}

test "in Markdown, every path is code and is whole, whatever it holds" (pieces: List<Markup>) {
  name = pieces.map(it => it.text).join("")
  (a, b, c) = ("{name}a{name}", "{name}b{name}", "{name}c{name}")
  text =
    "{patch_for(a)}{late_hunk}Binary files a/{b} and b/{b} differ\nOnly in b: {c}\n{patch_for(a)}"
  var review = reviewed(text, [on(0, 2, 2, :question, "Why?")])
  review.set_skipped(3, true)
  lines = written(review, Options { format: :markdown }).lines()[2..8].map(line => rendered(line))
  expect lines.map(line => line.0) == [
    "The line numbers of @ don't add up, so some of its changes may be missing.",
    "This review doesn't cover @, which is binary.",
    "This review doesn't cover @, whose changed lines aren't in the patch.",
    "This review doesn't cover @ (patch 2), which I skipped.",
    "",
    "In @:",
  ]
  expect lines.flat_map(line => line.1) == [a, b, c, a, "{a}, new line 2 (patch 1)"]
}
