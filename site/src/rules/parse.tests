import ../helpers { git_diff, git_mail, one_hunk, plain_diff, quoted, reading_for }
import ../sample
import ./hunk { Change, Side }
import ./reading { Edition, latest_edition }

const markers = "--- a/x.c\n+++ b/x.c\n"

// Each line as "old new text", with a dot for a side that it isn't on.
fn listing(text: Str, reading: Reading = :fresh) -> List<Text> {
  var rows = List<Text>()
  for hunk in parse(text, reading: reading).hunks {
    for i, line in hunk.lines {
      numbers = Side.all.map(side => hunk.number(i, side).map(n => "{n}") else ".")
      rows.push("{numbers.join(" ")} {line.text}")
    }
  }

  rows
}

fn files(text: Str) -> List<Text> {
  parse(text).files.map(file => "{file.fate.name} {file.old_path} > {file.new_path}")
}

test "each hunk is numbered from its own header" {
  text = "{markers}@@ -3,2 +3,3 @@ main\n a\n+b\n c\n@@ -40 +41 @@\n-d\n+e\n@@ -50,0 +52 @@\n+f"
  expect listing(text) == ["3 3 a", ". 4 b", "4 5 c", "40 . d", ". 41 e", ". 52 f"]
  expect parse(text).hunks[0].heading == "main"
}

test "changed lines that look like a file's header are still changed lines" {
  text = "{markers}@@ -1 +1 @@\n--- a/y.c\n+++ b/y.c\n-- \n2.43.0\n"
  expect listing(text) == ["1 . -- a/y.c", ". 1 ++ b/y.c"]
  expect files(text) == ["edited x.c > x.c"]
}

test "a missing newline belongs to the line above, and has no number" {
  text = "{markers}@@ -7 +7 @@\n-a\n\\ No newline at end of file\n+a\n"
  expect listing(text) == ["7 . a", ". 7 a"]
  expect parse(text).hunks[0].lines.map(line => line.lacks_newline) == [true, false]
}

test "harmless changes by a mail program are put up with" {
  text = "{markers}@@ -1,3 +1,3 @@\n\u{a0}a\n\n-b\n+c\n"
  expect listing(text) == ["1 1 a", "2 2 ", "3 . b", ". 3 c"]
  expect listing(text.replace("\n", "\r\n")) == listing(text)
  expect files("\u{feff}" + text.replace("\n", "\r\n")) == ["edited x.c > x.c"]
}

expect listing("{markers}@@ -1 +1 @@\n-a\r\n+a\n") == ["1 . a\r", ". 1 a"]

test "git's headers say what became of each file" {
  text = """
    diff --git a/old name.c b/new.c
    similarity index 90%
    rename from old name.c
    rename to new.c
    --- a/old name.c\t
    +++ b/new.c
    @@ -1 +1 @@
    -a
    +b
    diff --git a/logo.png b/logo.png
    new file mode 100644
    Binary files /dev/null and b/logo.png differ
    diff --git a/run b/run
    old mode 100644
    new mode 100755
    diff --git i/gone w/gone
    deleted file mode 100644
    --- i/gone
    +++ /dev/null
    @@ -1 +0,0 @@
    -a
    """
  expect files(text) == [
    "renamed old name.c > new.c",
    "created logo.png > logo.png",
    "edited run > run",
    "deleted gone > gone",
  ]
  expect parse(text).hunks.map(hunk => hunk.file) == [0, 3]
  expect parse(text).files.map(file => file.is_binary) == [false, true, false, false]
  expect parse(text).files.map(file => file.new_mode) == [none, none, "100755", none]
}

test "a plain diff isn't taken for more of a file whose header was complete" {
  header = each(
    "diff --git a/p b/q\nrename from p\nrename to q\n",
    "diff --git a/p b/q\ncopy from p\ncopy to q\n",
    "diff --git a/q b/q\nold mode 100644\nnew mode 100755\n",
    "diff --git a/q b/q\nnew file mode 100644\nindex 0000000..e69de29\n",
    "diff --git a/q b/q\nBinary files a/q and b/q differ\n",
  )
  patch = parse("{header}{markers}{one_hunk}")
  expect patch.files.map(file => file.new_path) == ["q", "x.c"]
  expect patch.hunks.map(hunk => hunk.file) == [1]
}

test "a new file has its name, whatever prefixes git was given" {
  (names, marker, path) = each(
    ("old/x new/x", "new/x", "new/x"),
    ("b/x b/x", "b/x", "b/x"),
    ("a/x y b/x y", "b/x y\t", "x y"),
    (`"a/\303\251" "b/\303\251"`, `"b/\303\251"`, "é"),
  )
  text =
    "diff --git {names}\nnew file mode 100755\n--- /dev/null\n+++ {marker}\n@@ -0,0 +1 @@\n+a\n"
  expect files(text) == ["created {path} > {path}"]
}

test "diff -ru has timestamps, and a line for each binary file" {
  text = "--- v1/x.c\t2027-01-01\n+++ v2/x.c\t2027-01-02\n@@ -1 +1 @@\n-a\n+b\nBinary files v1/p and v2/p differ"
  expect files(text) == ["edited v1/x.c > v2/x.c", "edited v1/p > v2/p"]
}

test "a damaged patch is refused at the line that shows it" {
  expect parse("Hello") fails Unreadable { problem: :no_changes, at: none }
  expect parse("{markers}-a\n+b") fails Unreadable { problem: :no_hunk, at: 0 }
  expect parse("diff --git a/x b/x\nindex 12..34 100644") fails Unreadable { problem: :no_hunk, .. }
  expect parse("@@ -1 +1 @@\n-a\n+b") fails Unreadable { problem: :no_file, at: 0 }
  expect parse("{markers}@@ -1 +x @@\n") fails Unreadable { problem: :bad_header, at: 2 }
  expect parse("{markers}@@ -0,1 +1 @@\n a") fails Unreadable { problem: :bad_header, at: 2 }
  expect parse("{markers}@@@ -1 -1 +1 @@@\n") fails Unreadable { problem: :merge, at: 2 }
  expect parse("{markers}@@ -1,2 +1,2 @@\n-a\n+b\n") fails Unreadable {
    problem: :too_few_lines,
    at: 2,
  }

  expect parse("{markers}@@ -1 +1 @@\n-a long\nline\n+b") fails Unreadable {
    problem: :line_without_sign,
    at: 4,
  }

  expect parse("{markers}@@ -1 +1 @@\n-a\n-b\n+c") fails Unreadable {
    problem: :too_many_lines,
    at: 4,
  }
}

test "a change can't hide after the end of a hunk" {
  hunk = "{markers}{one_hunk}"
  expect parse("{hunk}+c\n") fails Unreadable { problem: :too_many_lines, at: 5 }
  expect parse("{hunk}\n d\n-c\n") fails Unreadable { problem: :too_many_lines, at: 7 }
}

test "no line that's lost, repeated or wrapped in a hunk gets a wrong number accepted" {
  lines = sample.text.lines()
  var is_in_hunk = false, tried = 0
  for at, line in lines {
    if line.starts_with("diff ") or line.starts_with("@@") {
      is_in_hunk = line.starts_with("@@")
    } else if is_in_hunk {
      (above, below) = (lines[..at].join("\n"), lines[at + 1..].map(next => "\n{next}").join(""))
      expect parse("{above}{below}") fails _
      expect parse("{above}\n{line}\n{line}{below}") fails _
      wrapped = "{above}\n{line}\nwrapped{below}"
      if below.is_empty() or below.starts_with("\ndiff ") {
        // After a file's last line, this puts no number out, and is kept as a stray change.
        expect parse(wrapped).mails[0].has_strays()
        expect listing(wrapped) == listing(sample.text)
        expect parse(wrapped).mails[0].rest.ends_with("\nwrapped")
      } else {
        expect parse(wrapped) fails _
      }

      tried += 1
    }
  }

  expect tried == listing(sample.text).size
}

test "a hunk that lost a line isn't made up from the signature" {
  text = "{markers}@@ -1,3 +1 @@\n-second\n third\n-- \n2.39.5\n"
  expect parse(text) fails Unreadable { problem: :too_few_lines, at: 2 }
  expect parse(text, reading: :saved(latest_edition)).hunks[0].lines.size == 3
}

test "a hunk that lost a line isn't made up from the next file's names" {
  text = "{markers}@@ -7,2 +7,2 @@\n-a\n+b\n--- a/y.c\n+++ b/y.c\n@@ -1 +1 @@\n-c\n+d\n"
  expect parse(text) fails Unreadable { problem: :too_few_lines, at: 2 }
}

// What tools write directly below a hunk.
const sequels = [
  "",
  "-- \n2.39.5\n",
  "--\nAda\n",
  plain_diff("y.c"),
  "--- y.orig\t2027-01-08 09:00:00\n+++ y\t2027-01-08 09:00:00\n@@ -900 +900 @@\n-a\n+b\n",
  git_diff("y.c"),
  "Index: y.c\n--- y.c\n+++ y.c\n{one_hunk}",
  "Only in v2: y.c\n",
  "Binary files v1/p and v2/p differ\n",
  "c574791 Mend it\n",
]

test "whatever follows a hunk, it's read if it's whole and refused if it lost a line" (
  above: List<Change>,
  last: (Change, Awkward),
  lost: u8,
) {
  lines = above.map(change => (change, Awkward.plain)) + [last]
  (removed, added) =
    (lines.count(line => line.0 == :removed), lines.count(line => line.0 == :added))
  header = "{markers}@@ -7,{lines.size - added} +7,{lines.size - removed} @@\n"
  whole = lines.map(((change, line)) => "{change.sign}{line.text}\n")
  var short = copy whole
  _ = short.remove(Int(lost) % short.size)
  for sequel in sequels {
    text = "{header}{whole.join("")}{sequel}"
    changes_nothing = removed + added == 0
    expect (word_diff_at(text) == 2) == changes_nothing
    expect parse(text, reading: reading_for(changes_nothing)).hunks[0].lines.size == lines.size
    expect parse("{header}{short.join("")}{sequel}") fails _
  }
}

test "the mail around a patch is kept" {
  patch = parse(
    git_mail(
      "[PATCH] Mend\n the x",
      "It was bent.\n---\n x.c | 2 +-\n\n{git_diff("x.c")}-- \n2.43.0\n",
    )
  )
  [letter] = patch.mails else panic("there's one mail")
  expect (patch.title(), letter.author_name(), letter.message)
    == ("Mend the x", "Ada", "It was bent.")
  expect letter.rest == " x.c | 2 +-\n\n-- \n2.43.0"
  expect patch.series_label(0) is none
}

expect parse(git_diff("x.c")).title() == "Changes to x.c"

test "a forwarded patch is read through its quotation marks, unless there's one beside it" {
  diff = git_diff("x.c", hunk: "@@ -1,2 +1,2 @@\n \n-a\n+b\n")

  // A mail program trims the blank line.
  forwarded = quoted(diff, mark: "> > ").replace("  \n", "\n")
  expect listing(forwarded) == listing(diff)
  expect listing(forwarded + diff.replace("+b", "+c")) == ["1 1 ", "2 . a", ". 2 c"]
}

test "a patch that's quoted with no space after the mark keeps its unchanged lines" {
  expect listing(">--- a/x\n>+++ b/x\n>@@ -1,2 +1 @@\n>     a\n>-    b\n")
    == ["1 1     a", "2 .     b"]
  expect listing(">--- a/x\n>+++ b/x\n>@@ -1,2 +1 @@\n> a\n>-b\n") == ["1 1 a", "2 . b"]
}

test "quoting a patch changes nothing in it, however often and with whichever marks" {
  var text = Text(sample.text)
  for _ in 0..each(1..=3) { text = quoted(text, mark: each("> ", ">")) }

  expect parse(text.trim_suffix("\n")) == parse(sample.text)
}

test "a saved patch that mixes the two marks still opens" {
  text = ">--- a/x\n>+++ b/x\n>@@ -1 +1 @@\n> -a\n> +b\n"
  expect parse(text) fails _
  expect parse(text, reading: :saved(latest_edition)).hunks[0].lines.map(line => line.change)
    == [:removed, :added]
}

expect parse("Content-Transfer-Encoding: quoted-printable\n\n{git_diff("x.c")}") fails Unreadable {
  problem: :encoded,
  at: 0,
}

table Awkward | text: Str {
  plain       | "x"
  empty       | ""
  old_marker  | "-- a/y"
  new_marker  | "++ b/y"
  signature   | "- "
  header      | "@@ -1 +1 @@"
  git_line    | "diff --git a/y b/y"
}

data Stretch { skipped: u8, lines: List<(Change, Awkward)> } where lines.size > 0

test "each number is where the line stands in the whole file" (
  first: Stretch,
  more: List<Stretch>,
) {
  var before = List<Text>(), after = List<Text>(), expected = List<Text>(), text: Text = markers
  for stretch in [first] + more {
    before.grow_by(stretch.skipped, "unseen")
    after.grow_by(stretch.skipped, "unseen")
    (old_size, new_size) = (before.size, after.size)
    var body = ""
    for (change, line) in stretch.lines {
      if change != :added { before.push(line.text) }
      if change != :removed { after.push(line.text) }
      body.add("{change.sign}{line.text}\n")
      expected.push(match change {
        :unchanged => "{before.size} {after.size} {line.text}"
        :removed => "{before.size} . {line.text}"
        :added => ". {after.size} {line.text}"
      })
    }

    text.add(
      "@@ -{old_size + 1},{before.size - old_size} +{new_size + 1},{after.size - new_size} @@\n{body}"
    )
  }

  changes_nothing = ([first] + more).any(stretch => stretch.lines.all(line => line.0 == :unchanged))
  expect listing(text, reading: reading_for(changes_nothing)) == expected
}

// What `diff -r` can say of a file.
type Finding = differs | binary | only_old | only_new

test "each file that diff -r names is listed in its place, with its own hunks and mail" (
  first: (Finding, List<Finding>),
  second: List<Finding>,
) {
  (before, after, kept) =
    each(("a", "b", ""), ("a/my docs", "b/my docs", "my docs/"), ("src", "src", "src/"))
  var text = "", expected = List<Text>(), with_hunks = List<Text>()
  for number, findings in [[first.0] + first.1, second] {
    var body = ""
    for index, finding in findings {
      body.add(match finding {
        :differs => "--- {before}/f{index}\n+++ {after}/f{index}\n{one_hunk}"
        :binary => "Binary files {before}/f{index} and {after}/f{index} differ\n"
        :only_old => "Only in {before}: f{index}\n"
        :only_new => "Only in {after}/: f{index}\n"
      })

      expected.push("{number} {kept}f{index} {finding is :only_old | :only_new}")
      if finding == :differs { with_hunks.push("{number} {kept}f{index} false") }
    }

    text.add(git_mail("Mend it", body))
  }

  patch = parse(text)
  listed = patch.files.map(file => "{file.mail} {file.new_path} {file.lacks_hunks}")
  expect listed == expected and patch.hunks.map(hunk => listed[hunk.file]) == with_hunks
}

test "\"Only in\" is prose in a mail that git wrote, and a file in the plain one beside it" {
  words = "Only in rare cases: a full disk.\n"
  from_git = git_mail("A", each("{words}---\n{git_diff("x.c")}", git_diff("x.c") + words))
  plain = git_mail("B", "Only in b: y\n")
  expect files(from_git) == ["edited x.c > x.c"]
  expect files(plain + from_git + plain) == ["edited y > y", "edited x.c > x.c", "edited y > y"]
}

test "a lone file doesn't get a diff accepted that can't be read" {
  text = "Only in b: y\ndiff -r a/x b/x\n1c1\n< a\n---\n> b\n"
  expect parse(text) fails Unreadable { problem: :no_changes, at: none }
}

test "\"Only in\" is prose in a cover letter, and a file in the patches below it" {
  (cover, later) = each(("[PATCH v2 0/2]", "[PATCH v2 1/2]"), ("[PATCH 00/12]", "[PATCH 10/12]"))
  (words, diff) = ("Only in rare cases: a full disk.\n\n", "Only in b: y\n{markers}{one_hunk}")
  series = each(
    git_mail(cover, words) + git_mail(later, diff),
    "Subject: {cover}\n\n{words}Subject: {later}\n\n{diff}",
  )
  expect files(series) == ["edited y > y", "edited x.c > x.c"]
  expect parse(series, reading: :saved(each(Edition.first, :second))) == parse(series)
}

test "a cover letter by itself is no patch, unless a review of it was saved" {
  letter = git_mail("[PATCH 0/2]", "Only in rare cases: a full disk.\n")
  expect parse(letter) fails Unreadable { problem: :no_changes, at: none }
  expect parse(letter, reading: :saved(:first)).files.size == 1
}

// The lines of a word diff, and how many lines of each side they stand for.
table Worded | text: Str              | old_count: Int | new_count: Int {
  edited     | "  if [-a-]\{+b+}:"    | 1              | 1
  flush      | "[-int-]\{+long+} f()" | 1              | 1
  added      | "  \{+check()+}"       | 0              | 1
  removed    | "[-check()-]"          | 1              | 0
}

test "a word diff is refused at its first hunk, whatever it has and whatever is around it" (
  first: Worded,
  more: List<Worded>,
  hunks_above: u8,
) {
  lines = [first] + more
  (old_count, new_count) = (lines.sum(it => it.old_count), lines.sum(it => it.new_count))
  context = each("  c = 3", "def pay():")
  hunk = "@@ -4,{old_count + 1} +4,{new_count + 1} @@\n{context}\n{lines.map(it => "{it.text}\n").join("")}"
  above = Int(hunks_above) % 3
  for sequel in [Text(hunk), one_hunk] + sequels.map(it => Text(it)) {
    expect word_diff_at("{markers}{one_hunk.repeat(above)}{hunk}{sequel}") == 2 + 3 * above
  }
}

fn word_diff_at(text: Str) -> Int? {
  _ = parse(text) catch failure {
    return if failure.problem == :no_changed_line { Int(try failure.at) } else { none }
  }

  none
}

test "a hunk that changes nothing is refused, and a damaged one isn't taken for a word diff" {
  expect word_diff_at("{markers}{one_hunk}@@ -5 +5 @@\n a\n b\n@@ -9 +9 @@\n c\n") == 5
  expect parse("{markers}@@ -1,3 +1,3 @@\n a[-1]\n") fails Unreadable {
    problem: :too_few_lines,
    at: 2,
  }

  expect parse("{markers}@@ -1,2 +1,2 @@\n [-a-]\nwrapped\n-b\n+c\n") fails Unreadable {
    problem: :line_without_sign,
    at: 4,
  }

  expect listing("{markers}@@ -1,2 +1 @@\n [-a-]\n-- \n") == ["1 1 [-a-]", "2 . - "]
}
