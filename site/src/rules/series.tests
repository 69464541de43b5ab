import ../helpers { commit_hash, from_line, git_diff, git_mail, git_signature, one_hunk }
import ./parse { parse }

// A signed mail from git, with a diff of this path.
fn mailed_patch(tag: Str, message: Str, path: Str) -> Text {
  git_mail("[{tag}] Mend it", "{message}\n---\n{git_diff(path)}{git_signature}")
}

fn series_labels(text: Str) -> List<Text> {
  patch = parse(text)
  List.filled_by(patch.files.size, file => patch.series_label(file) else "no name")
}

test "each patch of a series goes by the number in its subject" {
  patch = parse(
    git_mail("[PATCH 0/5] Cover", "Hello.\n")
      + git_mail("[PATCH v2 3/5] A", git_diff("x.c"))
      + git_mail("[PATCH 4/5] B", git_diff("x.c"))
  )
  expect patch.mails.size == 3
  expect (patch.series_label(0), patch.series_label(1)) == ("patch 3/5", "patch 4/5")
}

test "a series that's copied from a mail program goes by its own numbers too" {
  tag = each("", "[ferry-dev] ", "[RFC]", "Re: ")
  preface = each("", "See below.\n\n", "From: Ada\nSubject: [PATCH 0/5] Cover\n\nHello.\n")
  patch = parse(
    "{preface}From: Bo\nSubject: {tag}[PATCH 3/5] A\n\n{git_diff("x.c")}"
      + "From: Cy\nSubject: {tag}[PATCH 4/5] B\n\n{git_diff("x.c")}"
  )
  expect (patch.series_label(0), patch.series_label(1)) == ("patch 3/5", "patch 4/5")
  expect patch.files.map(file => patch.mails[file.mail].author) == ["Bo", "Cy"]
  expect preface.trim_end().ends_with(patch.mails[0].message)
  expect patch.mails[0].message.is_empty() == preface.is_empty()
}

expect parse(git_mail("[PATCH] Mend x[1/2]", git_diff("x.c")).repeat(2)).series_label(1)
  == "patch 2"

expect parse(git_diff("x.c") + git_diff("x.c")).series_label(1) == "patch 2"

fn derived(verb: Str, from: Str, to: Str) -> Text {
  "diff --git a/{from} b/{to}\n{verb} from {from}\n{verb} to {to}\n--- a/{from}\n+++ b/{to}\n{one_hunk}"
}

test "a file that's changed again under another old name begins another patch" {
  expect parse("--- x.orig\n+++ x\n{one_hunk}".repeat(2)).series_label(1) == "patch 2"
  expect parse(git_diff("x.c") + derived("rename", "x.c", "y.c")).series_label(1) == "patch 2"
}

test "one patch can name a file twice" {
  replaced_by_link =
    "diff --git a/x b/x\ndeleted file mode 100644\ndiff --git a/x b/x\nnew file mode 120000\n"
  expect parse(replaced_by_link).series_label(1) is none
  expect parse(git_diff("x.c") + derived("copy", "x.c", "y.c")).series_label(1) is none
  expect parse(derived("rename", "p", "q") + derived("rename", "q", "p")).series_label(1) is none
}

test "a backport that names its upstream commit keeps its number in the series" {
  message = "commit {commit_hash} upstream."
  series =
    mailed_patch("PATCH 6.1 12/40", message, "x") + mailed_patch("PATCH 6.1 13/40", message, "y")
  expect series_labels(series) == ["patch 12/40", "patch 13/40"]
}

test "a log with short hashes has a patch for each commit" {
  expect series_labels("c574791 One\n{git_diff("x")}890f8ac Two\n{git_diff("y")}")
    == ["patch 1", "patch 2"]
}

test "a log below a cover letter isn't taken for part of it" {
  commit = "commit {commit_hash}\nAuthor: Ada\n\n{git_diff("x")}\n"
  expect series_labels("Subject: [PATCH 00/12] Cover\n\n{commit}{commit}") == ["patch 1", "patch 2"]
}

test "joining patches loses none of their words, and adds nothing to git's own" {
  plain = "It was bent.\n\n{git_diff("x")}"
  expect parse(join_series([plain, plain])).mails
    == List.filled(2, Mail { message: "It was bent." })
  mailed = mailed_patch("PATCH", "", "x")
  expect join_series([mailed, mailed]) == mailed + mailed
}

// Lines that people write in a commit's message.
table Remark   | text: Str {
  plain        | "It was bent."
  blank        | ""
  upstream     | "commit c5747912689b8307ca1a60d2e5e3f4f0141c6667 upstream."
  quoted_log   | "commit c5747912689b8307ca1a60d2e5e3f4f0141c6667\nAuthor: Bo"
  since        | "From c5747912689b8307ca1a60d2e5e3f4f0141c6667 on, it was bent."
  short_hash   | "c574791 bent it."
  other_author | "From: Bo <bo@example.org>"
}

test "a mailed patch goes by its own number, whatever is said around it" (
  first: (List<Remark>, List<Remark>),
  second: (List<Remark>, List<Remark>),
  is_numbered: Bool,
) {
  var series = "", expected = List<Text>()
  for index, (message, footer) in [first, second] {
    tag = if is_numbered { "PATCH {index + 4}/9" } else { "PATCH" }
    series.add(mailed_patch(tag, message.map(line => line.text).join("\n"), "f{index}"))
    for line in footer { series.add("{line.text}\n") }
    expected.push(if is_numbered { "patch {index + 4}/9" } else { "patch {index + 1}" })
  }

  expect series_labels(series) == expected
}

// What a message may quote from another mail.
table Quotation | text: Str {
  words         | "This mends what Bob reported in:"
  subject       | "Subject: [PATCH 1/2] Speed it up"
  cover         | "Subject: [PATCH 0/2] Cover"
  headers       | "From: Bo <bo@example.org>\nSubject: [PATCH v3 7/8] Speed it up"
  commit        | "commit c5747912689b8307ca1a60d2e5e3f4f0141c6667"
  short_hash    | "c574791 bent it."
  signature     | "--\n2.39.5"
  binary        | "Binary files a/x and b/x differ"
  diff          | "diff --git a/x b/x\n--- a/x\n+++ b/x\n@@ -1 +1 @@\n-a\n+b"
}

test "in a series from git, each file is under its own mail's number, whatever is quoted" (
  messages: (List<Quotation>, List<Quotation>, List<Quotation>),
  is_signed: Bool,
) {
  var series = "", expected = List<Text>()
  for number, message in [messages.0, messages.1, messages.2] {
    series.add(git_mail("[PATCH {number}/2] A", ""))
    for quotation in message { series.add("{quotation.text}\n\n") }
    expected.grow_by(message.count(it => it is :binary | :diff), "patch {number}/2")
    if number > 0 {
      series.add("---\n{git_diff("w")}{git_diff("x")}")
      expected.grow_by(2, "patch {number}/2")
    }

    if is_signed { series.add(git_signature) }
  }

  expect series_labels(series) == expected and parse(series).mails.size == 3
  expect series_labels(series.replace("\n", "\r\n")) == expected
}

test "a patch that quotes even git's own first line keeps its number, and an empty one its place" {
  quotation = "{from_line()}From: Bo\nSubject: [PATCH 1/3] Speed it up"
  series = mailed_patch("PATCH 1/3", "", "x")
    + mailed_patch("PATCH 2/3", "", "x").replace(git_diff("x"), "")
    + mailed_patch("PATCH 3/3", "As in:\n\n{quotation}", "x")
  expect series_labels(series) == ["patch 1/3", "patch 3/3"]
  expect parse(series).mails[2].message == "As in:\n\n{quotation}"
  expect series_labels(series.replace(quotation, "").replace("-- \n2.39.5\n", ""))
    == ["patch 1/3", "patch 3/3"]
}

test "another mail can still follow one from git" {
  signature = each(git_signature, "")
  first = mailed_patch("PATCH 1/2", "", "x").replace(git_signature, signature)
  second = "From: Bo\nSubject: [PATCH 2/2] B\n\n---\n{git_diff("y")}{signature}"
  expect series_labels(first + second) == ["patch 1/2", "patch 2/2"]
  expect series_labels(first + git_diff("x")) == ["patch 1/2", "patch 2"]
  expect series_labels(join_series([first, "See below.\n\n{second}"])) == ["patch 1/2", "patch 2/2"]
}

// What can stand below a cover letter's "Interdiff" line.
table Difference | text: Str {
  edit_git       | "diff --git a/x b/x\n--- a/x\n+++ b/x\n@@ -1 +1 @@\n-a\n+c"
  edit_plain     | "--- a/y\n+++ b/y\n@@ -1,2 +1 @@\n-- \n Subject: [PATCH 2/2] B"
  rename         | "diff --git a/p b/q\nrename from p\nrename to q"
  binary         | "Binary files a/p and b/p differ"
  lone_file      | "Only in b: z"
  damaged        | "@@ -1,9 +1,9 @@\n-a\n86400000 * days"
  merge          | "@@@ -1 -1 +1 @@@"
  blank          | ""
}

test "an interdiff adds nothing to a series but its cover letter's text" (
  differences: List<Difference>,
  has_other_diff: Bool,
) {
  (start, signature) = each((from_line(), each(git_signature, "")), (Text(""), ""))
  cover = "{start}From: Ada\nSubject: [PATCH v2 0/2] Cover\n\nHello.\n{if has_other_diff { git_diff("o") } else { "" }}\n"
  patches = [1, 2]
    .map(n => "{start}From: Ada\nSubject: [PATCH v2 {n}/2] A\n\n{git_diff("x")}{signature}")
    .join("")
  interdiff =
    "{each("Interdiff:", "Interdiff against v1:")}\n{differences.map(it => "{it.text}\n").join("")}"

  plain = parse(cover + signature + patches)
  patch = parse(cover + interdiff + signature + patches)
  expect patch.files == plain.files and patch.hunks == plain.hunks
  expect patch.mails[1..] == plain.mails[1..]
  expect patch.mails[0].has_strays()
    == differences.any(it => it.text.contains("@@ -1") and it != :merge)
  if patch.mails[0].has_strays() {
    expect patch.mails[0].unfolded.map(line => "{line.text}\n").join("").contains(interdiff)
  }
}

test "any other diff is read as one, in a cover letter or below a patch's \"Interdiff\" line" {
  first = mailed_patch("PATCH 1/2", "Interdiff:", "x")
  cover =
    mailed_patch("PATCH 0/2", each("See the Interdiff:", "Interdiff against v1 is gone."), "x")
  expect series_labels(cover + first) == ["patch 0/2", "patch 1/2"]
}

test "each commit of a log is one patch, however its hash is written" (
  first: Set<u8>,
  second: Set<u8>,
  digits: u8,
) {
  short = commit_hash[..7 + Int(digits) % 34]
  heading = each(
    "{short} Mend it\n",
    "\ncommit {short}\nAuthor: Ada\n\n    Mend it\n\n",
    "\ncommit {short} (tag: v2)\nAuthor: Ada\n\n    Mend it\n\n",
  )
  var log = "", expected = List<Text>()
  for index, files in [first, second] {
    log.add(heading + git_diff("only{index}"))
    for file in files { log.add(git_diff("f{file}")) }
    expected.grow_by(files.size + 1, "patch {index + 1}")
  }

  expect series_labels(log) == expected
}

test "a series' version is that of its first subject" {
  second = mailed_patch("PATCH v3 2/2", "", "y")
  expect parse(mailed_patch("PATCH v2 1/2", "", "x") + second).version() == "v2"
  expect parse(mailed_patch("PATCH 1/2", "", "x") + second).version() is none
  expect parse(git_diff("x") + second).version() == "v3"
}
