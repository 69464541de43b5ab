import test_tabs { BrowserTab, css, open_tab }
import ./rules/hunk { Change, Line }
import ./rules/notes { Excerpt, Place, Quoted }
import ./rules/parse { parse }
import ./rules/patch { Patch, Paths }
import ./rules/reading { Reading, latest_edition }

pub const sample_title = "Refund storm-bound sailings in full"

// This has one changed line, and no stray changes.
pub const one_line_patch = "--- a/a.c\n+++ b/a.c\n@@ -1 +1,2 @@\n one\n+ok = check(user)\n"

// A mail program has wrapped the end of the last line onto one of its own.
pub const wrapped_patch = "{one_line_patch}|| is_guest(user);\n"

// What `git diff --word-diff` writes for a change in indented code.
pub const word_diff = """
  --- a/pay.py
  +++ b/pay.py
  @@ -4,3 +4,3 @@ def pay(user, amount):
      c = 3
      if [-user.is_admin:-]\{+user.is_guest:+}
          send(amount)

  """

// The window is tall enough for all of the sample's rows to be drawn.
pub fn open_sample() -> BrowserTab {
  tab = open_tab("/")
  tab.resize(1280, 2600)
  tab.click("Try a sample patch")
  tab
}

pub fn read_everything(tab: BrowserTab) {
  for path in ["ferry/bookings.py", "ferry/refunds.py", "tests/test_refunds.py", "docs/fares.md"] {
    tab.click("Read all of {path}")
  }
}

pub fn open_patch(text: Str) -> BrowserTab {
  tab = open_tab("/")
  tab.paste("Patch", text)
  tab.click("Start reviewing")
  tab
}

pub fn total(tab: BrowserTab) -> Text { tab.texts(css(".total")).join("") }
pub fn selection(tab: BrowserTab) -> Text { tab.texts(css(".bar output")).join("") }
pub fn checklist(tab: BrowserTab) -> List<Text> { tab.texts(css(".checklist li > span")) }

// Drags from one line to another, as in `select(tab, "a.c", "old line 3", "new line 4")`.
pub fn select(tab: BrowserTab, path: Str, from: Str, to: Str) {
  tab.hover("Select {path}, {from}")
  tab.pointer_down()
  tab.point_at("Select {path}, {to}", 10.0, 10.0)
  tab.pointer_up()
}

// Comments on whatever is selected.
pub fn write(tab: BrowserTab, kind: Str, text: Str) {
  tab.click(kind)
  tab.paste("Comment", text)
  tab.click("Save comment")
}

pub fn copied_reply(tab: BrowserTab) -> Text {
  tab.click("Copy reply")
  tab.copied() else panic("nothing was copied")
}

pub fn reply_of(tab: BrowserTab) -> Text {
  tab.click("Finish review")
  text = copied_reply(tab)
  tab.click("Back to the patch")
  text
}

pub fn give_next(tab: BrowserTab, text: Str) {
  tab.click("Next version")
  tab.paste("Patch", text)
  tab.click("Start reviewing")
}

pub fn patch_for(path: Str) -> Text {
  "--- a/{path}\n+++ b/{path}\n@@ -1,3 +1,3 @@\n one\n-two\n+TWO\n three\n"
}

pub const one_hunk = "@@ -1 +1 @@\n-a\n+b\n"

// The smallest diff, as `diff -u` writes it and as git does.
pub fn plain_diff(path: Str, hunk: Str = one_hunk) -> Text { "--- a/{path}\n+++ b/{path}\n{hunk}" }

pub fn git_diff(path: Str, hunk: Str = one_hunk) -> Text {
  "diff --git a/{path} b/{path}\n{plain_diff(path, hunk: hunk)}"
}

pub const commit_hash = "c5747912689b8307ca1a60d2e5e3f4f0141c6667"
pub const git_signature = "-- \n2.39.5\n\n"

pub fn from_line(hash: Str = commit_hash) -> Text { "From {hash} Mon Sep 17 00:00:00 2001\n" }

// A mail as `git format-patch` writes it. `body` is all that's below its headers.
pub fn git_mail(subject: Str, body: Str, hash: Str = commit_hash) -> Text {
  "{from_line(hash: hash)}From: Ada <ada@example.org>\nSubject: {subject}\n\n{body}"
}

pub fn quoted(text: Str, mark: Str = "> ") -> Text {
  text.lines().map(line => "{mark}{line}\n").join("")
}

// A patch that creates n.c, with a line for each word.
pub fn new_file(words: Str) -> Text {
  lines = words.words().list().map(word => "+{word}\n")
  "--- /dev/null\n+++ b/n.c\n@@ -0,0 +1,{lines.size} @@\n{lines.join("")}"
}

// Only a saved review can have a hunk that changes nothing.
pub fn reading_for(a_hunk_changes_nothing: Bool) -> Reading {
  if a_hunk_changes_nothing { :saved(latest_edition) } else { :fresh }
}

// A hunk to generate. It has so few paths and words to choose from that they often repeat.
pub data Sketch { is_renamed: Bool, lines: List<(Change, Bool)> } where 1 <= lines.size <= 8

pub fn Sketch.markers(self) -> Str {
  if @is_renamed { "--- a/x\n+++ b/y\n" } else { "--- a/x\n+++ b/x\n" }
}

pub fn Sketch.rows(self) -> List<Text> { @lines.map(((change, word)) => "{change.sign}{word}") }

// It ends with a binary file, so that it's a patch even if it has no hunks.
pub fn sketched(hunks: [Sketch]) -> Patch {
  var text = ""
  for position, sketch in hunks {
    old_count = sketch.lines.count(line => line.0 != :added)
    new_count = sketch.lines.count(line => line.0 != :removed)
    text.add("{sketch.markers()}@@ -{position + 1},{old_count} +{position + 1},{new_count} @@\n")
    text.add("{sketch.rows().join("\n")}\n")
  }

  changes_nothing = hunks.any(sketch => sketch.lines.all(line => line.0 == :unchanged))
  parse("{text}Binary files a/p and b/p differ\n", reading: reading_for(changes_nothing))
}

// The added line of `patch_for("b.c")`, in an earlier version.
pub fn outdated_place(version: Text?, rank: Int) -> Place {
  :outdated(Excerpt {
    version,
    rank,
    paths: Paths { old_path: "b.c", new_path: "b.c" },
    citation: "b.c, new line 2",
    lines: [Quoted { old_number: none, new_number: 2, line: Line { change: :added, text: "TWO" } }],
  })
}
