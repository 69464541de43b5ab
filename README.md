# Patch Review Notebook

This is a web page for reviewing a patch that came by email. You paste the patch, comment on its
lines and tick off the changes that you've read. The page then writes your reply, which quotes just
the lines that you commented on, with the right old and new line numbers. It has no server, so your
reviews stay in your browser.

## Running it

You need Stet, and Node 22.15 or later. Run this in the project's folder, and open the address that
it prints:

    stet run --watch

`stet test` runs the tests, which also need Chromium, and `stet prove` checks the proofs.
`stet release` writes the finished site to site/dist. Stet's pages are experimental, and this one
has only been tried in Chromium.

## An example

```diff
--- a/fares.py
+++ b/fares.py
@@ -1,3 +1,3 @@
 def fare(age):
-    if age < 16:
+    if age < 12:
         return 0
```

1. Paste that patch into the box, and click "Start reviewing".
2. Click the number of the green line, and then "Question". Type `Why 12?`, and click "Save comment".
3. Tick "File read".
4. Click "Finish review", pick "Approve", and click "Copy reply".

This is now on your clipboard:

```text
Approved (1 question).
I've read every changed line.

In fares.py, new line 2:
>   2 +    if age < 12:

Question: Why 12?
```

For a larger one, click "Try a sample patch". It has a bug hidden in a block that moved. In any
review, `?` lists the keys.

## What is proved, and what is only tested

These are proved, for every patch once it has been read:

- Every comment cites the right file, side and line numbers.
- A block counts as moved only when its text matches apart from indentation. Each block that the
  search proposes has to pass a proved check.
- A review can't be approved while a changed line or stray changes are unread, or a blocking
  comment is open.
- The reply owns up to each file that you skipped.
- A patch's next version starts with no approval, with ticks only on lines that you ticked before,
  and with each open comment once.

The rules below say exactly how far that goes. A rule that begins **Proved** is proved, and one that
begins **Checked** is checked by the compiler. **Every other rule is only tested.**

The proofs don't rule out a crash. Three jobs around them are only tested, so a slip there could
break any rule:

- Reading the pasted text is only tested: its paths, its hunks' headers, which lines are changed, and
  where each patch of a series begins. "Limits" has texts that are misread.
- It's only tested that the page hands each rule the right review, and saves what it gives back.
- Drawing the page is only tested, including the counts and that Approve is disabled.

The tests also run the example above, follow a reply's citations into whole files, and try reloads,
two tabs, a phone's screen and patches of 20,000 lines.

## The rules

### Taking a patch

- You can paste or drop what `git diff`, `git format-patch` or `diff -u` writes. It can be a whole
  series, or be quoted with `>`. Pasting the same text again opens the review that it already has.
- **Proved:** a hunk is accepted only if it has as many old and new lines as its header says, and
  it's numbered from where the header says that it starts.
- A hunk that was cut short, or wrapped above its file's last line, is refused with the line at
  fault. So are a merge's combined diff and an email's encoded source.
- **Proved:** a new text is accepted only if each of its hunks has an added or removed line.
- That refuses a word diff, at the first such hunk's header. If the hunk doesn't fit its header
  either, and has no marks such as `[-old-]` or `{+new+}`, it's refused as damaged instead.
- A path loses a prefix of one letter, such as `a/`, and keeps a longer one.
- A binary file's two paths share one line. They're told apart, whatever they hold, if they're the
  same apart from their first folder.
- In a mail with no `diff --git` line, `Only in DIR: NAME` is listed as the file DIR/NAME.
  Such lines can be a patch by themselves, but not if the only diffs beside them can't be read. In a
  cover letter, they're just text.
- On a phone, a message's plain paragraphs flow. Lists, quotations, trailers, and indented or fenced
  lines keep their breaks.

### The mails of a series

Each mail, commit or dropped file is a patch, if it has a diff. It goes by the number in its subject,
or else by its place among the patches. A cover letter is a mail numbered 0. These rules say where
one mail or commit ends and the next begins:

1. Git's "From" line, with its hash, begins a mail. Each dropped file is given one.
2. Such a mail goes by the subject in its own headers, whatever its message quotes. If it has one,
   nothing ends the mail before its signature, or else before its own diff has begun. With neither,
   it lasts until git's next "From" line, which a numbered patch passes over if a signature follows.
3. Below a diff, any mail's or commit's heading begins the next. A long number that's directly below
   a hunk isn't taken for a hash, unless the commit above began with one too.
4. Above a diff, a "Subject: " line with a number such as 1/2 begins the next mail if a blank line
   comes before it or its headers, even if it was only quoted. A "commit" line with a hash begins the
   next too, except in a mail that has a subject and isn't a cover letter.
5. A cover letter's interdiff is text outside the diff, from the line "Interdiff:" or "Interdiff
   against ...:" to the next mail's or commit's header. So its hunks are stray changes, with one
   tick. Any other diff in a cover letter is read like a patch's.
6. Where diffs are pasted together, the next patch begins at the first file that's changed again.

In a series, the list of files shortens a path's folders before its name.

### Selecting and citing lines

- You select lines by dragging, with Shift, or by tapping two line numbers. `H` and `L` pick a column
  of the split view. A selection stays within one hunk, and it's checked at run time that it's in
  the patch.
- **Proved:** if a hunk's header is right about a file, each line's number leads to that line in it.
- **Proved:** a citation, such as "a.c, new lines 4-6", takes in every selected line and no other. It
  names the sides that the selection changes, or both if it changes neither, or the one column that
  was selected. Each side has the path that the file has there.
- In a series, a citation names its patch too, as in "(patch 2/2)".

### Writing a comment

- From when a comment's form opens, or you go back into it, no key runs a shortcut, not even Ctrl+K.
  What you type goes into the comment, wherever in the form you've clicked and however the window is
  resized.
- The shortcuts are back once you save, discard, reload, or leave the form by Tab or a click outside.
- Ctrl+Enter saves, Escape discards, and Space or Enter presses a button that you've reached by Tab.
- **Checked:** only a comment's form and buttons can change it.

### Moved blocks

- **Proved:** a block counts as moved only if it was removed at one end and added at the other, and
  each pair of lines differs in nothing but leading spaces and tabs.
- **Proved:** a block has at least two lines that aren't blank, and twenty letters or digits. It stays
  in one patch of a series, and no line is in two blocks. A line is taken to have moved just when
  it's in a block.
- The search finds the blocks that are there, and they're drawn in purple. Any character outside
  ASCII counts as a letter.
- **Proved:** a comment is placed on its own lines, on the other end of each one that moved, and on no
  others.
- An edited line between two halves of a block is flagged as "Changed on the way", if each half is a
  block by itself, at most three lines lie between them, and none was put in or taken out.
- Each end of a block has to be read, since code can mean something else in its new place.
- Pasted line endings are kept, so that a change in them isn't taken for a move.

### Ticking what you've read

- Nothing is read until you say so, by line, hunk or file. "Next unread" and `U` select the next
  unread change, and `R` ticks it and goes on.
- **Proved:** ticking a selection or a file ticks just its changed lines, and changes no comment.
  Opening a review, writing or deleting a comment and picking a verdict change no tick.
- **Checked:** only the tick boxes and the commands for reading can tick a line.

### Stray changes

Stray changes are text outside the diff that may hold a change. Two kinds of line there are stray:

- One that, after any spaces, tabs and `>`, begins with `@@ -` and a digit, or is a context diff's
  range, such as `*** 1,3 ****` or `--- 1 ----`.
- One directly below a hunk that isn't blank, a signature's two dashes, an "Only in" line, or the
  start of another file, mail or commit.

**Proved:** a mail needs a tick just when one of its lines outside the diff is stray, and then they're
all kept to be shown. Gathering those lines, and telling which are stray, is only tested.

That text is shown line for line, headers too and on a phone too, with the stray lines marked and one
tick for the mail. It isn't a changed line, and no other tick sets it. The checklist leads to it, and
so do `U` and "Next unread" once every line is read.

### Lost hunks

The lines passed over above each hunk are counted, from the previous hunk or the file's start. If the
two sides' counts differ, or one is negative, the page says at that file that its line numbers don't
add up, and the reply says so once for its path. The headers' numbers are still cited, and approval
isn't held back, since people trim patches by hand.

**Proved:** in a file that isn't picked for that warning, each hunk's new numbers differ from its old
by just what the hunks above it add and remove. Where an empty side starts is only tested.

### Skipping a file

- Each file with changed lines has "Skip" in its header, and then "Undo skip". The header and the list
  of files mark it. In a series, a skip is for one patch's file.
- A skipped file can be ticked and commented on, and its comments are in the reply.
- **Proved:** a skip, or undoing one, changes that file's mark and nothing else. Opening a review,
  ticking, commenting and picking a verdict change no skip.
- **Checked:** only a file's "Skip" button can skip it, or undo that.
- Its lines, ticked or not, drop out of the count at the top, the bar below it, the checklist, the
  list of reviews and the reply's figures. `R` still ticks those that are selected.
- **Proved:** "Next unread" never picks a line of a skipped file. It finds no line just when every
  other file's changed lines are ticked.
- **Proved:** approval still needs its lines to be ticked.
- Once they're the only unread ones, the checklist says so, and leads to the first such file.
- **Proved:** both forms of reply say of each skipped file, by its new path and in the files' order,
  "This review doesn't cover docs/fares.md, which I skipped." Neither then says that you've read every
  changed line.
- The reply gives figures instead, even "43 of 43" or "0 of 0". It calls no other file skipped, and
  in a series it names the patch, as in "a.c (patch 2/2)".

### The verdict

- **Proved:** a review can be approved exactly when every changed line and every mail's stray changes
  are ticked, every blocking comment is resolved, outdated or not, and the one being written isn't a
  blocking comment with words. Otherwise neither its verdict nor its badge in the list of reviews is
  an approval, even if it was approved before.
- A binary file, a bare rename, a change of mode and an "Only in" file have no lines, so they don't
  hold back approval.
- **Proved:** only picking a verdict can give an approval.
- **Checked:** only the verdict's buttons can pick one.
- Once unticking or an objection has withdrawn an approval, you have to give it again, even if that
  objection is discarded unsaved.
- Until you pick a verdict, the selected one follows your comments. Picking that one counts like any
  other, and opening the dialog picks nothing.

### The reply

- You can copy or download it, as an email or as Markdown. That choice and your name are remembered.
- **Proved:** its verdict is "Approved", and your name is signed if you gave one, just when you chose
  to approve. It says that you've read every changed line only if each is ticked, and directly below
  that it owns up to any unticked stray changes.
- Otherwise it gives figures, as in "I've read 17 of 45", or says that there were no changed lines.
- Its notes on files come in the files' order. It says that it doesn't cover a binary file, an "Only
  in" file, or one whose git header shows changed lines that aren't in the patch.
- **Proved:** it has an entry for each open comment, which begins with its citation. The lines that
  are picked to quote are just the selected ones, in order and with their own numbers.
- An entry has those lines, your words and their kind: a question, a nitpick or a blocking comment.
  Resolved and unsaved comments are left out.
- In Markdown, a citation is set as code, and so is the path in each note on a file, with any
  "(patch 2/2)" outside it.
- A line break or a direction mark inside a path or a quoted line is written out, as `<U+202E>`.

### The next version of a patch

"Next version" takes a pasted or dropped patch, and opens a new review of it. It refuses a text that
has a review already, and offers to open that. An unsaved comment with words has to be saved or
discarded first.

- **Proved:** a line's *partner*, which is the same line in the other version, is found exactly like
  this. Only files with the same old and new paths are compared, across all the patches of a series.
  Line numbers, patch numbers and hunks' headings are ignored. Lines are equal if their signs, exact
  text and line endings are. A line has a partner if its whole hunk occurs exactly once in each
  version, or if it occurs exactly once in each with the same lines directly above and below. A
  hunk's edge equals only an edge.
- **Proved:** a changed line starts as read just when its partner was ticked. So you did tick that
  very sign and text in that file. It's new just when it has no partner.
- **Proved:** each open comment comes along once, with its kind and words. If all the lines from its
  first to its last have partners, still consecutive in one hunk, it goes on those and keeps its
  column. Otherwise it's *outdated*, for good.
- **Proved:** no resolved comment, verdict, skip or tick for stray changes comes along.
- The opening words don't come along either.
- **Checked:** only the box that takes a patch can carry ticks and comments over.
- A new line is marked, even once it's read. The top counts those, and the comments that came along
  or were outdated, as they came.
- Each file unfolds the previous version's changed lines that have no partner, with the numbers that
  they had, and they need no tick. If several patches change the file, it does so in each, under the
  name of the patch that the lines were in. Paths that left are named at the top, and unfold likewise.
- **Proved:** an outdated comment is placed on no lines. It keeps the citation, the quoted lines and
  the version's name that it had. Its entry gives those, has no "Moved code" line, and comes last.
- It shows at the top of the first file with its paths, or else of the review, and can be changed
  and counts like any other. In the reply, the oldest version's come first, in their former order.
  Each begins "In an earlier version (v2), ", or "In an earlier version, " if that had no name.
- A version's name is a "v" and a whole number in the brackets of its first subject, as in "[PATCH
  v2]", "[PATCHv2]" or "[RFC,V2,1/3]". Brackets inside a title don't count. The list of reviews shows
  it beside the title.
- The two reviews link to each other. A review can have several next versions, and the list marks it
  as superseded for as long as one of them is kept.
- Changing or deleting either review leaves the other's ticks, comments and verdict alone. What's new
  and what unfolds outlast the earlier one.

### Saved reviews

- A review is saved with its ticks, skips, comments and verdict.
- One from before the rules on binary paths, a mail from git and an interdiff keeps the reading that
  it had. To have its text read afresh, delete it and paste the text again.
- No newer rule refuses a saved review. One of a word diff opens with nothing to tick in such a hunk,
  and one of a cover letter alone keeps its "Only in" files.
- A review whose saved notes can't be read doesn't open, so that they aren't written over, and isn't
  listed as approved.
- **Proved:** a review is deleted only after a yes in a dialog.

## Limits

**In reading a patch**

- A hunk that lost a line is accepted if the text is still a valid patch: when an empty line follows
  it, or the next file's `---` and `+++` with no timestamp and a hunk whose numbers happen to fit.
  Its numbers, or that file's name, are then wrong.
- What `git format-patch --attach` writes is refused, since its closing line looks like more of the
  last hunk. So is decoded text whose header still says quoted-printable.
- A binary file's paths that differ by more than their first folder are cut at the first " and ", or
  in git's header at the first " b/" or else the first space. A name that holds those is misread.
- With long prefixes, such as `old/` and `new/`, an empty new file is named by both paths.
- An "Only in" line is just text if it's translated. Where such lines count, a sentence such as "Only
  in rare cases: a full disk." is a file too.

**In a series**

- A mail from git can still be split if its message quotes git's own "From" line, flush left, in a
  cover letter, in a patch with no number or no signature, or below a quoted diff. A patch with no
  signature can also be split below a diff that it quotes, unless its first `---` line comes later.
- A mail from git with no signature takes in a signed mail that's pasted below it without git's
  "From" line.
- Words above a mail's `From:` can hide its subject.

**Changes that can go unnoticed**

- These aren't seen as stray changes: code with no hunk's header or range, such as the output of
  `diff` without `-u` or `-c`; a diff that's quoted with another mark than `>`; what's wrapped off a
  hunk with a blank line between; and a wrapped line that reads like the start of a file, mail or
  commit, such as "Subject: x" or "deadbeef".
- A submodule's log, and `diff -r`'s line on a file that became a folder, may get no tick or note.
- Lost hunks aren't seen if they were a file's last, or added as many lines as they removed. Nor is
  a lost file.
- Blank lines count among the three that "Changed on the way" allows, so an edit with two on each
  side isn't flagged.
- Line endings aren't kept for text that's dragged into the box, or cut from it and pasted back.

**In a next version**

- Some lines have no partner though the author left them alone: the neighbors of a line that was
  changed, put in or taken out; a line at a hunk's edge, if that edge moved; one that repeats with the
  same neighbors, in a hunk that changed; and all of a hunk that occurs twice under the same paths.
- No line has a partner if either of its file's paths is different, even by a folder's name in
  `diff -r`, or if it went to another file.
- A partner can be far from where it was, in another function or another patch of the series, and it
  keeps its tick. Messages, modes and binary files aren't compared.

**On the page**

- `R` ticks up to 20 lines, even if they wrap off the screen.
- Narrowing the window to a phone's layout goes back to the top, unless a comment is being written.
- A line stays selected after its comment is saved, so the next tap in that hunk selects a range.
- If two tabs change one review at the same moment, the later save wins, which can lose a comment.

## The code

In site/src, rules has the rules and their claims, with no vars or views. state has what the page
remembers, and views has what it draws. Tests lie beside their subjects, and share helpers.tests.

- rules/series.stet decides where each mail ends, by the numbered rules above.
- state/typing.stet says how a comment's form is entered and left.
- rules/reading.stet lists the parser's rules that a saved review is let off. Notes are saved by the
  positions of their lines, files and mails, so a change that moves those needs a new `Edition` there.
  state/notebook.tests opens reviews from January 2027 to test that.

Going back to an older build can cost saved work. Comments are upgraded as they're read, so a page
from before "Next version" can't open them once they've been saved again. A page from before "Skip"
drops a review's skips when it saves its notes, and one from before editions reads every review by
the first.

The page uses Stet's look, panes, tree_view, uploads, icons, dialog, toasts, tabs, tooltips and
shortcuts, and the viewers' syntax colors. It does without these:

- **diff_view and code_view** can't select ranges, or put a tick or a comment on a line.
- **The viewers' patch reader** never refuses a damaged hunk, so it's used only for colors.
- **data_table** is for records to sort and filter, which a patch's lines aren't.
