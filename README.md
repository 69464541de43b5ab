# Patch Review Notebook

A web page for reviewing a patch that came by email. Paste it, comment on its lines, tick off what
you've read, and copy a reply with the right old and new line numbers. There's no server, and
reviews are saved in your browser. It's written in Stet, whose pages are experimental, and has only
been tried in Chromium.

    stet run --watch    # serves the page, and prints its address
    stet test           # needs Node 22.15 or later, and Chromium
    stet prove
    stet release        # writes the site to site/dist

## Using it

1. **Paste or drop a patch** from `git diff`, `git format-patch` or `diff -u`. It can be a whole
   series, or be quoted with `>`. Or try the sample, which has a bug hidden in a block that moved.
2. **Select lines** by dragging or with Shift, or tap two line numbers. Write a question, a nitpick
   or a blocking comment.
3. **Tick what you've read,** by line, hunk or file. `U` selects the next unread change, `R` ticks
   it and goes on, `H` and `L` pick a column of the split view, and `?` lists the other keys.
   Skip a file that you don't mean to read.
4. **Finish the review.** Pick a verdict, and copy or download the reply, as an email or Markdown.
5. **Go on to the next version** when it comes. Your ticks and open comments come along.

Moved blocks are purple, and a comment on one shows at both ends. An edited line between two halves of
one is flagged as "Changed on the way", if each half is a block by itself, at most three lines lie
between them, and none was put in or taken out.

## The rules

The proofs are about the rules themselves, and don't rule out a crash. Three jobs around them are
only tested, so a slip there could break any rule below:
- **Reading the pasted text:** its paths, its hunks' headers, which lines are changed, and where each
  patch of a series begins. "Limits" has texts that are misread.
- **Using the rules:** that the page hands each one the right review, and saves what it gives back.
- **Drawing the page,** including the counts and that Approve is disabled.

The tests also try reloads, two tabs, a phone's screen and patches of 20,000 lines.

**Every comment cites the right file, side and line numbers.**
- Proved: if a hunk's header is right about a file, each line's number leads to that line in it.
- Proved: a hunk is accepted only if it has as many old and new lines as its header says, and it's
  numbered from where the header says that it starts.
- Proved: a citation, such as "a.c, new lines 4-6", takes in every selected line and no other. It
  names the sides that the selection changes, or both if it changes neither, or the one column that
  was selected. Each side has the path that the file has there.
- Proved: the reply has an entry for each open comment, which begins with its citation. The lines
  that are picked to quote are just the selected ones, in order and with their own numbers.
- Proved: an outdated comment, whose lines couldn't be matched in a later version, keeps the citation,
  the quoted lines and the version's name that it had. Its entry gives those, and comes last.
- Only tested: that an entry has your words and their kind, how its quoted lines are laid out, the
  "patch 2/2" or "v2" that it names, and the order among outdated comments. One test follows a
  reply's citations into whole files.
- Tested, and checked at run time: that what the pointer or the keys select is in the patch.

**A block counts as moved only when its text matches apart from indentation.**
- Each block that the search proposes is checked, on every search. It's proved that a block passes
  only if it was removed at one end and added at the other, and each pair of lines differs in
  nothing but leading spaces and tabs.
- Proved: a block has at least two lines that aren't blank, and twenty letters or digits. It stays
  in one patch of a series, and no line is in two blocks. What counts as a letter is only tested.
- Proved: a line is taken to have moved just when it's in one of those blocks.
- Proved: a comment is placed on its own lines, on the other end of each one that moved, and on no
  others. An outdated one is placed on none.
- Only tested: that the search finds the blocks that are there, and that pasted line endings are
  kept, so that a change in them isn't taken for a move. They aren't kept for text that's dragged
  into the box, or cut from it and pasted back.

**Approval isn't offered while a changed line is unread, stray changes are unticked, or a blocking
comment is open, saved or not.** Stray changes are text outside the diff that may hold a change.
- Proved: a review can be approved exactly when every changed line and every mail's stray changes
  are ticked, every blocking comment is resolved, outdated or not, and the one being written isn't a
  blocking comment with words. Otherwise neither its verdict nor its badge in the list of reviews
  is an approval, even if it was approved before. A skipped file is no exception.
- Proved: a text is accepted as a new review, or a next version, only if each of its hunks has an
  added or removed line. Which line the refusal gives is only tested.
- Proved: a mail needs a tick just when one of its lines outside the diff is stray, and then they're
  all kept to be shown. Gathering those lines, and telling which are stray, is only tested.
- Proved: ticking a selection or a file ticks just its changed lines, and changes no comment. Opening
  a review, writing or deleting a comment and picking a verdict change no tick. Only picking a verdict
  can give an approval.
- Checked by the compiler: only the tick boxes and the commands for reading can tick a line, only
  the verdict's buttons can pick a verdict, and only a comment's form and buttons can change it.
  Only the box that takes a patch can carry ticks and comments over.
- Proved: the reply's verdict is "Approved", and your name is signed if you gave one, just when you
  chose to approve. It says that you've read every changed line only if each is ticked, and directly
  below that it owns up to any unticked stray changes.
- Only tested: the figures in "I've read 17 of 45", when the reply says that there were no changed
  lines, and that an approval stays withdrawn once an unsaved blocking comment is discarded.

**Skipping a file changes no tick or comment, and the reply names just the skipped files.**
- Proved: a skip, or undoing one, changes that file's mark and nothing else. Opening a review, ticking,
  commenting and picking a verdict change no skip, and a next version starts with none.
- Checked by the compiler: only a file's "Skip" button can skip it, or undo that.
- Proved: both forms of reply say "which I skipped" of each skipped file, by its new path and in the
  files' order. With a file skipped, neither says that you've read every changed line.
- Proved: "Next unread" never picks a line of a skipped file. It finds no line just when every other
  file's changed lines are ticked.
- Only tested: that the reply calls no other file skipped, that the lines which "Next unread" picks
  are unread, the figures, and that older reviews open with nothing skipped.

**A new version starts with no approval, with ticks only on lines that you ticked before, and with
each open comment once.** A line's partner is the same line in the other version.
- Proved: lines are matched exactly as "Partners" says below.
- Proved: a changed line starts as read just when its partner was ticked. So you did tick that very
  sign and text in that file, though perhaps elsewhere in it. A changed line is new just when it has
  no partner. No verdict and no tick for stray changes comes along.
- Proved: each open comment comes along once, with its kind and words. If all its lines have partners
  that still follow one another, it goes on those, in its column. Otherwise it's outdated.
- Only tested: what unfolds, which paths left, the counts at the top, where an outdated comment
  shows, the refusals and links, the names in the list of reviews, and that one review's changes leave
  the other alone.

It's also proved that a review is deleted only after a yes in a dialog.

## Writing a comment

From when a comment's form opens, or you go back into it, no key runs a shortcut of the patch, not
even Ctrl+K. They're back once you save, discard, or leave the form by a click outside it or by Tab.
A reload leaves it too. Until then, what you type goes into the comment, whichever part of the form
you've clicked and however the window is resized. Ctrl+Enter saves, Escape discards, and Space or
Enter presses a button that you've reached by Tab. All of this is only tested.

## Skipping a file

Each file with changed lines has "Skip" in its header, and then "Undo skip". The header and the list
of files mark it. It stays on the page, where it can be ticked and commented on, and its comments
stay in the reply. Neither button changes a tick, a comment or the verdict. In a series, a skip is
for one patch's file. Skips are saved with the review.

**What's left to read.** A skipped file's lines, ticked or not, drop out of the count at the top, the
bar below it, the checklist, the list of reviews and the reply's figures. "Next unread", `U` and `R`
never go to them, though `R` still ticks those that are selected.

**Approval** still needs them ticked. Once they're the only unread lines, the checklist says so, and
leads to the first such file.

**The reply** says "This review doesn't cover docs/fares.md, which I skipped.", among the other notes
on files and in the files' order. It uses the new path, and in a series names the patch, as in
"a.c (patch 2/2)". With a file skipped, it always gives figures, such as "I've read 43 of 43 changed
lines" or "0 of 0", and never says "every changed line".

## The next version of a patch

"Next version" takes a pasted or dropped patch, and opens a new review of it. It refuses a text that
has a review already, and offers to open that. An unsaved comment with words has to be saved or
discarded first. The two reviews link to each other, and the list marks the earlier as superseded.
Changing or deleting either leaves the other's ticks, comments and verdict alone. The list shows a
version's name, such as "v3", beside the title of each review that has one.

**Partners.** Only files with the same old and new paths are compared, across all the patches of a
series. Line numbers, patch numbers and hunks' headings are ignored. Lines are equal if their signs,
exact text and line endings are. A line has a partner in the other version if its whole hunk occurs
exactly once in each, or if it occurs exactly once in each with the same lines directly above and
below. A hunk's edge equals only an edge.

**Ticks.** A changed line starts as read just when its partner was ticked. One with no partner is
marked as new, even once it's read. Each file unfolds the previous version's changed lines that have
no partner, with the numbers that they had, and they need no tick. Paths that left the patch are
named at the top, and unfold likewise. The top also counts the new lines, and the comments that came
along or are outdated.

**Comments.** Each open comment comes along, once. If all the lines from its first to its last have
partners, still consecutive in one hunk, it goes on those and keeps its column. Otherwise it's
outdated, for good. It then keeps its citation and its quoted lines, and shows at the top of the
first file with its paths, or else of the review. It can be changed like any other comment, and
counts alike. The reply has outdated comments last, oldest version first, in their former order and
with no "Moved code" line. Each begins "In an earlier version (v2), ", by the brackets of that
version's first subject, or else "In an earlier version, ".

**Left behind** are resolved comments, the chosen verdict, the opening words, skips and ticks for
stray changes.

## The mails of a series

Each mail, commit or dropped file is a patch, if it has a diff. It goes by the number in its subject,
or else by its place among the patches. A cover letter is a mail numbered 0. These rules say where
one mail or commit ends and the next begins:

1. Git's "From" line, with its hash, begins a mail. Each dropped file is given one.
2. Such a mail goes by the subject in its own headers, whatever its message quotes. If it has one,
   nothing ends the mail before its signature, or else before its own diff has begun. With neither,
   it lasts until git's next "From" line, which a numbered patch passes over if a signature follows.
3. Below a diff, any mail's or commit's heading begins the next. A long number that's directly below
   a hunk isn't taken for a hash, unless the commit above began with one too.
4. Above a diff, a "Subject: " line with a number such as 1/2 begins the next mail if a blank line
   comes before it or its headers, even if it was only quoted. A "commit" line with a hash begins the
   next too, except in a mail that has a subject and isn't a cover letter.
5. A cover letter's interdiff is text outside the diff, from the line "Interdiff:" or "Interdiff
   against ...:" to the next mail's or commit's header. So its hunks are stray changes, with one
   tick. Any other diff in a cover letter is read like a patch's.
6. Where diffs are pasted together, the next patch begins at the first file that's changed again.

A review that was saved before these rules keeps the reading that it had. To have its text read
afresh, delete it and paste the text again.

## Changes that aren't in the diff

**A word diff** has its changes inside lines that look unchanged. So a text is refused if it has a
hunk with no added or removed line, at the first such hunk's header. If that hunk doesn't fit its
header either, and has no marks such as `[-old-]` or `{+new+}`, it's refused as damaged instead. A
review that was saved before this rule still opens, and has nothing to tick in such a hunk.

**Stray changes.** A mail has them if its text outside the diff has either of these:
- A line that, after any spaces, tabs and `>`, begins with `@@ -` and a digit, or is a context
  diff's range, such as `*** 1,3 ****` or `--- 1 ----`.
- A line directly below a hunk that isn't blank, a signature's two dashes, an "Only in" line, or the
  start of another file, mail or commit.

All of that text is then shown line for line, headers too, with those lines marked and one tick for
the mail. It isn't a changed line, and no other tick sets it. The checklist leads to it, and so do
`U` and "Next unread" once every line is read.

**A file that's only in one folder.** In a mail with no `diff --git` line, `Only in DIR: NAME` is the
file DIR/NAME. It's listed, and the reply says that it isn't covered. It doesn't hold back approval.
Such lines can be a patch by themselves, but not if the only diffs beside them can't be read. In a
cover letter, they're just text.

**A lost hunk.** The lines skipped above each hunk are counted, from the previous hunk or the file's
start. If the two sides' counts differ, or one is negative, the page says at that file that its line
numbers don't add up, and the reply says so once for its path. The headers' numbers are still cited,
and approval isn't held back, since people trim patches by hand.

For a file that isn't picked for that warning, it's proved that each hunk's new numbers differ from
its old by just what the hunks above it add and remove. Where an empty side starts, writing the
warning out, and "Only in" lines are only tested.

## Limits

- A hunk that lost a line is accepted if the text is still a valid patch: when an empty line follows
  it, or the next file's `---` and `+++` with no timestamp and a hunk whose numbers happen to fit.
  Its numbers, or that file's name, are then wrong.
- A mail from git can still be parted if its message quotes git's own "From" line, flush left, in a
  cover letter, in a patch with no number or no signature, or below a quoted diff. A patch with no
  signature can also be parted below a diff that it quotes, unless its first `---` line comes later.
- A binary file's two paths share one line. They're told apart, whatever they hold, if they're the
  same apart from their first folder. Any other pair is cut at its first " and ", or in git's header
  at its first " b/" or else its first space, so a name that holds those is misread. A review that
  was saved before this rule keeps the names that it had.
- If two tabs change one review at the same moment, the later save wins, which can lose a comment.
- These aren't seen as stray changes: code with no hunk's header or range, such as the output of
  `diff` without `-u` or `-c`; a diff that's quoted with another mark than `>`; what's wrapped off a
  hunk with a blank line between; and a wrapped line that reads like the start of a file, mail or
  commit, such as "Subject: x" or "deadbeef".
- An "Only in" line is just text if it's translated, or its mail has a `diff --git` line or is a
  cover letter. In any other mail, a sentence such as "Only in rare cases: a full disk." is a file.
- Lost hunks aren't seen if they were a file's last, or added as many lines as they removed. Nor is
  a lost file.
- Some lines have no partner though the author left them alone: the neighbors of a line that was
  changed, put in or taken out; a line at a hunk's edge, if that edge moved; one that repeats with the
  same neighbors, in a hunk that changed; and all of a hunk that occurs twice under the same paths.
- No line has a partner if either of its file's paths is different, even by a folder's name in
  `diff -r`, or if it went to another file.
- A partner can be far from where it was, in another function or another patch of the series, and it
  keeps its tick. Messages, modes and binary files aren't compared.
- Blank lines count among the three that "Changed on the way" allows, so an edit with two on each
  side isn't flagged.
- `R` ticks up to 20 lines, even if they wrap off the screen.
- Narrowing the window to a phone's layout goes back to the top, unless a comment is being written.
- A line stays selected after its comment is saved, so the next tap in that hunk selects a range.
- A submodule's log, and `diff -r`'s line on a file that became a folder, may get no tick or note.
- Words above a mail's `From:` can hide its subject.
- A mail from git with no signature takes in a signed mail that's pasted below it without git's
  "From" line.
- What `git format-patch --attach` writes is refused, since its closing line looks like more of the
  last hunk. So is decoded text whose header still says quoted-printable.
- With long prefixes, such as `old/` and `new/`, an empty new file is named by both paths.

## Where the brief was silent

- A hunk that was cut short, or wrapped above its file's last line, is refused with the line at
  fault, since its numbers would be wrong. So are a merge's combined diff and an email's encoded
  source.
- A path loses a prefix of one letter, such as `a/`, and keeps a longer one.
- A selection stays within one hunk. It's cited on the sides that it changes, or on both if it
  changes neither. One from a single column of the split view is cited on that side.
- In a series, a citation names its patch too, and no block moves from one patch to another.
- In a series, the list of files shortens a path's folders before its name.
- On a phone, a message's plain paragraphs flow. Lists, quotations, trailers, and indented or fenced
  lines keep their breaks, and so does all of a mail that has stray changes.
- A moved block has at least two lines that aren't blank, and twenty letters or digits. Any
  character outside ASCII counts as a letter.
- Nothing is read until you say so. Each end of a moved block has to be read, since code can mean
  something else in its new place.
- A binary file, a bare rename or a change of mode has no lines, so it doesn't hold back approval.
  The reply says that it doesn't cover a binary file, or one whose git header shows that it has
  changed lines which aren't in the patch.
- Unticking anything or raising an objection withdraws an approval, and you have to give it again.
  An objection counts from its first word, though it isn't in the reply until it's saved.
- Until you pick a verdict, the selected one follows your comments. Picking that one counts like any
  other, and opening the dialog picks nothing.
- In Markdown, a citation is set as code, and so is the path in each note on a file, with any
  "(patch 2/2)" outside it.
- Resolved comments are left out of the reply.
- A line break or a direction mark inside a path or a quoted line is written out, as `<U+202E>`.
- Pasting the same text again opens the review that it already has.
- A review can have several next versions, and is superseded for as long as one of them is kept.
  What's new and what unfolds outlast the earlier review. The top counts comments as they came.
- If several patches of a series change one file, it unfolds its previous lines in each of them,
  under the name of the patch that they were in.
- A version's name is a "v" and a whole number, as in "[PATCH v2]", "[PATCHv2]" or "[RFC,V2,1/3]".
  Brackets inside a title don't count.
- A review that was saved of a cover letter alone keeps its "Only in" files, so that it still opens.
- A review whose saved notes can't be read doesn't open, so that they aren't written over, and
  isn't listed as approved.

## The code

site/src/rules has the rules and their claims, with no vars or views. state has what the page
remembers, and views what it draws. Notes are saved by the positions of their lines in the parsed
patch, and of their files and mails. So each review is saved with the `Edition` of the parser that
first read it, a change that moves those positions needs a new edition, and no change can refuse a
patch that's saved. state/notebook.tests opens reviews from January 2027 to test that. Their
comments are upgraded as they're read, and a page from before "Next version" can't open them once
they've been saved again. A page from before "Skip" drops a review's skips when it saves its notes,
and one from before editions reads every review by the first.

It uses Stet's look, panes, tree_view, uploads, icons, dialog, toasts, tabs, tooltips and shortcuts,
and the viewers' syntax colors. These were left:
- **diff_view and code_view** can't select ranges, or put a tick or a comment on a line.
- **The viewers' patch reader** never refuses a damaged hunk, so it's used only for colors.
- **data_table** is for records to sort and filter, which a patch's lines aren't.
