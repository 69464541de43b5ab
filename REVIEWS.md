# Reviews

Bugs 1 to 5 have since been mended, and so have the gaps about Markdown's paths, a comment's focus in
a narrowed window and a cover letter's interdiff. A skipped file is meant to hold back approval.

## 2027-01-08, at 7e614b0

Tried on the built page, in Chromium:
- Real output of `git diff`, `format-patch`, `log -p` and `diff -ru`, with odd names and options.
  This project's whole history, in five forms, has as many changed lines as git counts.
- Quoted mail, CRLF, messages that look like diffs, direction marks and a line of 480 KB.
- Comments on moved blocks and in the split view, skips, two next versions, Undo, reloads, two tabs,
  keys behind a dialog, and a phone's width. No proved rule failed.
- 60,000 lines, 5,000 files, a series of 300 and a 4 MB binary patch. Each opened within 2 seconds.

### Bugs, worst first

**1. A word diff is taken to have no changes, and can be approved unread.** Paste this, which is
what `git diff --word-diff` writes for a change in indented code (its context is trimmed here), and
finish the review:

```
--- a/pay.py
+++ b/pay.py
@@ -4,3 +4,3 @@ def pay(user, amount):
    c = 3
    if [-user.is_admin:-]{+user.is_guest:+}
        send(amount)
```

- Right: refuse it, or hold back approval. Line 5 changed, and SPEC.md offers no approval while a
  changed line is unread. No diff has a hunk that changes nothing, and README.md names no such limit.
- Seen: no warning, "0 of 0 read" and "No changed line is unread". Approve is offered at once, and
  the reply is "Approved. There were no changed lines to read."

**2. Picking the verdict that's already selected is forgotten.** In any patch, save a blocking
comment, finish the review, and click "Request changes". Look at the list of reviews. Then go back,
and resolve the comment.

- Right: the list says "Changes requested", and so does the reply, since she picked that. Both do if
  she clicks "Just comment" first and then "Request changes", which leaves the dialog looking the same.
- Seen: the list has no badge, and once the comment is resolved the reply says "No verdict yet."

**3. The reply misnames a binary file that has " and " in its name.** Paste any `diff -ru a b` with
the line `Binary files a/terms and conditions.pdf and b/terms and conditions.pdf differ`.

- Right: "This review doesn't cover terms and conditions.pdf, which is binary.", as it says for
  git's diff of the same change.
- Seen: "This review doesn't cover conditions.pdf and b/terms and conditions.pdf, which is binary."
  The header is "a/terms → conditions.pdf and b/terms and conditions.pdf". Git's diff goes wrong too
  with `--src-prefix=old/ --dst-prefix=new/`, as "and conditions.pdf new/terms and conditions.pdf".

### For the owner to decide

Each of these was tried, and could hurt a user. README.md names or allows most of them.

**"Approved. I've read every changed line.", with no word of a change that she may have missed:**
- A next version moves a ticked `+return 1;` from line 11 of `is_debug()` to line 901 of
  `is_admin()`, between the same neighbors. It starts as read, with "0 changed lines are new".
- A next version that adds a change of mode also says "0 changed lines are new".
- `diff -ruN` writes "File a/conf is a regular file while file b/conf is a directory", and none of
  that folder's files. Directly below a hunk that needs a tick. As the first line, or below a binary
  file, it doesn't, and in the second case it's folded away under "Other text in this mail".
- A submodule's change from `git diff --submodule=log`, at the top of the patch, is just a message.
- A `diff` without `-u` (`3c3`), a blank line below the last hunk, is folded away likewise.
- A patch has lost a file and a last hunk, though the summary in its own mail still counts them.

**Lost work, or a wrong answer with no warning:**
- Saving a blocking comment in one tab, at the instant of a tick in another, lost the comment and
  its draft.
- A last hunk that lost a line is accepted if an empty line follows it. Line 3 was cited as line 2.
- A change from CRLF to LF is shown as "Moved" if the text gets into the box without being pasted.

**Smaller:**
- A skipped file holds back approval. This is README.md's open question.
- In Markdown the notes on files give paths bare, so a skipped `pkg/__init__.py` will be rendered
  without its underscores.
- With "Could you look at this?" and a blank line above a mail's `From:`, its subject isn't read, so
  the list has neither its title nor "v2".
- Above a plain diff, the sentence "Only in rare cases: a full disk." is a file in the reply.

## 2027-01-08, a second look, at b251fbf

The code is the same as above, so those bugs stand. Tried on the built page, in Chromium:
- Where real keys go while a comment is being written: after the palette, a dialog, each of the
  form's buttons, scrolling and resizing. Also taps, and whether `U` and `R` show what they select.
- 260 random histories of lines that look like diffs, as `git diff`, `format-patch`, `log -p`,
  `diff -rN` and quoted CRLF mail. All 9,441 lines had the real files' path, numbers and text.
- Dropped files, with a BOM or in Latin-1. `-B -M`, `--attach`, `--interdiff` and formats of a log.
- A frozen tab, Back from another page, closing right after a save, and a review that's deleted in
  another tab. No saved work was lost. When storage is full, the page says so.
- Ticking, commenting, replying and a next version at 60,000 lines, and with 20,000 lines reindented
  or shuffled. No step took 2 seconds. 1,500 random keys and clicks broke nothing.

### Bugs, worst first

**4. Typing on after changing a comment's kind ticks lines that weren't read.** In the sample, select
new line 4 of ferry/bookings.py, click "Question" and type "Why?". Click "Nitpick" in the comment's
form, and go on typing: " This import is circular, or errors are ignored."

- Right: the words go into the comment, or nowhere, and it stays at 0 of 45 read. She hasn't left
  the form, and README.md says "Nothing is read until you say so."
- Seen: the letters run as shortcuts. The sentence is lost, and it's at "45 of 45 read". Approve is
  offered, and gives "Approved. I've read every changed line."
- With no words yet, the comment also goes astray. On that line click "Question", then "Blocking" in
  the form, type "wrong order" and save. That ticks a line, and the reply has "Nitpick: g order" on
  "old lines 19-26, new line 18", and no blocking comment.

**5. A patch is cited by another's number if its message quotes a subject.** Make two commits that
change a.c, give the second this message, and paste or drop what `git format-patch -2` writes:

```
Two

This mends what Bob reported in:

Subject: [PATCH 1/2] Speed up the parser
```

- Right: a comment on the second patch says "In a.c, new line 6 (patch 2/2)". That mail's subject is
  "[PATCH 2/2] Two", and `git am` takes the quoted line for part of its message. README.md says that
  each mail or dropped file is one patch, and goes by the number in its subject.
- Seen: "In a.c, new line 6 (patch 1/2)", where that patch has no such change. Both files are listed
  under "patch 1/2". Skipping the second says "This review doesn't cover a.c (patch 1/2), which I
  skipped.", so it names the file that wasn't skipped.

**6. An edit inside moved code isn't flagged if it has blank lines around it.** Move this from a.py to
b.py, change 100 to 900 on the way, and paste the diff:

```python
def load(user):
    return accounts.find(user)


LIMIT = 100


def charge(user, amount):
    load(user).withdraw(min(amount, LIMIT))
```

- Right: "Changed on the way", which README.md promises for up to three edited lines. One line was
  edited, each half is a block by itself, and no line was put in or taken out.
- Seen: both functions are "Moved", and nothing flags the edit or marks the number. The line is plain
  red and green, like the blank ones beside it. With one blank line on each side, it's flagged.

### For the owner to decide

- `R` ticks up to 20 lines however they wrap. In a file of long paragraphs, at 1280 by 800, it ticked
  20 when 8 could be seen. On a phone, 34 of 119 steps through this project's own patches were
  partly off the screen.
- Narrowing the window to a phone's layout goes back to the top of the patch. It also takes the focus
  from a comment, and what's typed next runs as shortcuts, as in bug 4.
- On a phone, a line stays selected after its comment is saved. Tapping another line of that hunk
  then selects all the lines between them, for the next comment or tick.
- A cover letter's `--interdiff` is taken for "patch 0/2". Its lines count as changes to read, and are
  cited as if they were one of the series, though their old side is the previous version.
