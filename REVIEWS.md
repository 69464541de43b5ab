# Reviews

## 2027-01-08, at 7e614b0

Tried on the built page, in Chromium:
- Real output of `git diff`, `format-patch`, `log -p` and `diff -ru`, with odd names and options.
  This project's whole history, in five forms, has as many changed lines as git counts.
- Quoted mail, CRLF, messages that look like diffs, direction marks and a line of 480 KB.
- Comments on moved blocks and in the split view, skips, two next versions, Undo, reloads, two tabs,
  keys behind a dialog, and a phone's width. No proved rule failed.
- 60,000 lines, 5,000 files, a series of 300 and a 4 MB binary patch. Each opened within 2 seconds.

### Bugs, worst first

**1. A word diff is taken to have no changes, and can be approved unread.** Paste this, which is
what `git diff --word-diff` writes for a change in indented code (its context is trimmed here), and
finish the review:

```
--- a/pay.py
+++ b/pay.py
@@ -4,3 +4,3 @@ def pay(user, amount):
    c = 3
    if [-user.is_admin:-]{+user.is_guest:+}
        send(amount)
```

- Right: refuse it, or hold back approval. Line 5 changed, and SPEC.md offers no approval while a
  changed line is unread. No diff has a hunk that changes nothing, and README.md names no such limit.
- Seen: no warning, "0 of 0 read" and "No changed line is unread". Approve is offered at once, and
  the reply is "Approved. There were no changed lines to read."

**2. Picking the verdict that's already selected is forgotten.** In any patch, save a blocking
comment, finish the review, and click "Request changes". Look at the list of reviews. Then go back,
and resolve the comment.

- Right: the list says "Changes requested", and so does the reply, since she picked that. Both do if
  she clicks "Just comment" first and then "Request changes", which leaves the dialog looking the same.
- Seen: the list has no badge, and once the comment is resolved the reply says "No verdict yet."

**3. The reply misnames a binary file that has " and " in its name.** Paste any `diff -ru a b` with
the line `Binary files a/terms and conditions.pdf and b/terms and conditions.pdf differ`.

- Right: "This review doesn't cover terms and conditions.pdf, which is binary.", as it says for
  git's diff of the same change.
- Seen: "This review doesn't cover conditions.pdf and b/terms and conditions.pdf, which is binary."
  The header is "a/terms → conditions.pdf and b/terms and conditions.pdf". Git's diff goes wrong too
  with `--src-prefix=old/ --dst-prefix=new/`, as "and conditions.pdf new/terms and conditions.pdf".

### For the owner to decide

Each of these was tried, and could hurt a user. README.md names or allows most of them.

**"Approved. I've read every changed line.", with no word of a change that she may have missed:**
- A next version moves a ticked `+return 1;` from line 11 of `is_debug()` to line 901 of
  `is_admin()`, between the same neighbors. It starts as read, with "0 changed lines are new".
- A next version that adds a change of mode also says "0 changed lines are new".
- `diff -ruN` writes "File a/conf is a regular file while file b/conf is a directory", and none of
  that folder's files. Directly below a hunk that needs a tick. As the first line, or below a binary
  file, it doesn't, and in the second case it's folded away under "Other text in this mail".
- A submodule's change from `git diff --submodule=log`, at the top of the patch, is just a message.
- A `diff` without `-u` (`3c3`), a blank line below the last hunk, is folded away likewise.
- A patch has lost a file and a last hunk, though the summary in its own mail still counts them.

**Lost work, or a wrong answer with no warning:**
- Saving a blocking comment in one tab, at the instant of a tick in another, lost the comment and
  its draft.
- A last hunk that lost a line is accepted if an empty line follows it. Line 3 was cited as line 2.
- A change from CRLF to LF is shown as "Moved" if the text gets into the box without being pasted.

**Smaller:**
- A skipped file holds back approval. This is README.md's open question.
- In Markdown the notes on files give paths bare, so a skipped `pkg/__init__.py` will be rendered
  without its underscores.
- With "Could you look at this?" and a blank line above a mail's `From:`, its subject isn't read, so
  the list has neither its title nor "v2".
- Above a plain diff, the sentence "Only in rare cases: a full disk." is a file in the reply.
