# Patch Review Notebook

A web page for reviewing a patch that came by email. Paste it, comment on its lines, tick off what
you've read, and copy a reply with the right old and new line numbers. There's no server, and
reviews are saved in your browser. It's written in Stet, whose pages are experimental, and has only
been tried in Chromium.

    stet run --watch    # serves the page, and prints its address
    stet test           # needs Node 22.15 or later, and Chromium
    stet prove
    stet release        # writes the site to site/dist

## Using it

1. **Paste or drop a patch** from `git diff`, `git format-patch` or `diff -u`. It can be a whole
   series, or be quoted with `>`. Or try the sample, which has a bug hidden in a block that moved.
2. **Select lines** by dragging or with Shift, or tap two line numbers. Write a question, a nitpick
   or a blocking comment.
3. **Tick what you've read,** by line, hunk or file. `U` selects the next unread change, `R` ticks
   it and goes on, and `?` lists the other keys.
4. **Finish the review.** Pick a verdict, and copy or download the reply, as an email or Markdown.

Moved blocks are purple, and a comment on one shows at both ends. A line that was edited in the
middle of one is flagged as "Changed on the way".

## The rules

**Every comment cites the right file, side and line numbers.**
- Proved: if a hunk's header is right about a file, each line's number leads to that line in it.
- Proved: a hunk's lines are accepted only if each side has as many as its header says.
- Proved: a citation's numbers take in every selected line and no other, and its path is the one
  that the file has on that side.
- Proved: the comments that are picked for the reply are just the open ones, and the lines that are
  picked to quote are just the selected ones, in order and with their own numbers.
- Only tested: reading paths, headers and lines from the pasted text, and wording the citations
  and the reply.

**A block counts as moved only when its text matches apart from indentation.**
- Each block that the search proposes is checked, on every search. It's proved that a block passes
  only if it was removed at one end and added at the other, and each pair of lines differs in
  nothing but leading spaces and tabs.
- Proved: a comment on moved lines is also pinned to their partners at the other end, unless its
  own range already has them.
- Only tested: that the search finds the blocks that are there, and puts no line in two.

**Approval isn't offered while a changed line is unread or a blocking comment is open.**
- Proved: a review can be approved exactly when every changed line is ticked and every blocking
  comment is resolved. Its verdict is never an approval otherwise, whatever is done afterward or
  was saved before.

It's also proved that the page calls for a review to be deleted only after a yes in a dialog. No
proof covers what's drawn, including that Approve is disabled. Page tests read that back, and try
reloads, two tabs, a phone's screen and patches of 20,000 lines.

## Where the brief was silent

- A hunk that was wrapped or cut short is refused, with the line at fault, since its numbers would
  be wrong. So are a merge's combined diff and an email's encoded source. A patch that lost whole
  hunks from its end is taken for a shorter one.
- A selection stays within one hunk. It's cited on the sides that it changes, or on both if it
  changes neither. One from a single column of the split view is cited on that side.
- In a series, a citation names its patch too, and no block moves from one patch to another.
- A moved block has at least two lines that aren't blank, and twenty letters or digits.
- Nothing is read until you say so. Each end of a moved block has to be read, since code can mean
  something else in its new place.
- A binary file, a bare rename or a change of mode has no lines, so it doesn't hold back approval.
  The reply says that it doesn't cover a binary file.
- Unticking a line or raising an objection withdraws an approval, and you have to give it again.
- Resolved comments are left out of the reply.
- Pasting the same text again opens the review that it already has.
- If two tabs change one review at the same moment, the later save wins.

## The code

site/src/rules has the rules and their claims, with no vars or views. state has what the page
remembers, and views what it draws. Notes are saved by the positions of their lines in the parsed
patch, so a change to the parser has to keep those positions.

It uses Stet's look, panes, tree_view, uploads, icons, dialog, toasts, tabs, tooltips and shortcuts,
and the viewers' syntax colors. These were left:
- **diff_view and code_view** can't select ranges, or put a tick or a comment on a line.
- **The viewers' patch reader** never refuses a damaged hunk, so it's used only for colors.
- **data_table** is for records to sort and filter, which a patch's lines aren't.
