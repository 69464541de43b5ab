import ../helpers { from_line, one_hunk, outdated_place, plain_diff }
import ./notes { Kind }
import ./parse { parse }
import ./progress { changed_lines_of_file }

const removed_line = Spot { hunk: 0, index: 1 }
const added_line = Spot { hunk: 1, index: 0 }

fn start(saved: Notes = Notes {}, is_objecting: Bool = false) -> Review {
  Review(
    Frozen.of(parse("--- a/x\n+++ b/x\n@@ -1,2 +1 @@\n a\n-b\n@@ -9,0 +9 @@\n+c\n")),
    saved,
    is_objecting,
  )
}

fn remark(id: Str, kind: Kind, is_resolved: Bool = false) -> Comment {
  Comment { id, kind, place: :current(added_line.alone()), text: "Why?", is_resolved }
}

test "approval needs each changed line to be read, and no unchanged one" {
  var review = start()
  review.mark([removed_line], true)
  review.choose(:approve)
  expect review.verdict() == :comment
  review.mark([added_line], true)
  review.choose(:approve)
  expect review.verdict() == :approve
}

test "an objection withdraws an approval, and resolving it doesn't bring that back" {
  var review = start()
  review.mark([removed_line, added_line], true)
  review.choose(:approve)
  review.put(remark("a", :question))
  expect review.verdict() == :approve
  review.put(remark("a", :blocking))
  expect review.verdict() == :request_changes
  review.put(remark("a", :blocking, is_resolved: true))
  expect review.verdict() == :comment and review.can_approve()
}

test "saved notes can't bring in an approval, or a comment on a line that isn't there" {
  stray = Comment { ..remark("a", :nitpick), place: :current(added_line.below(1).alone()) }
  review = start(saved: Notes { comments: [stray], choice: :approve })
  expect review.verdict() == :comment and review.notes.comments.is_empty()
}

type Step =
  | mark(is_first: Bool, is_read: Bool)
  | put(id: Bool, kind: Kind, is_resolved: Bool, is_outdated: Bool)
  | remove(id: Bool)
  | choose(Verdict)
  | set_skipped(Bool)
  | reload(is_objecting: Bool)

test "approval is offered just when a simple model says so" (steps: List<Step>) {
  var review = start(), unread = [true, true], blocked = [false, false, false]
  for step in steps {
    match step {
      :mark(is_first, is_read) => {
        review.mark([if is_first { removed_line } else { added_line }], is_read)
        unread[Int(is_first)] = not is_read
      }
      :put(id, kind, is_resolved, is_outdated) => {
        var comment = remark("{id}", kind, is_resolved: is_resolved)
        if is_outdated { comment.place = outdated_place(none, 0) }
        review.put(comment)
        blocked[Int(id)] = kind == :blocking and not is_resolved
      }
      :remove(id) => {
        review.remove("{id}")
        blocked[Int(id)] = false
      }
      :choose(verdict) => review.choose(verdict)
      :set_skipped(is_skipped) => review.set_skipped(0, is_skipped)
      :reload(is_objecting) => {
        review = start(saved: review.notes, is_objecting: is_objecting)
        blocked[2] = is_objecting
      }
    }

    expect review.can_approve() == not (unread.has(true) or blocked.has(true))
    expect review.can_approve() or review.verdict() != :approve
  }
}

// Text that may stand anywhere outside a diff, and whether it may be part of a change.
table Aside    | is_stray: Bool | text: Str {
  words        | false          | "It was bent."
  quoted_words | false          | "> It was bent."
  mention      | false          | "See @@ -1 +1 @@ above."
  no_number    | false          | "> @@ -x"
  emphasis     | false          | "*** 1 of them ****"
  blurb        | false          | "*** BLURB HERE ***"
  quoted       | true           | "> @@ -1,3 +1,3 @@"
  requoted     | true           | ">> >@@ -0,0 +1 @@"
  indented     | true           | "  @@ -9"
  tabbed       | true           | "\t> @@ -1 +1 @@ main"
  old_range    | true           | "*** 1,3 ****"
  new_range    | true           | "--- 12,30 ----"
  quoted_range | true           | "> *** 1 ****"
}

// The same for text that's directly below a hunk.
table Sequel | is_stray: Bool | text: Str {
  nothing    | false          | ""
  gap        | false          | "\nThanks\n"
  signature  | false          | "-- \n2.39.5\n"
  trimmed    | false          | "--\nAda\n"
  only_in    | false          | "Only in b: y\n"
  names      | false          | plain_diff("y")
  command    | false          | "diff -ru a/y b/y\n{plain_diff("y")}"
  index      | false          | "Index: y\n========\n--- y\n+++ y\n{one_hunk}"
  bare_index | false          | "Index: y\n--- y\n+++ y\n{one_hunk}"
  git        | false          | "diff --git a/y b/y\nold mode 100644\nnew mode 100755\n"
  binary     | false          | "Binary files a/y and b/y differ\n"
  code       | true           | "|| is_guest(user);\n"
  sum        | true           | "diff - 1;\n"
  field      | true           | "Index: 5,\n"
  sentence   | true           | "Only in summer.\n"
  rule       | true           | "---\n+hidden\n"
  above_file | true           | "diff = 0;\n{plain_diff("y")}"
}

type Where = headers | message | notes | footer

// A mail with no `sequel` has no diff.
data Letter { aside: Aside, place: Where, sequel: Sequel? }

fn Letter.has_strays(self) -> Bool { @aside.is_stray or @sequel?.is_stray == true }

fn Letter.at(self, place: Where) -> Text {
  if place == @place { "{@aside.text}\n" } else { "" }
}

fn Letter.text(self) -> Text {
  diff = @sequel.map(sequel => plain_diff("x") + sequel.text) else ""
  "{from_line(hash: "c574791")}Subject: [PATCH] Mend it\n{@at(:headers)}\n"
    + "{@at(:message)}---\n{@at(:notes)}{diff}\nAda\n{@at(:footer)}"
}

test "ticking every line earns approval just when no mail has stray changes" (
  others: List<Letter>,
  last: (Aside, Where, Sequel),
  has_crs: Bool,
) {
  letters = others + [Letter { aside: last.0, place: last.1, sequel: last.2 }]
  text = letters.map(letter => letter.text()).join("")
  patch = parse(if has_crs { text.replace("\n", "\r\n") } else { text })
  var review = Review(Frozen.of(patch), Notes {}, false)
  for file in 0..patch.files.size { review.mark(changed_lines_of_file(patch, file), true) }

  expect review.can_approve() == not letters.any(letter => letter.has_strays())
}
