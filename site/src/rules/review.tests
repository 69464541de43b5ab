import ./notes { Kind }
import ./parse { parse }

const removed_line = Spot { hunk: 0, index: 1 }
const added_line = Spot { hunk: 1, index: 0 }

fn start(saved: Notes = Notes {}) -> Review {
  Review(Frozen.of(parse("--- a/x\n+++ b/x\n@@ -1,2 +1 @@\n a\n-b\n@@ -9,0 +9 @@\n+c\n")), saved)
}

fn remark(id: Str, kind: Kind, is_resolved: Bool = false) -> Comment {
  Comment { id, kind, passage: added_line.alone(), text: "Why?", is_resolved }
}

test "approval needs each changed line to be read, and no unchanged one" {
  var review = start()
  review.mark([removed_line], true)
  review.choose(:approve)
  expect review.verdict() == :comment
  review.mark([added_line], true)
  review.choose(:approve)
  expect review.verdict() == :approve
}

test "an objection withdraws an approval, and resolving it doesn't bring that back" {
  var review = start()
  review.mark([removed_line, added_line], true)
  review.choose(:approve)
  review.put(remark("a", :question))
  expect review.verdict() == :approve
  review.put(remark("a", :blocking))
  expect review.verdict() == :request_changes
  review.put(remark("a", :blocking, is_resolved: true))
  expect review.verdict() == :comment and review.can_approve()
}

test "saved notes can't bring in an approval, or a comment on a line that isn't there" {
  stray = Comment { ..remark("a", :nitpick), passage: added_line.below(1).alone() }
  review = start(saved: Notes { comments: [stray], choice: :approve })
  expect review.verdict() == :comment and review.notes.comments.is_empty()
}

type Step =
  | mark(is_first: Bool, is_read: Bool)
  | put(id: Bool, kind: Kind, is_resolved: Bool)
  | remove(id: Bool)
  | choose(Verdict)
  | reload

test "approval is offered just when a simple model says so" (steps: List<Step>) {
  var review = start(), unread = [true, true], blocked = [false, false]
  for step in steps {
    match step {
      :mark(is_first, is_read) => {
        review.mark([if is_first { removed_line } else { added_line }], is_read)
        unread[Int(is_first)] = not is_read
      }
      :put(id, kind, is_resolved) => {
        review.put(remark("{id}", kind, is_resolved: is_resolved))
        blocked[Int(id)] = kind == :blocking and not is_resolved
      }
      :remove(id) => {
        review.remove("{id}")
        blocked[Int(id)] = false
      }
      :choose(verdict) => review.choose(verdict)
      :reload => review = start(saved: review.notes)
    }

    expect review.can_approve() == not (unread.has(true) or blocked.has(true))
    expect review.can_approve() or review.verdict() != :approve
  }
}
