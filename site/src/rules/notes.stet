// All that a reviewer has written and ticked. This is what's saved, and review.stet has its rules.
import json { Json }
import unicode
import ./passage { Passage, Spot }

pub table Kind | label: Str | noun: Str {
  question     | "Question" | "question"
  nitpick      | "Nitpick"  | "nitpick"
  blocking     | "Blocking" | "blocking comment"
}

pub table Verdict | label: Str        | outcome: Str {
  approve         | "Approve"         | "Approved"
  comment         | "Just comment"    | "No verdict yet"
  request_changes | "Request changes" | "Changes requested"
}

pub Kind is Json
pub Verdict is Json

pub data Comment is Json {
  key id: Text,
  kind: Kind,
  passage: Passage,
  text: Text,
  is_resolved: Bool = false,
}

// What saving a draft would give, which is nothing until it has words.
pub fn Comment.finished(self) -> Comment? {
  text = unicode.trim(@text)
  if text.is_empty() { none } else { Comment { ..self, text } }
}

// `read_strays` has the positions of the mails whose stray changes are ticked. `choice` is none
// until the reviewer has picked a verdict.
pub data Notes is Json {
  read_lines: Set<Spot> = Set(),
  read_strays: Set<Size> = Set(),
  comments: List<Comment> = [],
  choice: Verdict? = none,
}
