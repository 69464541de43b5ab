// All that a reviewer has written and ticked. This is what's saved, and review.stet has its rules.
import json { Json }
import unicode
import ./hunk { Line }
import ./passage { Passage, Spot }
import ./patch { Patch, Paths }

pub table Kind | label: Str | noun: Str {
  question     | "Question" | "question"
  nitpick      | "Nitpick"  | "nitpick"
  blocking     | "Blocking" | "blocking comment"
}

pub table Verdict | label: Str        | outcome: Str {
  approve         | "Approve"         | "Approved"
  comment         | "Just comment"    | "No verdict yet"
  request_changes | "Request changes" | "Changes requested"
}

pub Kind is Json
pub Verdict is Json

pub data Quoted is Json { old_number: Int?, new_number: Int?, line: Line }

// What a comment keeps of the last version that had its lines, since that review may be deleted.
// `version` is a name such as "v2", and `rank` puts a review's outdated comments in order.
pub data Excerpt is Json {
  version: Text?,
  rank: Int,
  paths: Paths,
  citation: Text,
  lines: List<Quoted>,
}

// What comes before its citation.
pub fn Excerpt.lead_in(self) -> Text {
  match @version {
    some(name) => "In an earlier version ({name}), "
    none => "In an earlier version, "
  }
}

pub type Place = current(Passage) | outdated(Excerpt)
pub Place is Json

pub fn Place.fits(self, patch: Patch) -> Bool {
  // An outdated objection is never dropped for want of its lines.
  claim result == not (self is :current(passage) and not passage.fits(patch))

  match self {
    :current(passage) => passage.fits(patch)
    :outdated(_) => true
  }
}

pub data Comment { key id: Text, kind: Kind, place: Place, text: Text, is_resolved: Bool = false }

pub Comment is Json {
  version = 2

  fn upgrade(take old: CommentV1) -> Comment {
    Comment {
      id: old.id,
      kind: old.kind,
      place: :current(old.passage),
      text: old.text,
      is_resolved: old.is_resolved,
    }
  }
}

// A comment as it was saved before any could be outdated.
data CommentV1 { key id: Text, kind: Kind, passage: Passage, text: Text, is_resolved: Bool = false }
pub CommentV1 is Json

pub fn Comment.passage(self) -> Passage? {
  claim every passage: Passage { (result == passage) == (@place == :current(passage)) }

  if @place is :current(passage) { passage } else { none }
}

// What saving a draft would give, which is nothing until it has words.
pub fn Comment.finished(self) -> Comment? {
  text = unicode.trim(@text)
  if text.is_empty() { none } else { Comment { ..self, text } }
}

// `read_strays` has the positions of the mails whose stray changes are ticked, and `skipped_files`
// those of the files that the reviewer doesn't mean to read. `choice` is none until she has picked
// a verdict.
pub data Notes {
  read_lines: Set<Spot> = Set(),
  read_strays: Set<Size> = Set(),
  skipped_files: Set<Size> = Set(),
  comments: List<Comment> = [],
  choice: Verdict? = none,
}

pub Notes is Json { is_saved = true }
