// Which of the parser's rules a text is read by. This is all that sets a saved review apart from a
// new one, and one edition from another.
import json { Json }

// Notes are saved by the positions of lines, files and mails. So a rule that moves those needs a
// new edition of the parser, and each review is read by the one that it began with.
pub type Edition = first | second
pub Edition is Json

pub const latest_edition = Edition.second

// A text that has just been pasted is read `fresh`, by every rule.
pub type Reading = fresh | saved(Edition)

// The rules that came after some reviews were saved. `since` is the first edition whose saved
// reviews are read by the rule. If it's none, the rule only refuses a text, and every saved review
// is let off it so as to go on opening.
pub table Rule             | since: Edition? {
  // A hunk has an added or a removed line.
  hunk_has_change          | none
  // A hunk doesn't take its last line from what follows it, or push out a blank one.
  hunk_ends_cleanly        | none
  // A quotation doesn't mix ">" with "> ".
  quotation_marks_agree    | none
  // A cover letter's "Only in" lines aren't files, even if there are no others.
  cover_letter_is_no_patch | none

  // Nothing that a mail from git quotes begins another mail.
  git_mail_stays_whole     | Edition.second
  // A cover letter's interdiff is text outside the diff.
  interdiff_is_text        | Edition.second
  // A binary file's paths are told apart by their slashes. A path can begin the next patch.
  binary_paths_are_twins   | Edition.second
}

pub fn Reading.follows(self, rule: Rule) -> Bool {
  match self {
    :fresh => true
    :saved(edition) => rule.since is some(since) and Int(edition) >= Int(since)
  }
}

// Otherwise a review's positions would move as soon as it was saved.
expect Rule.all.all(rule => rule.since is none or Reading.saved(latest_edition).follows(rule))
