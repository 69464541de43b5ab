// A patch together with the notes on it. Every change to the notes is made here, so none can leave
// an approval standing that shouldn't.
import unicode
import ./notes { Comment, Notes, Verdict }
import ./passage { Spot }
import ./patch { Patch }
import ./saved_text { SavedText }

// The reviewer `is_objecting` while saving her draft would leave a blocking comment open. Its words
// aren't here, so they can't get into the reply.
pub type Review {
  pub readonly patch: Frozen<Patch>,
  pub readonly notes: Notes,
  pub readonly is_objecting: Bool,
}
  claim if @notes.choice == Verdict.approve {
    deserves_approval(@patch.value, @notes, @is_objecting)
  }
  claim every comment in @notes.comments { comment.place.fits(@patch.value) }

pub spec fn is_all_read(patch: Patch, notes: Notes) -> Bool {
  every hunk in 0..patch.hunks.size {
    every index, line in patch.hunks[hunk].lines {
      line.change == :unchanged or notes.read_lines.has(Spot { hunk, index })
    }
  }
}

pub spec fn are_strays_read(patch: Patch, notes: Notes) -> Bool {
  every position, mail in patch.mails { not mail.has_strays() or notes.read_strays.has(position) }
}

spec fn has_objection(notes: Notes) -> Bool {
  any comment in notes.comments { comment.kind == :blocking and not comment.is_resolved }
}

pub spec fn deserves_approval(patch: Patch, notes: Notes, is_objecting: Bool) -> Bool {
  is_all_read(patch, notes)
    and are_strays_read(patch, notes)
    and not has_objection(notes)
    and not is_objecting
}

// What's left of a verdict once the notes have changed. An approval can go, and nothing can come.
spec fn what_stands(choice: Verdict?, patch: Patch, notes: Notes, is_objecting: Bool) -> Verdict? {
  if choice == Verdict.approve and not deserves_approval(patch, notes, is_objecting) {
    none
  } else {
    choice
  }
}

// Saved notes may have been edited by hand, so they're held to the rules too.
pub fn Review.new(take patch: Frozen<Patch>, saved: Notes, is_objecting: Bool) -> Review {
  claim identical(result.patch, patch) and result.is_objecting == is_objecting
  claim identical(result.notes.read_lines, saved.read_lines)
  claim identical(result.notes.read_strays, saved.read_strays)
  claim identical(result.notes.skipped_files, saved.skipped_files)
  claim result.notes.choice
    == what_stands(saved.choice, result.patch.value, result.notes, is_objecting)
  claim every comment in result.notes.comments { saved.comments.has(comment) }
  claim every comment in saved.comments {
    if comment.place.fits(result.patch.value) { result.notes.comments.has(comment) }
  }

  comments = saved.comments.filter(comment => comment.place.fits(patch.value))
  var notes = Notes { ..saved, comments }
  withdraw_if_undeserved(patch.value, edit notes, is_objecting)
  Review { patch, notes, is_objecting }
}

pub fn Review.can_approve(self) -> Bool {
  claim result == deserves_approval(@patch.value, @notes, @is_objecting)

  is_approvable(@patch.value, @notes, @is_objecting)
}

fn is_approvable(patch: Patch, notes: Notes, is_objecting: Bool) -> Bool {
  claim result == deserves_approval(patch, notes, is_objecting)

  for hunk in 0..patch.hunks.size {
    for index, line in patch.hunks[hunk].lines {
      if line.is_changed() and not notes.read_lines.has(Spot { hunk, index }) { return false }
    }
  }

  unread_strays(patch, notes).is_empty() and not notes.comments.any(blocks) and not is_objecting
}

// The positions of the mails whose stray changes have yet to be ticked.
pub fn unread_strays(patch: Patch, notes: Notes) -> List<Size> {
  claim result.is_empty() == are_strays_read(patch, notes)

  var unread = List<Size>()
  for position, mail in patch.mails {
    if mail.has_strays() and not notes.read_strays.has(position) { unread.push(position) }
  }

  unread
}

pub fn blocks(comment: Comment) -> Bool { comment.kind == :blocking and not comment.is_resolved }

// Whether saving the draft would leave a blocking comment open.
pub fn would_block(draft: Comment?, patch: Patch) -> Bool {
  claim result
    == (draft is some(comment)
      and comment.kind == :blocking
      and not comment.is_resolved
      and not unicode.trim(comment.text).is_empty()
      and comment.place.fits(patch))

  draft?.finished() is some(comment) and blocks(comment) and comment.place.fits(patch)
}

// An approval that's withdrawn doesn't come back by itself. The reviewer has to give it again.
fn withdraw_if_undeserved(patch: Patch, edit notes: Notes, is_objecting: Bool) {
  if notes.choice == Verdict.approve and not is_approvable(patch, notes, is_objecting) {
    notes.choice = none
  }
}

// The verdict to show in the list of reviews. Only an approval needs its patch to be parsed.
pub fn listed_choice(source: SavedText?, notes: Notes, draft: Comment?) -> Verdict? {
  claim result is none or result == notes.choice
  claim match source?.patch() {
    some(patch) => result == what_stands(notes.choice, patch, notes, would_block(draft, patch))
    none => result != Verdict.approve
  }

  if notes.choice != Verdict.approve { return notes.choice }
  patch = try source?.patch()
  if is_approvable(patch, notes, would_block(draft, patch)) { notes.choice } else { none }
}

// Until the reviewer picks a verdict, it follows her comments.
pub fn Review.verdict(self) -> Verdict {
  claim if result == :approve {
    is_all_read(@patch.value, @notes)
      and are_strays_read(@patch.value, @notes)
      and not has_objection(@notes)
      and not @is_objecting
  }

  // Nobody's name goes on an approval that they didn't give.
  claim (result == :approve) == (@notes.choice == Verdict.approve)

  @notes.choice else if @notes.comments.any(blocks) { :request_changes } else { :comment }
}

pub fn Review.choose(edit self, verdict: Verdict) {
  spec is_allowed =
    verdict != :approve or deserves_approval(old @patch.value, old @notes, old @is_objecting)
  claim if is_allowed { @verdict() == verdict } else { identical(self, old self) }
  claim identical(@patch, old @patch) and @is_objecting == old @is_objecting
  claim identical(@notes, Notes { ..old @notes, choice: @notes.choice })

  if verdict != :approve or @can_approve() { @notes.choice = verdict }
}

pub fn Review.is_read(self, spot: Spot) -> Bool { @notes.read_lines.has(spot) }

pub fn Review.mark(edit self, spots: [Spot], is_read: Bool) {
  claim every spot: Spot {
    @notes.read_lines.has(spot)
      == if spots.has(spot) { is_read } else { (old @notes.read_lines).has(spot) }
  }

  claim identical(@patch, old @patch) and @is_objecting == old @is_objecting
  claim identical(@notes, Notes {
    ..old @notes,
    read_lines: @notes.read_lines,
    choice: @notes.choice,
  })

  claim @notes.choice == what_stands(old @notes.choice, @patch.value, @notes, @is_objecting)

  if is_read {
    @notes.read_lines.extend(spots)
  } else {
    @notes.read_lines.remove_all(Set.of(spots))
  }

  withdraw_if_undeserved(@patch.value, edit @notes, @is_objecting)
}

pub fn Review.mark_strays(edit self, mail: Size, is_read: Bool) {
  claim every other: Size {
    @notes.read_strays.has(other)
      == if other == mail { is_read } else { (old @notes.read_strays).has(other) }
  }

  claim identical(@patch, old @patch) and @is_objecting == old @is_objecting
  claim identical(@notes, Notes {
    ..old @notes,
    read_strays: @notes.read_strays,
    choice: @notes.choice,
  })

  claim @notes.choice == what_stands(old @notes.choice, @patch.value, @notes, @is_objecting)

  _ = if is_read { @notes.read_strays.add(mail) } else { @notes.read_strays.swap_remove(mail) }
  withdraw_if_undeserved(@patch.value, edit @notes, @is_objecting)
}

pub fn Review.is_skipped(self, file: Size) -> Bool { @notes.skipped_files.has(file) }

pub fn Review.set_skipped(edit self, file: Size, is_skipped: Bool) {
  claim every other: Size {
    @notes.skipped_files.has(other)
      == if other == file { is_skipped } else { (old @notes.skipped_files).has(other) }
  }

  // No tick, comment or verdict changes, and skipping isn't a way to earn an approval.
  claim identical(@notes, Notes { ..old @notes, skipped_files: @notes.skipped_files })
  claim deserves_approval(@patch.value, @notes, @is_objecting)
    == deserves_approval(old @patch.value, old @notes, old @is_objecting)
  claim identical(@patch, old @patch) and @is_objecting == old @is_objecting

  _ = if is_skipped {
    @notes.skipped_files.add(file)
  } else {
    @notes.skipped_files.swap_remove(file)
  }
}

// Adds a comment, or replaces the one that has its id.
pub fn Review.put(edit self, comment: Comment) {
  require comment.place.fits(@patch.value)
  claim @notes.comments.has(comment)
  claim every other in old @notes.comments { other.id == comment.id or @notes.comments.has(other) }
  claim every other in @notes.comments { other == comment or (old @notes.comments).has(other) }
  spec is_known = any other in old @notes.comments { other.id == comment.id }
  claim @notes.comments.size == old @notes.comments.size + if is_known { 0 } else { 1 }
  claim identical(@patch, old @patch) and @is_objecting == old @is_objecting
  claim identical(@notes, Notes { ..old @notes, comments: @notes.comments, choice: @notes.choice })
  claim @notes.choice == what_stands(old @notes.choice, @patch.value, @notes, @is_objecting)

  match @notes.comments.find_where(other => other.id == comment.id) {
    some(position) => @notes.comments[position] = comment
    none => @notes.comments.push(comment)
  }

  withdraw_if_undeserved(@patch.value, edit @notes, @is_objecting)
}

pub fn Review.remove(edit self, id: Str) {
  claim @notes.comments == (old @notes.comments).filter(comment => comment.id != id)
  claim identical(@patch, old @patch) and @is_objecting == old @is_objecting
  claim identical(@notes, Notes { ..old @notes, comments: @notes.comments })

  @notes.comments.retain(comment => comment.id != id)
}
