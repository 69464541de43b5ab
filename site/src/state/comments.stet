// Writing, changing and deleting comments. One at a time may be unfinished.
import page
import widgets/dialog
import widgets/toasts
import ../rules/margins
import ../rules/notes { Comment, Kind }
import ./cursor
import ./notebook
import ./typing

pub live pins = margins.pins(notebook.moves, notebook.review.notes.comments)

pub live draft: Comment? = match notebook.writing.draft {
  some(comment) if comment.place.fits(notebook.patch.value) => comment
  else => none
}

pub live can_save = @draft?.finished() is not none

// Whether any words, or a change of kind, would be lost with the draft.
pub live has_unsaved_work = @can_save
  and @draft is some(comment)
  and not notebook.review.notes.comments.any(
    saved => saved.id == comment.id and saved.kind == comment.kind and saved.text == comment.text
  )

pub fn set_draft(comment: Comment?) {
  notebook.change_writing(it => it.draft = comment)
  if comment is none { typing.forget() }
}

pub fn begin(kind: Kind) {
  passage = cursor.selected else return
  open(Comment { id: page.uuid(), kind, place: :current(passage), text: "" })
}

pub fn open(take comment: Comment) {
  if @has_unsaved_work { return ask_to_finish() }
  set_draft(comment)
  typing.resume()
}

pub fn ask_to_finish() {
  toasts.show("Save or discard this comment first.")
  typing.resume()
}

pub fn go_to(comment: Comment) {
  match comment.place {
    :current(passage) => cursor.go_to(passage)
    :outdated(excerpt) => cursor.go_to_outdated(excerpt)
  }
}

pub fn save() {
  notebook.put(@draft?.finished() else return)
  set_draft(none)
}

pub action discard() {
  skip if running

  if @has_unsaved_work {
    is_sure = await dialog.confirm(
      "Discard what you've written?",
      accept: "Discard it",
      decline: "Keep writing",
      is_destructive: true,
    )
    if not is_sure { return typing.resume() }
  }

  set_draft(none)
}

pub action delete(comment: Comment) {
  overlap if running

  review_id = notebook.open_id
  notebook.remove(comment.id)
  if await toasts.show_with_button("Comment deleted", "Undo") {
    notebook.put_back(review_id, comment)
  }
}
