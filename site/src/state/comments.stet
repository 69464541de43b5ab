// Writing, changing and deleting comments. One at a time may be unfinished.
import browser
import page
import widgets/dialog
import widgets/toasts
import ../rules/margins
import ../rules/notes { Comment, Kind }
import ./cursor
import ./notebook
import ./screen

pub live pins = margins.pins(notebook.moves, notebook.review.notes.comments)

pub live draft: Comment? = match notebook.writing.draft {
  some(comment) if comment.place.fits(notebook.patch.value) => comment
  else => none
}

pub live can_save = @draft?.finished() is not none

// Whether any words, or a change of kind, would be lost with the draft.
pub live has_unsaved_work = @can_save
  and @draft is some(comment)
  and not notebook.review.notes.comments.any(
    saved => saved.id == comment.id and saved.kind == comment.kind and saved.text == comment.text
  )

// The id of the draft whose form she's in. The focus can't tell that, since it's lost whenever the
// form is drawn afresh.
var entered: Text? = none

// The words in the draft's field, and where the selection in them starts and ends.
var caret: (Text, Int, Int)? = none

pub live is_writing = @draft is some(comment) and comment.id == @entered

pub fn enter_form() { @entered = @draft?.id }
pub fn leave_form() { @entered = none }

task follow_layout {
  restart on screen.is_narrow, screen.layout

  await next_draw()
  if @is_writing { return_to_draft() }
}

// A field that's drawn afresh would have its caret at the end.
pub fn keep_caret(field: HTMLTextAreaElement) {
  if @caret is some((words, start, end)) and words == field.value {
    field.set_selection_range(start, end)
  }

  field.on_selectionchange(_ => @caret = (field.value, field.selection_start, field.selection_end))
}

// Takes a key that's pressed while she's writing. If Tab only goes to another part of the form,
// that enters it again.
pub fn take_key(event: KeyEvent) {
  comment = @draft else return
  if event.ctrl or event.meta { return }
  if event.key == "Tab" {
    if not event.alt { leave_form() }
  } else if event.key.char_count() == 1 and not event.in_text_field {
    event.prevent_default()
    set_draft(Comment { ..comment, text: comment.text + event.key })
    return_to_draft()
  }
}

pub fn set_draft(comment: Comment?) {
  notebook.change_writing(it => it.draft = comment)
  if comment is none { (@entered, @caret) = (none, none) }
}

pub fn begin(kind: Kind) {
  passage = cursor.selected else return
  open(Comment { id: page.uuid(), kind, place: :current(passage), text: "" })
}

pub fn open(take comment: Comment) {
  if @has_unsaved_work { return ask_to_finish() }
  set_draft(comment)
  return_to_draft()
}

pub fn ask_to_finish() {
  toasts.show("Save or discard this comment first.")
  return_to_draft()
}

pub fn return_to_draft() {
  comment = @draft else return
  enter_form()
  match comment.place {
    :current(passage) => {
      cursor.select(passage)
      screen.bring_into_view(passage.end(), focus: "comment-text")
    }
    :outdated(excerpt) => cursor.go_to_outdated(excerpt, focus: "comment-text")
  }
}

pub fn go_to(comment: Comment) {
  match comment.place {
    :current(passage) => cursor.go_to(passage)
    :outdated(excerpt) => cursor.go_to_outdated(excerpt)
  }
}

pub fn save() {
  notebook.put(@draft?.finished() else return)
  set_draft(none)
}

pub action discard() {
  skip if running

  if @has_unsaved_work {
    is_sure = await dialog.confirm(
      "Discard what you've written?",
      accept: "Discard it",
      decline: "Keep writing",
      is_destructive: true,
    )
    if not is_sure { return return_to_draft() }
  }

  set_draft(none)
}

pub action delete(comment: Comment) {
  overlap if running

  review_id = notebook.open_id
  notebook.remove(comment.id)
  if await toasts.show_with_button("Comment deleted", "Undo") {
    notebook.put_back(review_id, comment)
  }
}
