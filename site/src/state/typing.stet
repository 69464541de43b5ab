// Whether the reviewer is in a comment's form, and where her keys go while she is. No shortcut runs
// then, since the letters of her words would tick lines that she hasn't read.
//
// She enters the form when the page takes her to it (`resume`), when any of it gets the focus
// (`enter`), and when she presses a key in it (`press_in_form`).
//
// She leaves it by pressing the mouse outside it (`leave`), by Tab (`press`), and when its draft is
// saved or discarded (`forget`). A reload leaves it too, since none of this is stored. Losing the
// focus doesn't, since that happens whenever the form is drawn afresh or scrolls far out of sight.
//
// `Composer` and `Page` only pass their events on to here. The form's come first, and then bubble
// up to the page unless they're stopped.
import browser
import page
import ../rules/notes { Comment }
import ./comments
import ./cursor
import ./screen

pub const field_id = "comment-text"

// The id of the draft whose form she's in.
var entered: Text? = none

// The words in the draft's field, and where the selection in them starts and ends.
var caret: (Text, Int, Int)? = none

pub live is_in_form = comments.draft is some(draft) and draft.id == @entered

pub fn enter() { @entered = comments.draft?.id }
pub fn leave() { @entered = none }
pub fn forget() { (@entered, @caret) = (none, none) }

// Takes her to the draft's form, wherever that is, and gives its field the focus.
pub fn resume() {
  draft = comments.draft else return
  enter()
  match draft.place {
    :current(passage) => {
      cursor.select(passage)
      screen.bring_into_view(passage.end(), focus: field_id)
    }
    :outdated(excerpt) => cursor.go_to_outdated(excerpt, focus: field_id)
  }
}

// Another layout draws the form afresh.
task follow_layout {
  restart on screen.is_narrow, screen.layout

  await next_draw()
  if @is_in_form { resume() }
}

// A field that's drawn afresh would have its caret at the end.
pub fn keep_caret(field: HTMLTextAreaElement) {
  if @caret is some((words, start, end)) and words == field.value {
    field.set_selection_range(start, end)
  }

  field.on_selectionchange(_ => @caret = (field.value, field.selection_start, field.selection_end))
}

// A key that's pressed while the form has the focus. These are the form's own keys.
pub fn press_in_form(event: KeyEvent) {
  // She can leave without moving the focus, as by a press on something that doesn't take it. No
  // focusin then brings her back, and this key would go on to the page as a shortcut.
  enter()
  match event.key {
    "Enter" if event.ctrl or event.meta => comments.save()
    "Escape" => comments.discard()
    // This presses the button that has the focus.
    " " if not event.target_is_self => return event.stop_propagation()
    else => return
  }

  event.prevent_default()
  event.stop_propagation()
}

// Any other key that's pressed while she's in the form, wherever the focus is. If Tab only goes to
// another part of the form, that enters it again.
pub fn press(event: KeyEvent) {
  draft = comments.draft else return
  if event.ctrl or event.meta { return }
  if event.key == "Tab" {
    if not event.alt { leave() }
  } else if event.key.char_count() == 1 and not event.in_text_field {
    event.prevent_default()
    comments.set_draft(Comment { ..draft, text: draft.text + event.key })
    resume()
  }
}

// The page takes each mousedown that reaches it to be outside the form, so this one mustn't.
pub fn mouse_down_in_form(event: PointerEvent) { event.stop_propagation() }

// A click in the form gives its field the focus. But a button says for itself where that goes, and
// moving it would drop a citation or old lines that she has selected to copy.
pub fn click_in_form() {
  if page.exists("form.note button:focus") or document.get_selection()?.type == "Range" { return }
  focus_field()
}

pub fn focus_field() { Window.focus(field_id) }
