// Patch Review Notebook. Its rules are in rules/, what it remembers in state/, and what it draws in
// views/.
import site
import widgets/dialog
import widgets/toasts
import widgets/tooltips
import ./rules/carry
import ./rules/review { Review }
import ./state/commands
import ./state/cursor
import ./state/notebook
import ./state/typing
import ./views/files { FileHeader, SkipButton }
import ./views/finish { Verdicts }
import ./views/home { Home }
import ./views/lines { HunkHeader, Tick }
import ./views/paste { PasteBox }
import ./views/stray_changes { StrayChanges }
import ./views/thread { CardButtons, Composer }
import ./views/workspace { Workspace }

const config = site.Config { base: "./" }

claim before notebook.delete(_) { dialog.confirm returned true }

// Nothing is ticked, skipped or approved on the reviewer's behalf. These are her controls for doing
// so.
claim never uses Review.mark except [
  Tick,
  HunkHeader,
  FileHeader,
  cursor.toggle_read,
  cursor.read_and_go_on,
]

claim never uses Review.mark_strays except [StrayChanges]
claim never uses Review.set_skipped except [SkipButton]
claim never uses Review.choose except [Verdicts]

// Nor is an objection resolved or deleted for her.
claim never uses Review.put except [CardButtons, Composer]
claim never uses Review.remove except [CardButtons]

// Ticks and comments are carried over only when she hands in a patch.
claim never uses carry.carry_on except [PasteBox]

fn press(event: KeyEvent) {
  if not notebook.is_open { return }
  if typing.is_in_form { typing.press(event) } else { commands.press(event) }
}

view Page() {
  // A finger that scrolls sends no mousedown, so only a click or a tap leaves a comment's form.
  <div on.keydown={press(event)} on.mousedown={typing.leave()}>
    if notebook.is_loading {
      <p class="sr-only" role="status">"Opening your notebook…"</p>
    } else if notebook.is_open {
      <Workspace key={notebook.open_id}/>
    } else {
      <Home/>
    }
    <dialog.ConfirmDialog/>
    <toasts.ToastList/>
    <tooltips.Tooltips/>
  </div>
}
