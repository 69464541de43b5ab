// Patch Review Notebook. Its rules are in rules/, what it remembers in state/, and what it draws in
// views/.
import site
import widgets/dialog
import widgets/toasts
import widgets/tooltips
import ./state/commands
import ./state/notebook
import ./views/home { Home }
import ./views/workspace { Workspace }

const config = site.Config { base: "./" }

claim before notebook.delete(_) { dialog.confirm returned true }

view Page() {
  <div on.keydown={commands.press(event)}>
    if notebook.is_loading {
      <p class="sr-only" role="status">"Opening your notebook…"</p>
    } else if notebook.is_open {
      <Workspace key={notebook.open_id}/>
    } else {
      <Home/>
    }
    <dialog.ConfirmDialog/>
    <toasts.ToastList/>
    <tooltips.Tooltips/>
  </div>
}
