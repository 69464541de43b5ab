// Whatever is open above the workspace.
import widgets/dialog
import widgets/shortcuts
import ../state/commands
import ../state/screen { Overlay }
import ./contents { Contents }
import ./finish { FinishDialog }
import ./versions { NextVersionDialog }

pub view OverlayDialog(overlay: Overlay) {
  match overlay {
    :finish => <FinishDialog on.close={screen.close()}/>
    :next_version => <NextVersionDialog/>
    :contents => <Drawer/>
    :help => <Help/>
    :palette => <shortcuts.Palette
      commands={commands.all}
      on.run={commands.run(value)}
      on.close={screen.close()}
    />
  }
}

view Drawer() {
  <dialog.Sheet side={:left} aria-label="Files and comments" on.close={screen.close()}>
    <Contents on.leave={screen.close()}/>
  </dialog.Sheet>
}

view Help() {
  <dialog.Dialog aria-label="Keyboard shortcuts" on.close={screen.close()}>
    <h2>"Keyboard shortcuts"</h2>
    <shortcuts.Sheet commands={commands.all}/>
    <footer><button on.click={screen.close()}>"Close"</button></footer>
  </dialog.Dialog>
}
