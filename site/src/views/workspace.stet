// The screen on which a patch is reviewed.
import icons { Icon }
import extra/panes { Pane, Panes }
import extra/viewer_parts
import ../rules/rows { Layout }
import ../state/comments
import ../state/cursor
import ../state/notebook
import ../state/screen
import ./contents { Contents }
import ./files { Sheets }
import ./overlays { OverlayDialog }
import ./ribbon { Ribbon }
import ./selection_bar { FirstHint, SelectionBar }

const columns = [
  Pane { label: "Contents", size: 280, least: 220, most: 520, collapses: true },
  Pane { label: "Changes", least: 420 },
]

pub view Workspace() {
  <div class="workspace">
    <title>"{notebook.patch.title()} · Patch Review Notebook"</title>
    <TopBar/>
    <Ribbon/>
    <div class="body">
      if screen.is_narrow {
        <Desk/>
      } else {
        <Panes panes={columns}>
          view pane(index) {
            if index == 0 { <Contents/> } else { <Desk/> }
          }
        </Panes>
      }
    </div>
    if screen.overlay is some(overlay) { <OverlayDialog overlay={overlay}/> }
  </div>
}

view Desk() {
  <viewer_parts.Themed class="desk">
    <Sheets/>
    if cursor.selected is some(passage) and comments.draft?.passage() != passage {
      <SelectionBar passage={passage}/>
    } else {
      <FirstHint/>
    }
  </viewer_parts.Themed>
}

view TopBar() {
  <header>
    <a class="button ghost icon" href="?" aria-label="All reviews">
      <Icon name={icons.arrow_left}/>
    </a>
    <h1>{notebook.patch.title()}</h1>
    <button class="ghost" on.click={ask_for_next_version()}>"Next version"</button>
    <span class="total muted">
      "{notebook.total.done().with_commas()} of {notebook.total.changed().with_commas()} read"
    </span>
    <button
      disabled={notebook.total.unread == 0 and notebook.mails_to_read.is_empty()}
      on.click={cursor.go_to_unread()}
    >
      "Next unread"
    </button>
    if screen.is_narrow {
      <button class="icon" aria-label="Files and comments" on.click={screen.open(:contents)}>
        <Icon name={icons.list_tree}/>
      </button>
    } else {
      <LayoutSwitch/>
    }
    <button class="primary" on.click={screen.open(:finish)}>"Finish review"</button>
  </header>
}

fn ask_for_next_version() {
  if comments.has_unsaved_work { comments.ask_to_finish() } else { screen.open(:next_version) }
}

view LayoutSwitch() {
  <div class="segmented" role="group" aria-label="Layout">
    for layout in Layout.all {
      <button aria-pressed={screen.layout == layout} on.click={screen.set_layout(layout)}>
        {layout.label}
      </button>
    }
  </div>
}
