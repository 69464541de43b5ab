// The screen on which a patch is reviewed.
import icons { Icon }
import extra/viewer_parts
import ../rules/rows { Layout }
import ../state/comments
import ../state/cursor
import ../state/notebook
import ../state/screen
import ./files { Sheets }
import ./finish { FinishDialog }
import ./ribbon { Ribbon }
import ./selection_bar { SelectionBar }

type Overlay = finish

pub view Workspace() {
  var overlay: Overlay? = none

  <div class="workspace">
    <title>"{notebook.patch.title()} · Patch Review Notebook"</title>
    <TopBar on.open={@overlay = value}/>
    <Ribbon/>
    <div class="body"><Desk/></div>
    match @overlay {
      some(:finish) => <FinishDialog on.close={@overlay = none}/>
      none => {}
    }
  </div>
}

view Desk() {
  <viewer_parts.Themed class="desk">
    <Sheets/>
    if cursor.selected is some(passage) and comments.draft?.passage != passage {
      <SelectionBar passage={passage}/>
    }
  </viewer_parts.Themed>
}

view TopBar(on.open: Overlay) {
  <header>
    <a class="button ghost icon" href="?" aria-label="All reviews">
      <Icon name={icons.arrow_left}/>
    </a>
    <h1>{notebook.patch.title()}</h1>
    <span class="total muted">
      "{notebook.total.done().with_commas()} of {notebook.total.changed().with_commas()} read"
    </span>
    <button disabled={notebook.total.unread == 0} on.click={cursor.go_to_unread()}>
      "Next unread"
    </button>
    if not screen.is_narrow { <LayoutSwitch/> }
    <button class="primary" on.click={on.open(:finish)}>"Finish review"</button>
  </header>
}

view LayoutSwitch() {
  <div class="segmented" role="group" aria-label="Layout">
    for layout in Layout.all {
      <button aria-pressed={screen.layout == layout} on.click={screen.set_layout(layout)}>
        {layout.label}
      </button>
    }
  </div>
}
