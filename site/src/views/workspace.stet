// The screen on which a patch is reviewed.
import icons { Icon }
import ../state/notebook

pub view Workspace() {
  <div class="workspace">
    <title>"{notebook.patch.title()} · Patch Review Notebook"</title>
    <TopBar/>
  </div>
}

view TopBar() {
  <header>
    <a class="button ghost icon" href="?" aria-label="All reviews">
      <Icon name={icons.arrow_left}/>
    </a>
    <h1>{notebook.patch.title()}</h1>
  </header>
}
