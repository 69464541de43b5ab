// Going from one version of a patch to another.
import icons { Icon }
import widgets/dialog
import ../rules/patch { Paths }
import ../state/notebook
import ../state/screen
import ./old_lines { DroppedLines }
import ./paste { PasteBox }
import ./thread { OutdatedThread }

pub view NextVersionDialog() {
  <dialog.Dialog class="next" aria-label="The patch's next version" on.close={screen.close()}>
    <div class="title">
      <h2>"The patch's next version"</h2>
      <button class="ghost icon" aria-label="Back to the patch" on.click={screen.close()}>
        <Icon name={icons.x}/>
      </button>
    </div>
    <p class="muted">
      "It gets a new review, with your open comments and your ticks on the lines that are the same."
    </p>
    <PasteBox is_next={true}/>
  </dialog.Dialog>
}

// What stands above the patch, if it has other versions.
pub view Preface() {
  <section class="preface" aria-label="Other versions">
    for id in notebook.next_ids {
      <p class="alert warning">
        <span>"This review is superseded. "<a href="?review={id}">"Open the later review"</a></span>
      </p>
    }
    if notebook.since_previous is some(comparison) {
      <p class="since">
        <span class="summary">{comparison.summary()}</span>
        if notebook.previous_id is some(id) { <a href="?review={id}">"Open the earlier review"</a> }
      </p>
      <div>
        for position, paths in comparison.paths_that_left key position row_height 80 {
          <div class="spaced"><FileThatLeft paths={paths}/></div>
        }
      </div>
    }
    <OutdatedThread part={:preface}/>
  </section>
}

view FileThatLeft(paths: Paths) {
  <div class="departed">
    <p>
      <code>
        if paths.old_path != paths.new_path { "{paths.old_path} → " }
        {paths.new_path}
      </code>
      " has left the patch."
    </p>
    <DroppedLines paths={paths}/>
  </div>
}
