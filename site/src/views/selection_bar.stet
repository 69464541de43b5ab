// The bar that says what's selected, and what can be done with it.
import icons { Icon }
import ../rules/citation
import ../rules/notes { Kind, Notes }
import ../rules/passage { Passage }
import ../state/comments
import ../state/cursor
import ../state/notebook
import ./thread { KindIcon }

// This stands in for the bar until the reviewer has found out how to begin.
pub view FirstHint() {
  if notebook.review.notes == (Notes {})
      and comments.draft is none
      and notebook.total.changed() > 0 {
    <p class="bar hint">
      "Select lines by their numbers to comment, and tick the ones you've read."
    </p>
  }
}

pub view SelectionBar(passage: Passage) {
  <div
    class="bar dark"
    class.dragging={cursor.is_dragging}
    role="group"
    aria-label="Selected lines"
  >
    <output>{citation.describe(notebook.patch.value, passage)}</output>
    for kind in Kind.all {
      <button class="small ghost" data-tone={kind.name} on.click={comments.begin(kind)}>
        <KindIcon kind={kind}/>{kind.label}
      </button>
    }
    if not cursor.is_selection_read {
      // The second half of a double click would tick lines that have only just come into view.
      <button class="small primary" on.click={if event.click_count < 2 { cursor.read_and_go_on() }}>
        <Icon name={icons.check}/>"Read, go on"
      </button>
    } else if not cursor.selected_changes.is_empty() {
      <button class="small" on.click={cursor.toggle_read()}>"Mark unread"</button>
    }
    <button class="ghost icon small" aria-label="Clear the selection" on.click={cursor.clear()}>
      <Icon name={icons.x}/>
    </button>
  </div>
}
