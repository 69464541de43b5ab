// The bar that says what's selected, and what can be done with it.
import icons { Icon }
import ../rules/citation
import ../rules/passage { Passage }
import ../state/cursor
import ../state/notebook

pub view SelectionBar(passage: Passage) {
  <div
    class="bar dark"
    class.dragging={cursor.is_dragging}
    role="group"
    aria-label="Selected lines"
  >
    <output>{citation.describe(notebook.patch.value, passage)}</output>
    <button class="ghost icon small" aria-label="Clear the selection" on.click={cursor.clear()}>
      <Icon name={icons.x}/>
    </button>
  </div>
}
