// Which lines are selected.
import widgets/toasts
import ../rules/hunk { Side }
import ../rules/moves { echoes }
import ../rules/notes { Excerpt }
import ../rules/passage { Passage, Spot }
import ../rules/progress
import ../rules/selection { Direction, Point, Selection, neighbor }
import ./notebook
import ./screen

// It's kept with its review's id, since Back can bring another patch at any moment.
var picked: (Text, Selection)? = none
pub var is_dragging = false

// The file that was last gone to, with its review's id too.
var visited: (Text, Size)? = none

live current: Selection? = if @picked is some((id, found))
    and id == notebook.open_id
    and notebook.is_open {
  found
} else {
  none
}

pub live selected = @current?.passage()

// The button may be let go anywhere, even over another window.
task end_drag {
  run while @is_dragging

  await Window.wait_for(["pointerup", "pointercancel", "blur"])
  @is_dragging = false
}

fn set(wanted: Selection) { @picked = (notebook.open_id, wanted) }

pub fn clear() { (@picked, @is_dragging) = (none, false) }

fn extend_to(point: Point) {
  var grown = copy @current else Selection.at(point)
  grown.extend_to(notebook.patch.value, point)
  set(grown)
}

pub fn press(point: Point, extends: Bool) {
  if extends { extend_to(point) } else { set(Selection.at(point)) }
  @is_dragging = true
}

pub fn drag_over(point: Point) {
  if @is_dragging { extend_to(point) }
}

// A finger that drags scrolls the page, so it selects a range by tapping one end and then the
// other.
pub fn tap(point: Point) {
  if @current == Selection.at(point) {
    clear()
  } else if @selected is some(passage)
      and passage.first == passage.last
      and passage.hunk == point.spot.hunk {
    extend_to(point)
  } else {
    set(Selection.at(point))
  }
}

pub fn select(passage: Passage) { set(Selection.of(passage)) }

pub fn go_to(passage: Passage) {
  select(passage)
  screen.scroll_to(passage.start())
}

pub fn go_to_file(file: Size) {
  clear()
  @visited = (notebook.open_id, file)
  screen.scroll_to_file(file)
}

pub fn go_to_strays(mail: Size) {
  clear()
  screen.scroll_to_strays(mail)
}

pub fn go_to_outdated(excerpt: Excerpt, focus: Text? = none) {
  clear()
  screen.scroll_to_outdated(excerpt, focus: focus)
}

// Asking for the column that's already selected brings back both.
pub fn toggle_column(side: Side) {
  found = @current else return
  if found.passage().only == side {
    select(Passage { ..found.passage(), only: none })
  } else if screen.layout == :split {
    set(found.in_column(notebook.patch.value, side) else return)
  }
}

pub live selected_changes =
  @selected.map(passage => progress.changed_lines(notebook.patch.value, passage)) else []

pub live is_selection_read = @selected_changes.all(spot => notebook.review.is_read(spot))

pub fn toggle_read() { notebook.mark(@selected_changes, not @is_selection_read) }

pub fn go_to_unread() {
  if progress.next_unread(notebook.review, @selected?.start()) is some(run) {
    go_to(run)
  } else if notebook.mails_to_read.first() is some(mail) {
    go_to_strays(mail)
  } else {
    clear()
    toasts.show("There's nothing left to read.", kind: :success)
  }
}

pub fn read_and_go_on() {
  notebook.mark(@selected_changes, true)
  go_to_unread()
}

pub fn go_to_other_end() {
  passage = @selected else return
  go_to(echoes(notebook.moves, passage).first() else return)
}

// Where the keys start if nothing is selected.
fn first_line() -> Spot {
  file = if @visited is some((id, position)) and id == notebook.open_id { position } else { 0 }
  Spot { hunk: notebook.patch.hunks.find_where(hunk => hunk.file >= file) else 0, index: 0 }
}

pub fn step(direction: Direction) {
  if notebook.patch.hunks.is_empty() { return }
  next = match @current {
    some(found) => {
      from = if screen.layout == :split { found.cursor } else { Point { spot: found.cursor.spot } }
      neighbor(notebook.patch.value, from, direction) else from
    }
    none => Point { spot: first_line() }
  }

  set(Selection.at(next))
  screen.bring_into_view(next.spot)
}

pub fn extend(direction: Direction) {
  var grown = copy @current else return
  if not grown.extend(notebook.patch.value, direction) { return }
  set(grown)
  screen.bring_into_view(grown.cursor.spot)
}
