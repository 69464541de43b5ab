// How the open patch is laid out, and what's open above it.
import storage
import ../rules/coloring { read_syntax }
import ../rules/rows { Layout, rows_by_file }
import ./notebook
import ../rules/passage { Spot }

const narrow_window = "(max-width: 820px)"

pub type Overlay = finish | contents | help | palette

live chosen_layout = storage.slot("layout", Layout.unified)

pub var overlay: Overlay? = none
pub var is_narrow = Window.matches_media(narrow_window)

// A phone has no room for two columns.
pub live layout = if @is_narrow { Layout.unified } else { @chosen_layout.value }
pub live rows = rows_by_file(notebook.patch.value, @layout)

pub live syntax =
  notebook.patch.hunks.map(hunk => read_syntax(hunk, notebook.patch.files[hunk.file].new_path))

task follow_width {
  loop {
    await Window.wait_for(["resize"])
    @is_narrow = Window.matches_media(narrow_window)
  }
}

task close_on_leaving {
  restart on notebook.open_id

  close()
}

pub fn open(wanted: Overlay) { @overlay = wanted }
pub fn close() { @overlay = none }

pub fn set_layout(wanted: Layout) { @chosen_layout.set(wanted) }

pub fn scroll_to_file(file: Size) { Window.scroll_to("file-{file}") }

// Scrolls so that a line is a little way down the window, with what leads up to it in sight.
pub fn scroll_to(spot: Spot) {
  (list, row) = locate(spot)
  Window.scroll_to_row(list, row, -160.0)
}

// Scrolls only as far as it has to.
pub fn bring_into_view(spot: Spot) {
  (list, row) = locate(spot)
  Window.reveal_row(list, row)
}

// The id of the list that a line is drawn in, and the key of its row.
fn locate(spot: Spot) -> (Text, Text) {
  file = notebook.patch.hunks[spot.hunk].file
  row = @rows[file].find_where(row => row.shows(spot)) else panic("each line has a row")
  ("rows-{file}", "{row}")
}
