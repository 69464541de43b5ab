// How the open patch is laid out.
import storage
import ../rules/rows { Layout, rows_by_file }
import ./notebook

const narrow_window = "(max-width: 820px)"

live chosen_layout = storage.slot("layout", Layout.unified)

pub var is_narrow = Window.matches_media(narrow_window)

// A phone has no room for two columns.
pub live layout = if @is_narrow { Layout.unified } else { @chosen_layout.value }
pub live rows = rows_by_file(notebook.patch.value, @layout)

task follow_width {
  loop {
    await Window.wait_for(["resize"])
    @is_narrow = Window.matches_media(narrow_window)
  }
}

pub fn set_layout(wanted: Layout) { @chosen_layout.set(wanted) }
