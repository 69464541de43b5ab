// How the open patch is laid out, and what's open above it.
import page
import storage
import ../rules/coloring { read_syntax }
import ../rules/margins { outdated_by_part }
import ../rules/notes { Excerpt }
import ../rules/rows { Layout, part_for, parts_in_order, rows_by_file }
import ./notebook
import ../rules/passage { Spot }

const narrow_window = "(max-width: 820px)"

pub type Overlay = finish | next_version | contents | help | palette

live chosen_layout = storage.slot("layout", Layout.unified)

pub var overlay: Overlay? = none
pub var is_narrow = Window.matches_media(narrow_window)

// A phone has no room for two columns.
pub live layout = if @is_narrow { Layout.unified } else { @chosen_layout.value }
pub live parts = parts_in_order(notebook.patch.value, @has_preface)
pub live rows = rows_by_file(notebook.patch.value, @layout)

pub live syntax =
  notebook.patch.hunks.map(hunk => read_syntax(hunk, notebook.patch.files[hunk.file].new_path))

pub live outdated =
  outdated_by_part(notebook.patch.value, notebook.review.notes.comments, notebook.writing.draft)

live has_preface =
  @outdated.has(:preface) or notebook.since_previous is not none or not notebook.next_ids.is_empty()

task follow_width {
  loop {
    await Window.wait_for(["resize"])
    @is_narrow = Window.matches_media(narrow_window)
  }
}

task close_on_leaving {
  restart on notebook.open_id

  close()
}

pub fn open(wanted: Overlay) { @overlay = wanted }
pub fn close() { @overlay = none }

pub fn set_layout(wanted: Layout) { @chosen_layout.set(wanted) }

pub fn scroll_to_file(file: Size) {
  position = @parts.find(:file(file)) else panic("each file is one of the parts")
  Window.scroll_to_row("changes", "{position}", 0.0)
}

pub action scroll_to_strays(mail: Size) {
  restart if running

  position = @parts.find(:mail(mail)) else panic("a mail that has text is one of the parts")
  Window.scroll_to_row("changes", "{position}", 0.0)
  if not page.exists("#strays-{mail}") { await Window.wait_for_match("#strays-{mail}") }
  Window.focus("strays-{mail}")
}

// Gives the focus to the comment, or to the element in it that has the id `focus`.
pub action scroll_to_outdated(excerpt: Excerpt, focus: Text? = none) {
  restart if running

  id = "outdated-{excerpt.rank}"
  part = part_for(notebook.patch.value, excerpt.paths)
  position = @parts.find(part) else panic("there's a preface if it has a comment to show")
  Window.scroll_to_row("changes", "{position}", 0.0)
  if not page.exists("#{id}") { await Window.wait_for_match("#{id}") }
  Window.focus(focus else id)
}

// Scrolls so that a line is a little way down the window, with what leads up to it in sight.
pub action scroll_to(spot: Spot) {
  restart if running

  (list, row) = await draw_file_of(spot)
  Window.scroll_to_row(list, row, -160.0)
}

// Scrolls only as far as it has to, and then gives the focus to the element with the id `focus`.
pub action bring_into_view(spot: Spot, focus: Text = "changes") {
  restart if running

  (list, row) = await draw_file_of(spot)
  Window.reveal_row(list, row)
  Window.focus(focus)
}

// Only the files near the window are drawn, so a far one has to be reached before its lines can be.
// Returns the id of the file's list of rows, and the key of the line's row.
fn draw_file_of(spot: Spot) -> (Text, Text) {
  file = notebook.patch.hunks[spot.hunk].file
  row = @rows[file].find_where(row => row.shows(spot)) else panic("each line has a row")
  if not page.exists("#rows-{file}") {
    scroll_to_file(file)
    await Window.wait_for_match("#rows-{file}")
  }

  ("rows-{file}", "{row}")
}
