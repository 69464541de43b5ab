// The box that a patch is pasted or dropped into.
import icons { Icon }
import uploads
import extra/text_order
import ../rules/field_text { FieldText }
import ../rules/parse_hunk { Unreadable }
import ../rules/series { join_series }
import ../sample
import ../state/comments
import ../state/notebook
import ../state/screen

// `line` is the line at fault, with its number in the pasted text. `review` is the id of one that
// the text has already.
data Refusal { advice: Text, line: (Int, Text)? = none, review: Text? = none }

fn explain(failure: Unreadable, text: Str) -> Refusal {
  Refusal {
    advice: failure.problem.advice,
    line: failure.at.map(at => (at + 1, Text(text.split('\n').list()[at].first_chars(200)))),
  }
}

// Why a text can't be the open patch's next version, even if it can be read.
fn obstacle_to_next(text: Str) -> Refusal? {
  // Another tab may have begun a comment since the box was opened.
  if comments.has_unsaved_work {
    return Refusal { advice: "Save or discard your unsaved comment first." }
  }

  review = try notebook.review_of(text)
  which = if review == notebook.open_id { ", which is this one" } else { "" }
  Refusal { advice: "That text already has a review{which}.", review }
}

fn try_to_begin(text: Str, is_next: Bool) -> Refusal? {
  if is_next and obstacle_to_next(text) is some(refusal) { return refusal }
  if is_next { notebook.begin_next(text) } else { notebook.begin(text) }
  none
}

// The patch `is_next` if it's the next version of the one that's open.
pub view PasteBox(is_next: Bool = false) {
  var text = FieldText("")
  var being_pasted = ""
  var refusal: Refusal? = none

  fn take_input(shown: Str) {
    @text = @text.after_edit(shown, @being_pasted)
    (@being_pasted, @refusal) = ("", none)
  }

  fn begin(patch: Str) {
    refused = try_to_begin(patch, is_next) catch failure { explain(failure, patch) }
    if refused is not none { (@refusal, @text) = (refused, FieldText(patch)) }
  }

  // Several files are taken to be a series, which git numbers in their names.
  action open_files(files: List<File>) {
    skip if running

    var patches = List<Text>()
    for file in files.sorted_by(file => text_order.sort_key(Files.name(file))) {
      contents = await Files.read_text(file) else {
        @refusal = Refusal { advice: "{Files.name(file)} couldn't be read as UTF-8 text." }
        return
      }

      patches.push(contents)
    }

    // The review may have been left while the files were being read.
    if is_next and not (notebook.is_open and screen.overlay == :next_version) { return }
    begin(join_series(patches))
  }

  <uploads.DropZone class="paste" on.files={open_files(value)}>
    <form on.submit={begin(@text.exact())}>
      <textarea
        aria-label="Patch"
        placeholder="Paste a patch here, email and all, or drop a .patch file."
        spellcheck="false"
        wrap="off"
        autofocus
        value={@text.shown}
        on.paste={@being_pasted = event.text}
        on.input={take_input(value)}
      ></textarea>
      if @refusal is some(refusal) {
        <div class="refusal" role="alert">
          if refusal.line is some((number, line)) {
            <p><strong>"Line {number}: "</strong><code>{line}</code></p>
          }
          <p>{refusal.advice}</p>
          if refusal.review is some(id) {
            <p><a href="?review={id}" on.click={screen.close()}>"Open that review"</a></p>
          }
        </div>
      }
      <div class="row buttons">
        <button class="primary" disabled={@text.shown.is_blank()}>"Start reviewing"</button>
        <uploads.FileButton class="ghost" on.files={open_files(value)}>
          <Icon name={icons.folder_open}/>"Open a file"
        </uploads.FileButton>
        if not is_next {
          <button type="button" class="end" on.click={begin(sample.text)}>
            "Try a sample patch"<Icon name={icons.arrow_right}/>
          </button>
        }
      </div>
    </form>
  </uploads.DropZone>
}
