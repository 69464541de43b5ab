// The reviews that are saved in this browser, and the one that's open.
import json { Json }
import page
import router
import storage
import ../rules/find_moves { find_moves }
import ../rules/notes { Notes }
import ../rules/origins { trace_origins }
import ../rules/parse { parse }
import ../rules/passage { Passage, Spot }
import ../rules/patch { Patch }
import ../rules/progress
import ../rules/review { Review }

// All but `source` and `added` is worked out from the source, so the list needn't parse each patch.
pub data Entry is Json {
  source: Text,
  added: Moment,
  title: Text,
  author: Text,
  changed_lines: Int,
}

// These have the same keys. They're kept apart so that a tick doesn't write the whole patch again.
live saved_entries = storage.records<Entry>("patches")
live saved_notes = storage.records<Notes>("notes")

pub live is_loading = @saved_entries.is_loading or @saved_notes.is_loading

pub live entries =
  @saved_entries.all.map((id, entry) => (id, entry)).sorted_by(((_, entry)) => -entry.added.ms())

pub live open_id = router.query("review") else ""
live source = @saved_entries.all.get(@open_id)?.source else ""

// The patch is empty while no review is open.
pub live patch = Frozen.of(parse(@source) catch _ { Patch {} })
pub live is_open = not @patch.files.is_empty()
pub live moves = find_moves(@patch.value)
pub live origins = trace_origins(@patch.value, @moves)
pub live review = Review(@patch, notes_on(@open_id))
pub live file_progress = progress.of_files(@review)
pub live total = progress.total(@file_progress)

pub fn notes_on(id: Str) -> Notes { @saved_notes.all.get(id) else Notes {} }

// Opens a review of this patch. If it's been pasted before, that's the review that it has already.
pub fn begin(text: Str) {
  if @entries.first_where(((_, entry)) => entry.source == text) is some((id, _)) {
    return router.push("?review={id}")
  }

  parsed = parse(text)
  id = page.uuid()
  @saved_entries.set(id, Entry {
    source: text,
    added: Clock.now(),
    title: parsed.title(),
    author: parsed.mails[0].author_name(),
    changed_lines: parsed.hunks.sum(hunk => hunk.lines.count(line => line.is_changed())),
  })

  router.push("?review={id}")
}

pub fn delete(id: Str) {
  @saved_entries.remove(id)
  @saved_notes.remove(id)
}

// The notes are only ever saved from a Review, which has kept them to its rules.
fn change(make_change: fn(edit Review)) {
  var changed = copy @review
  make_change(edit changed)
  @saved_notes.set(@open_id, changed.notes)
}

pub fn mark(spots: [Spot], is_read: Bool) { change(it => it.mark(spots, is_read)) }

pub fn mark_passage(passage: Passage, is_read: Bool) {
  mark(progress.changed_lines(@patch.value, passage), is_read)
}
