// The reviews that are saved in this browser, and the one that's open.
import json { Json }
import page
import router
import storage
import ../rules/carry { carry_on }
import ../rules/comparison { Comparison }
import ../rules/find_moves { find_moves }
import ../rules/gaps { miscounted_files }
import ../rules/notes { Comment, Notes, Verdict }
import ../rules/origins { trace_origins }
import ../rules/parse { parse }
import ../rules/passage { Passage, Spot }
import ../rules/patch { Patch }
import ../rules/progress
import ../rules/reading { Edition, latest_edition }
import ../rules/review { Review, listed_choice, unread_strays, would_block }
import ../rules/saved_text { SavedText }

// The title, author and count are worked out from the source, so the list needn't parse each patch.
// `previous` is the id of the review that this one carries on, which may since have been deleted.
pub data Entry is Json {
  source: Text,
  edition: Edition = :first,
  added: Moment,
  title: Text,
  author: Text,
  changed_lines: Int,
  previous: Text? = none,
  comparison: Frozen<Comparison>? = none,
}

pub fn Entry.saved_text(self) -> SavedText { SavedText { text: @source, edition: @edition } }

// What has been typed so far. It's saved at each key, so that a reload loses nothing.
pub data Writing { draft: Comment? = none, opening: Text = "" }
pub Writing is Json { is_saved = true }

// These have the same keys. They're kept apart so that a tick doesn't write the whole patch again.
live saved_entries = storage.records<Entry>("patches")
live saved_notes = storage.records<Notes>("notes")
live saved_writing = storage.records<Writing>("writing")

pub live is_loading =
  @saved_entries.is_loading or @saved_notes.is_loading or @saved_writing.is_loading

pub live entries =
  @saved_entries.all.map((id, entry) => (id, entry)).sorted_by(((_, entry)) => -entry.added.ms())

pub live open_id = router.query("review") else ""
live source = source_of(@open_id)

pub live since_previous = @saved_entries.all.get(@open_id)?.comparison
pub live next_ids = ids_after(@open_id)

pub live previous_id: Text? = match @saved_entries.all.get(@open_id)?.previous {
  some(id) if @saved_entries.all.has(id) => id
  else => none
}

// The reviews that supersede this one.
pub fn ids_after(id: Str) -> List<Text> {
  @saved_entries.all.filter_map((other, entry) => if entry.previous == id {
    some(other)
  } else {
    none
  })
}

// A review whose notes can't be read stays shut, or the next save would write over them.
fn source_of(id: Str) -> SavedText? {
  if @saved_notes.unreadable.has(id) or @saved_writing.unreadable.has(id) { return none }
  @saved_entries.all.get(id)?.saved_text()
}

// The patch is empty while no review is open.
pub live patch = Frozen.of(@source?.patch() else Patch {})
pub live is_open = not @patch.files.is_empty()
pub live is_unreadable = @saved_entries.all.has(@open_id) and not @is_open
pub live moves = find_moves(@patch.value)
pub live origins = trace_origins(@patch.value, @moves)
pub live miscounted = miscounted_files(@patch.hunks)
pub live review = Review(@patch, notes_on(@open_id), @is_objecting)
pub live writing = @saved_writing.all.get(@open_id) else Writing {}
pub live file_progress = progress.of_files(@review)
pub live counted_progress = progress.without_skipped(@file_progress, @review.notes.skipped_files)
pub live total = progress.total(@counted_progress)
pub live mails_to_read = unread_strays(@patch.value, @review.notes)

// This is a value of its own, so that the review isn't worked out again at each key.
live is_objecting = would_block(@writing.draft, @patch.value)

pub fn notes_on(id: Str) -> Notes { @saved_notes.all.get(id) else Notes {} }
fn draft_on(id: Str) -> Comment? { @saved_writing.all.get(id)?.draft }

// A review that stays shut shows no approval, since what can't be read may be an objection.
pub fn choice_on(id: Str) -> Verdict? { listed_choice(source_of(id), notes_on(id), draft_on(id)) }

// How many lines are read, and how many have to be. Only a skip needs its patch to be parsed.
pub fn figures_on(id: Str, entry: Entry) -> (Int, Int) {
  notes = notes_on(id)
  if not notes.skipped_files.is_empty() and entry.saved_text().patch() is some(parsed) {
    lines = progress.of_review(Review(Frozen.of(parsed), notes, false))
    return (lines.done(), lines.changed())
  }

  (notes.read_lines.size, entry.changed_lines)
}

pub fn review_of(text: Str) -> Text? {
  @entries.first_where(((_, entry)) => entry.source == text).map(((id, _)) => id)
}

// Opens a review of this patch. If it's been pasted before, that's the review that it has already.
pub fn begin(text: Str) {
  id = review_of(text) else add(Entry(text, parse(text)))
  router.push("?review={id}")
}

// Opens a new review, of the next version of the open one's patch.
pub fn begin_next(text: Str) {
  parsed = parse(text)
  carried = carry_on(@review, parsed)
  comparison = Frozen.of(carried.comparison)
  id = add(Entry { ..Entry(text, parsed), previous: @open_id, comparison })
  @saved_notes.set(id, carried.notes)
  router.push("?review={id}")
}

// Returns the new review's id.
fn add(take entry: Entry) -> Text {
  id = page.uuid()
  @saved_entries.set(id, entry)
  id
}

fn Entry.new(source: Str, parsed: Patch) -> Entry {
  Entry {
    source,
    edition: latest_edition,
    added: Clock.now(),
    title: parsed.title(),
    author: parsed.mails[0].author_name(),
    changed_lines: parsed.hunks.sum(hunk => hunk.lines.count(line => line.is_changed())),
  }
}

pub fn delete(id: Str) {
  @saved_entries.remove(id)
  @saved_notes.remove(id)
  @saved_writing.remove(id)
}

// The notes are only ever changed through a Review, which has kept them to its rules.
fn change(make_change: fn(edit Review)) {
  var changed = copy @review
  make_change(edit changed)
  @saved_notes.set(@open_id, changed.notes)
}

pub fn mark(spots: [Spot], is_read: Bool) { change(it => it.mark(spots, is_read)) }

pub fn mark_passage(passage: Passage, is_read: Bool) {
  mark(progress.changed_lines(@patch.value, passage), is_read)
}

pub fn mark_strays(mail: Size, is_read: Bool) { change(it => it.mark_strays(mail, is_read)) }
pub fn set_skipped(file: Size, is_skipped: Bool) { change(it => it.set_skipped(file, is_skipped)) }
pub fn choose(verdict: Verdict) { change(it => it.choose(verdict)) }
pub fn put(comment: Comment) { change(it => it.put(comment)) }
pub fn remove(comment_id: Str) { change(it => it.remove(comment_id)) }

// Undo may be pressed after the comment's review has been closed.
pub fn put_back(id: Str, comment: Comment) {
  its_patch = Frozen.of(source_of(id)?.patch() else return)
  var its_review = Review(its_patch, notes_on(id), would_block(draft_on(id), its_patch.value))
  its_review.put(comment)
  @saved_notes.set(id, its_review.notes)
}

pub fn change_writing(make_change: fn(edit Writing)) {
  // An approval that the draft withdrew mustn't come back when the draft changes or goes.
  if @saved_notes.all.get(@open_id)?.choice != @review.notes.choice {
    @saved_notes.set(@open_id, @review.notes)
  }

  var changed = @writing
  make_change(edit changed)
  @saved_writing.set(@open_id, changed)
}
