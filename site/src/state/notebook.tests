// saved_2027_01 has a review as the page saved it in January 2027. People have reviews like it in
// their browsers, so if a test here fails, mend the code and leave those files as they are.
import test_tabs { BrowserTab, css, open_tab, wait }
import ../helpers { give_next, one_line_patch, quoted, reply_of, word_diff, wrapped_patch }

const series: Str = embed "saved_2027_01/series.patch"
const its_notes: Str = embed "saved_2027_01/notes.json"
const its_writing: Str = embed "saved_2027_01/writing.json"

// Stores a review as the page did before it had editions, and shows the list of reviews.
fn list_saved(pasted: Str, title: Str, changed_lines: Int, notes_json: Str) -> BrowserTab {
  entry = """
    \{"source":{json.encode(Text(pasted))},"added":"2027-03-01T09:00:00.000252Z",
    "title":"{title}","author":"Noor Haddad","changed_lines":{changed_lines}}
    """
  tab = open_tab("/")
  tab.resize(1280, 3200)
  tab.store_file("patches/kept", entry.bytes)
  tab.store_file("notes/kept", notes_json.bytes)
  tab.reload()
  tab
}

// Opens the review in saved_2027_01, with these notes in place of its own.
fn open_saved(notes_json: Str, pasted: Str = series) -> BrowserTab {
  tab = list_saved(pasted, "Sail twice a day", 15, notes_json)
  tab.store_file("writing/kept", its_writing.bytes)
  tab.visit("/?review=kept")
  tab.reload()
  tab
}

test "a saved review opens with its ticks and comments on the same lines" with test_tabs {
  tab = open_saved(its_notes)
  expect tab.texts(css(".total")) == ["6 of 15 read"]
  ticked = [
    "isles.txt, old line 2 (patch 1/2)",
    "old.py, old line 1 (patch 1/2)",
    "schema.sql, new line 3 (patch 1/2)",
    "schema.sql, old line 14 (patch 1/2)",
    "fares.py, new line 1 (patch 2/2)",
    "tides.txt, old line 4 (patch 2/2)",
  ]
  for line in ticked { expect tab.is_checked("Read {line}") }

  expect tab.texts(css("form .place")) == ["schema.sql, new line 5 (patch 2/2)"]
  expect tab.value("Comment") == "What about"
  tab.click("Comments (3)")
  expect tab.texts(css(".entry.resolved :is(.words, small)"))
    == ["Spell it out.", "waves.txt, new line 4 (patch 2/2)"]
  tab.click("Finish review")
  tab.click("Copy reply")
  expect tab.copied() == """
    Hi Noor,

    No verdict yet (1 blocking comment, 1 question).
    I've read 6 of 15 changed lines.
    This review doesn't cover logo.png, which is binary.

    In isles.txt, new line 3 (patch 1/2):
    >   3 +Tiree

    Question: Is there a pier?

    In schema.sql, old lines 4-5 (patch 1/2):
    > 4   -  day date,
    > 5 5    seats int

    Blocking: Reports use the day.

    """
}

test "each line keeps the position that notes are saved by, however the patch was mailed" {
  text =
    each(Text(series), series.replace("\n", "\r\n"), series.replace(" \n", "\n"), quoted(series))
  expect parse(text).hunks.map(hunk => hunk.lines.map(line => Text(line.change.sign)).join(""))
    == [" -++", "-", "  --++  ", "  -+", "+", "  -+  ", "  -+ "]
}

test "each file keeps the position that skips are saved by" {
  text = "Only in b: a.b\nBinary files a/p and b/p differ\n{wrapped_patch}Only in b: z\n"
  expect parse(text).files.map(file => file.new_path) == ["a.b", "p", "a.c", "z"]
  expect parse(series).files.map(file => file.new_path) == [
    "isles.txt", "logo.png", "old.py", "run", "schema.sql", "fares.py", "schema.sql", "waves.txt",
  ]
}

test "a saved patch that would be refused today still opens" with test_tabs {
  pasted = series.replace(" );\n@@", " );\n \n@@")
  expect parse(pasted) fails _
  expect open_saved(its_notes, pasted: pasted).texts(css(".total")) == ["6 of 15 read"]
}

const quoting_series: Str = embed "../from_git/quoted_subject.patch"

test "a saved tick for stray changes stays on its text, though mails are now split otherwise"
    with test_tabs {
  tab = open_saved(`{"read_strays":[2]}`, pasted: quoting_series.replace(" 9\n", " 9\nwrapped\n"))
  expect tab.texts(css(".strays mark")) == ["wrapped"] and tab.is_checked(css(".strays input"))
}

const second_version: Str = embed "../from_git/interdiff.patch"

// Two hunks and two files of this are in its interdiff, which used to count.
test "a saved review with an interdiff keeps each tick, skip and comment in its place"
    with test_tabs {
  notes_json = `{"read_lines":[{"hunk":2,"index":4}],"skipped_files":[3],"comments":[`
    + `{"id":"c","kind":"question","passage":{"hunk":4,"first":2,"last":2},"text":"Why?"}]}`
  tab = open_saved(notes_json, pasted: second_version)
  tab.click("Delete")
  tab.click("All reviews")
  expect tab.texts(css(".standing")) == ["1 of 8 read · 0 comments"]
  tab.click("Undo")
  tab.click("Sail twice a day")
  expect tab.is_checked("Read a.c, new line 5 (patch 1/2)")
  expect reply_of(tab)
    .contains("b.c (patch 2/2), which I skipped.\n\nIn b.c, new line 2 (patch 2/2):\n>   2 +two\n")
}

test "the next version of such a review is read afresh, and leaves it as it was" with test_tabs {
  tab = list_saved(second_version, "Cover", 10, `{}`)
  tab.click("Cover")
  expect tab.texts(css(".total")) == ["0 of 10 read"]
  expect tab.texts(css("[role=tree] .name")).has("patch 0/2")
  give_next(tab, second_version.replace("PATCH v2", "PATCH v3"))
  tab.reload()
  expect tab.texts(css(".total")) == ["0 of 6 read"]
  expect tab.texts(css("[role=tree] .name")) == ["patch 1/2", "a.c", "patch 2/2", "b.c"]
  tab.click("Open the earlier review")
  expect tab.texts(css(".total")) == ["0 of 10 read"]
}

test "a saved binary file keeps its misread name, until it's pasted afresh" with test_tabs {
  line = "Binary files a/terms and conditions.pdf and b/terms and conditions.pdf differ"
  tab = list_saved(line, "Terms", 0, `{}`)
  tab.click("Terms")
  expect tab.texts(css(".sheet h3")) == ["a/terms → conditions.pdf and b/terms and conditions.pdf"]
  tab.click("All reviews")
  tab.click("Delete Terms")
  tab.click("Delete")
  tab.paste("Patch", line)
  tab.click("Start reviewing")
  expect tab.texts(css(".sheet h3")) == ["terms and conditions.pdf"]
}

test "a saved word diff still opens, with its comment" with test_tabs {
  comment = `{"id":"c","kind":"question","passage":{"hunk":0,"first":1,"last":1},"text":"Why?"}`
  tab = open_saved("\{\"comments\":[{comment}]}", pasted: word_diff)
  expect tab.texts(css(".note :is(.place, p)")) == ["old line 5, new line 5", "Why?"]
}

test "an approval that's saved without being earned shows nowhere" with test_tabs {
  tab = open_saved(its_notes.replace(`"choice": "comment"`, `"choice": "approve"`))
  tab.click("Finish review")
  expect tab.is_disabled("Approve") and tab.is_checked("Request changes")
  tab.click("Back to the patch")
  tab.click("All reviews")
  expect tab.texts(css(".standing")) == ["6 of 15 read · 3 comments"]
  expect tab.texts(css(".reviews .badge")).is_empty()
}

test "deleting a review removes all that was saved of it, and nothing of another" with test_tabs {
  tab = open_saved(its_notes)
  tab.click("All reviews")
  tab.click("Try a sample patch")
  tab.click("Read ferry/bookings.py, old line 2")
  tab.click("All reviews")
  tab.click("Delete Sail twice a day")
  tab.click("Delete")
  wait(1s)
  tab.reload()
  expect tab.texts(css(".standing")) == ["1 of 45 read · 0 comments"]
  for name in ["patches", "notes", "writing"] { expect tab.stored_file("{name}/kept") is none }
}

test "a review isn't opened without its objection because its notes can't be read" with test_tabs {
  tab = open_saved(its_notes.replace("question", "praise"))
  expect tab.count(css(".total")) == 0
  expect tab.has_text(css(".alert"), "can't be read")
}

test "nothing that can't be read is ever written over" with test_tabs {
  (name, damaged) = each(
    ("notes/kept", its_notes.replace("question", "praise")),
    ("notes/kept", Text(its_notes[..300])),
    ("writing/kept", its_writing.replace("question", "praise")),
  )
  tab = open_saved(its_notes)
  tab.click(css("[data-tone=blocking] button", text: "Delete"))
  wait(1s)
  tab.store_file(name, damaged.bytes)
  wait(1s)
  tab.click("Undo")
  for key in ["u", "r", "q", "a"] { tab.press(key) }
  wait(1s)
  expect tab.stored_file(name)?.text() == damaged
}

// An approval of a patch with one changed line, as it was saved in January 2027.
fn list_approved(pasted: Str) -> BrowserTab {
  approval = `{"read_lines":[{"hunk":0,"index":1}],"comments":[],"choice":"approve"}`
  list_saved(pasted, "Changes to a.c", 1, approval)
}

test "an old review keeps its tick and its approval when it gains a lone file" with test_tabs {
  tab = list_approved("Only in b: a.b\n{one_line_patch}")
  expect tab.is_visible("Approved")
  tab.click("Changes to a.c")
  expect tab.texts(css(".sheet h3")) == ["a.b", "a.c"] and tab.is_checked("Read a.c, new line 2")
}

test "an old review is listed with its version's name, and has nothing skipped" with test_tabs {
  tab = list_approved("Subject: [PATCH v3]\n\n{one_line_patch}")
  expect tab.texts(css(".version, .standing")) == ["v3", "1 of 1 read · 0 comments"]
  tab.click("Changes to a.c")
  expect tab.texts(css(".sheet header button, nav .left")) == ["read", "Skip"]
}

test "an old approval is lost just if its patch has stray changes" with test_tabs {
  has_strays = each(false, true)
  tab = list_approved(if has_strays { wrapped_patch } else { one_line_patch })
  expect tab.is_visible("Approved") == not has_strays
  tab.click("Changes to a.c")
  expect tab.is_checked("Read a.c, new line 2")
  if has_strays { tab.click("Stray changes read in mail 1") }
  tab.click("Finish review")
  expect tab.is_enabled("Approve") and tab.is_checked("Approve") == not has_strays
}

const half_written =
  `{"draft":{"id":"d","kind":"blocking","passage":{"hunk":0,"first":1,"last":1},"text":"No"}}`

test "an old approval doesn't come back when the objection beside it goes" with test_tabs {
  tab = list_approved(one_line_patch)
  tab.store_file("writing/kept", half_written.bytes)
  tab.reload()
  expect not tab.is_visible("Approved")
  tab.click("Changes to a.c")
  if each(true, false) { tab.click("Question") } else { tab.type("Comment", "") }
  tab.click("Finish review")
  expect tab.is_enabled("Approve") and tab.is_checked("Just comment")
}

test "a draft that can't be read hides an approval, and one on no line doesn't" with test_tabs {
  (draft, is_listed) =
    each((Text(half_written[..40]), false), (half_written.replace("0", "9"), true))
  tab = list_approved(one_line_patch)
  tab.store_file("writing/kept", draft.bytes)
  tab.reload()
  expect tab.is_visible("Approved") == is_listed
}
