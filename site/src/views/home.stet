// The first screen, where a review is begun or taken up again.
import icons { Icon }
import widgets/dialog
import widgets/relative_time { RelativeTime }
import ../state/notebook { Entry }
import ./paste { PasteBox }

pub view Home() {
  <main>
    <title>"Patch Review Notebook"</title>
    <header>
      <p class="name"><Icon name={icons.notebook_pen}/>"Patch Review Notebook"</p>
      <h1>"Read " <mark>"every line"</mark> " before you say yes."</h1>
      <p class="muted">
        "Paste a patch, write in its margins, and send back a reply with the right line numbers. "
        "It never leaves this browser."
      </p>
    </header>
    if notebook.is_unreadable {
      <p class="alert warning">
        "What was saved of that review can't be read, so it's been left as it is. "
        "To start afresh, delete it and paste the patch again."
      </p>
    } else if not notebook.open_id.is_empty() {
      <p class="alert warning">"That review isn't in this browser's notebook."</p>
    }
    <PasteBox/>
    if not notebook.entries.is_empty() {
      <section>
        <h2>"Your reviews"</h2>
        <ul class="list reviews" tabindex="-1">
          for (id, entry) in notebook.entries key id { <SavedReview id={id} entry={entry}/> }
        </ul>
      </section>
    }
    <Introduction/>
  </main>
}

view Introduction() {
  <div class="introduction">
    <section>
      <h2><Icon name={icons.list_checks}/>"Keep your place"</h2>
      <p>
        "Tick off changes as you read. Approval waits for the last one, and for each objection."
      </p>
    </section>
    <section>
      <h2><Icon name={icons.arrow_right_left}/>"See what only moved"</h2>
      <p>
        "A moved block has your comments at both ends. A line that changed on the way stands out."
      </p>
    </section>
    <section>
      <h2><Icon name={icons.reply}/>"Reply exactly"</h2>
      <p>"Each comment quotes just its own lines, with their file, side and numbers."</p>
    </section>
  </div>
}

view SavedReview(id: Str, entry: Entry) {
  live notes = notebook.notes_on(id)
  live version = entry.saved_text().version()
  live choice = notebook.choice_on(id)
  live figures = notebook.figures_on(id, entry)

  <li>
    <div>
      <a href="?review={id}">{entry.title}</a>
      if @version is some(name) { " " <span class="version muted">{name}</span> }
      <small>
        if not entry.author.is_empty() { "{entry.author} · " }
        <span class="standing">
          "{@figures.0.with_commas()} of {@figures.1.with_commas()} read · "
          {@notes.comments.size.with_noun("comment", "comments")}
        </span>
        " · "
        <RelativeTime at={entry.added} is_past={true}/>
      </small>
    </div>
    <span class="badges">
      if not notebook.ids_after(id).is_empty() { <span class="badge">"Superseded"</span> }
      if @choice is some(verdict) {
        <span
          class="badge"
          class.success={verdict == :approve}
          class.danger={verdict == :request_changes}
        >
          {verdict.outcome}
        </span>
      }
    </span>
    <button
      class="ghost icon"
      aria-label="Delete {entry.title}"
      on.click={ask_to_delete(id, entry.title)}
    >
      <Icon name={icons.trash_2}/>
    </button>
  </li>
}

action ask_to_delete(id: Text, title: Text) {
  skip if running

  detail = "The patch “{title}” and all your notes on it will be gone."
  if await dialog.confirm(
    "Delete this review?",
    detail: detail,
    accept: "Delete",
    is_destructive: true,
  ) {
    notebook.delete(id)
  }
}
