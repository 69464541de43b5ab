// The text of a mail that has stray changes, with the tick that they need.
import extra/viewers { escape_invisible }
import ../rules/mail { Mail }
import ../state/notebook

pub view StrayChanges(index: Size, mail: Mail) {
  <section class="strays" id="strays-{index}" tabindex="-1" aria-label="Stray changes">
    <header>
      <p>"This text is outside the diff, but may hold changes. Look at the marked lines."</p>
      <label>
        <input
          type="checkbox"
          aria-label="Stray changes read in mail {index + 1}"
          checked={notebook.review.notes.read_strays.has(index)}
          on.change={notebook.mark_strays(index, checked)}
        />
        "Stray changes read"
      </label>
    </header>
    <pre>
      for position, line in mail.unfolded key position {
        text = "{escape_invisible(line.text)}\n"
        if line.is_stray { <mark>{text}</mark> } else { "{text}" }
      }
    </pre>
  </section>
}
