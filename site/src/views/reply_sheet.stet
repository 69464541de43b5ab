// The reply as it will be sent, and the fields that go into it.
import browser
import icons { Icon }
import storage
import widgets/toasts
import ../rules/reply { Format, Options }
import ../state/notebook

live format = storage.slot("format", Format.email)
live reviewer = storage.slot<Text>("reviewer", "")

live options = Options {
  format: @format.value,
  opening: notebook.writing.opening,
  reviewer: @reviewer.value,
}

pub view ReplyFields() {
  <label>
    "Opening words"
    <textarea
      placeholder="Thanks for the patch!"
      value={notebook.writing.opening}
      on.input={notebook.change_writing(it => it.opening = value)}
    ></textarea>
  </label>
  if notebook.review.verdict() == :approve {
    <label>
      "Reviewed by"
      <input
        placeholder="Your Name <you@example.org>"
        value={@reviewer.value}
        on.input={@reviewer.set(value)}
      />
    </label>
  }
}

pub view ReplySheet() {
  live text = reply.write(notebook.review, notebook.moves, @options)

  <div class="reply">
    <p class="subject">{reply.subject(notebook.patch.value)}</p>
    <pre tabindex="0" role="region" aria-label="Reply">
      for i, line in @text.lines() key i {
        <span class.quoted={line.starts_with("> ")}>"{line}\n"</span>
      }
    </pre>
    <div class="row">
      <div class="segmented" role="group" aria-label="Format">
        for choice in Format.all {
          <button aria-pressed={@format.value == choice} on.click={@format.set(choice)}>
            {choice.label}
          </button>
        }
      </div>
      <button class="end" on.click={Files.download(File([@text], @format.value.file_name))}>
        <Icon name={icons.download}/>"Download"
      </button>
      <button class="primary" on.click={copy_reply(@text)}>
        <Icon name={icons.clipboard}/>"Copy reply"
      </button>
    </div>
  </div>
}

action copy_reply(text: Text) {
  skip if running

  if await Clipboard.write(text) {
    toasts.show("The reply is on your clipboard.", kind: :success)
  } else {
    toasts.show("This browser wouldn't copy it. Download it instead.", kind: :error)
  }
}
