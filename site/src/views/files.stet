// The patch itself: each mail, and the files that came in it.
import avatar { Avatar }
import ../rules/flow { flowed }
import ../rules/gaps
import ../rules/mail { Mail }
import ../rules/patch { PatchedFile }
import ../rules/progress { changed_lines_of_file }
import ../state/notebook
import ../state/screen
import ./lines { DiffRow }
import ./old_lines { DroppedLines }
import ./stray_changes { StrayChanges }
import ./thread { OutdatedThread }
import ./versions { Preface }

pub view Sheets() {
  <main id="changes" tabindex="-1" autofocus>
    for position, part in screen.parts key position row_height 600 {
      <div class="part">
        match part {
          :preface => <Preface/>
          :mail(index) => <Letter index={index} mail={notebook.patch.mails[index]}/>
          :file(index) => <FileSheet index={index} file={notebook.patch.files[index]}/>
        }
      </div>
    }
  </main>
}

view Letter(index: Size, mail: Mail) {
  <article class="letter">
    if not mail.subject.is_empty() { <h2>{mail.subject}</h2> }
    if not mail.author.is_empty() {
      <p class="row muted"><Avatar name={mail.author_name()}/>{mail.author}</p>
    }
    if mail.has_strays() {
      <StrayChanges index={index} mail={mail}/>
    } else {
      if not mail.message.is_empty() {
        <p class="message">
          if screen.is_narrow { "{flowed(mail.message)}" } else { "{mail.message}" }
        </p>
      }
      if not mail.rest.is_empty() {
        <details><summary>"Other text in this mail"</summary><pre>{mail.rest}</pre></details>
      }
    }
  </article>
}

view FileSheet(index: Size, file: PatchedFile) {
  <section class="sheet" id="file-{index}" aria-label={file.new_path}>
    <FileHeader index={index} file={file}/>
    if notebook.miscounted.has(index) { <p class="alert warning">{gaps.warning(file.new_path)}</p> }
    <OutdatedThread part={:file(index)}/>
    <DroppedLines paths={file.paths()}/>
    if screen.rows[index].is_empty() {
      <p class="no-lines muted">
        if file.is_binary {
          "This file is binary, so it can't be read here."
        } else if file.lacks_hunks {
          "This file's changed lines aren't in the patch, which may have been cut short."
        } else {
          "None of this file's lines have changed."
        }
      </p>
    }
    <div id="rows-{index}">
      for position, row in screen.rows[index] key position row_height 22 { <DiffRow row={row}/> }
    </div>
  </section>
}

pub view FileHeader(index: Size, file: PatchedFile) {
  live progress = notebook.file_progress[index]

  <header>
    <h3>
      if file.old_path != file.new_path {
        <span class="muted">"{file.old_path} → "</span>
      }
      {file.new_path}
    </h3>
    if file.fate != :edited { <span class="badge">{file.fate.name}</span> }
    if file.new_mode is some(mode) { <span class="badge warning">"mode {mode}"</span> }
    <span class="counts"><ins>"+{@progress.added}"</ins>" "<del>"−{@progress.removed}"</del></span>
    if notebook.review.is_skipped(index) { <span class="badge warning">"skipped"</span> }
    if @progress.changed() > 0 {
      <div class="controls">
        <SkipButton index={index}/>
        <label>
          <input
            type="checkbox"
            aria-label="Read all of {file.new_path}"
            checked={@progress.unread == 0}
            on.change={notebook.mark(changed_lines_of_file(notebook.patch.value, index), checked)}
          />
          "File read"
        </label>
      </div>
    }
  </header>
}

// One button does both jobs, so that it keeps the focus and the keys go on working.
pub view SkipButton(index: Size) {
  live is_skipped = notebook.review.is_skipped(index)
  live label = if @is_skipped { "Undo skip" } else { "Skip" }

  <button
    class="small"
    aria-label="{@label} {notebook.patch.with_series_label(index, notebook.patch.files[index].new_path)}"
    on.click={notebook.set_skipped(index, not @is_skipped)}
  >
    {@label}
  </button>
}
