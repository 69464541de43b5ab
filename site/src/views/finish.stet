// The dialog in which a verdict is given and the reply is taken away.
import icons { Icon }
import widgets/dialog
import ../rules/notes { Verdict }
import ../rules/remarks { open_comments }
import ../rules/review { blocks }
import ../state/comments
import ../state/cursor
import ../state/notebook
import ../state/typing
import ./reply_sheet { ReplyFields, ReplySheet }

pub view FinishDialog(on.close) {
  <dialog.Dialog class="finish" aria-label="Your verdict and reply" on.close={on.close()}>
    <div class="title">
      <h2>"Your verdict and reply"</h2>
      <button class="ghost icon" aria-label="Back to the patch" on.click={on.close()}>
        <Icon name={icons.x}/>
      </button>
    </div>
    <div class="halves">
      <div class="stack">
        <Checklist on.leave={on.close()}/>
        <Verdicts/>
        <ReplyFields/>
      </div>
      <ReplySheet/>
    </div>
  </dialog.Dialog>
}

view Checklist(on.leave) {
  live objections = open_comments(notebook.review).filter(blocks)

  <ul class="checklist">
    if notebook.total.unread > 0 {
      <Outstanding
        label="Read on"
        on.show={
          cursor.go_to_unread()
          on.leave()
        }
      >
        "{notebook.total.unread.with_noun("changed line is", "changed lines are")} unread"
      </Outstanding>
    } else if notebook.file_progress.find_where(file => file.unread > 0) is some(skipped) {
      <Outstanding
        label="Go to them"
        on.show={
          cursor.go_to_file(skipped)
          on.leave()
        }
      >
        "Only skipped lines are unread, and they hold back approval"
      </Outstanding>
    } else {
      <Settled>"No changed line is unread"</Settled>
    }
    if notebook.mails_to_read.first() is some(mail) {
      <Outstanding
        label="Read them"
        on.show={
          cursor.go_to_strays(mail)
          on.leave()
        }
      >
        "Stray changes are unread in {notebook.mails_to_read.size.with_noun("mail", "mails")}"
      </Outstanding>
    }
    if @objections.first() is some(first) {
      <Outstanding
        label="Show me"
        on.show={
          comments.go_to(first)
          on.leave()
        }
      >
        "{@objections.size.with_noun("blocking comment is", "blocking comments are")} open"
      </Outstanding>
    } else if notebook.review.is_objecting {
      <Outstanding
        label="Show me"
        on.show={
          typing.resume()
          on.leave()
        }
      >
        "An unsaved blocking comment holds back approval"
      </Outstanding>
    } else {
      <Settled>"No blocking comment is open"</Settled>
    }
    if comments.has_unsaved_work {
      <Outstanding
        label="Finish it"
        on.show={
          typing.resume()
          on.leave()
        }
      >
        "An unsaved comment isn't in the reply"
      </Outstanding>
    }
  </ul>
}

view Settled(children: view()) {
  <li class="settled"><Icon name={icons.circle_check}/><span>children()</span></li>
}

view Outstanding(label: Str, children: view(), on.show) {
  <li>
    <Icon name={icons.circle_dashed}/>
    <span>children()</span>
    <button class="link" on.click={on.show()}>{label}</button>
  </li>
}

// A verdict can be selected without having been picked. A click on it is then no change, and Space
// isn't even a click.
pub view Verdicts() {
  <fieldset>
    <legend class="sr-only">"Verdict"</legend>
    for verdict in Verdict.all {
      is_offered = verdict != :approve or notebook.review.can_approve()
      <label class="verdict">
        <input
          type="radio"
          name="verdict"
          aria-label={verdict.label}
          disabled={not is_offered}
          checked={notebook.review.verdict() == verdict}
          on.change={notebook.choose(verdict)}
          on.click={notebook.choose(verdict)}
          on.keydown.space={notebook.choose(verdict)}
        />
        <span>{verdict.label}</span>
        if not is_offered {
          <span class="locked"><Icon name={icons.lock}/>"Not yet"</span>
        }
      </label>
    }
  </fieldset>
}
