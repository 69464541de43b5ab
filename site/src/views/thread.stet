// The comments under a row or at the top of a part, and the form in which one is written.
import browser
import icons { Icon }
import ../rules/citation { describe_lines }
import ../rules/margins { Pin }
import ../rules/notes { Comment, Excerpt, Kind }
import ../rules/remarks { describe_place }
import ../rules/rows { Part, Row }
import ../state/comments
import ../state/notebook
import ../state/screen
import ../state/typing
import ./old_lines { OldLines }

pub view Thread(row: Row) {
  live here = comments.pins.filter(pin => row.shows(pin.passage.end()))

  for pin in @here
      if pin.comment.id != comments.draft?.id
      key (pin.comment.id, pin.passage.hunk, pin.passage.first) {
    <Card pin={pin}/>
  }
  if comments.draft is some(draft)
      and draft.place is :current(passage)
      and row.shows(passage.end()) {
    <Composer key={draft.id} draft={draft}/>
  }
}

pub view OutdatedThread(part: Part) {
  live here = screen.outdated.get(part) else []

  for comment in @here {
    :outdated(excerpt) = comment.place else continue
    <div class="outdated" id="outdated-{excerpt.rank}" tabindex="-1">
      if comment.id == comments.draft?.id {
        <Composer draft={comment}/>
      } else {
        <OutdatedCard comment={comment} excerpt={excerpt}/>
      }
    </div>
  }
}

pub view KindIcon(kind: Kind) {
  match kind {
    :question => <Icon name={icons.circle_help}/>
    :nitpick => <Icon name={icons.feather}/>
    :blocking => <Icon name={icons.octagon_alert}/>
  }
}

pub view KindLabel(comment: Comment) {
  <strong class="kind">
    <KindIcon kind={comment.kind}/>{comment.kind.label}if comment.is_resolved { ", resolved" }
  </strong>
}

view Card(pin: Pin) {
  <article
    class="note"
    class.echo={pin.is_echo()}
    class.resolved={pin.comment.is_resolved}
    data-tone={pin.comment.kind.name}
  >
    <header>
      <KindLabel comment={pin.comment}/>
      <span class="place">{describe_lines(notebook.patch.value, pin.passage)}</span>
      <CardButtons comment={pin.comment}/>
    </header>
    <p>{pin.comment.text}</p>
    if pin.is_echo() {
      <small>
        "Written at the other end, on "
        <button class="link" on.click={comments.go_to(pin.comment)}>
          {describe_place(notebook.patch.value, pin.comment.place)}
        </button>
      </small>
    }
  </article>
}

view OutdatedCard(comment: Comment, excerpt: Excerpt) {
  <article class="note" class.resolved={comment.is_resolved} data-tone={comment.kind.name}>
    <header>
      <KindLabel comment={comment}/>
      <span class="badge">"Outdated"</span>
      <CardButtons comment={comment}/>
    </header>
    <span class="place">{describe_place(notebook.patch.value, comment.place)}</span>
    <OldLines lines={excerpt.lines}/>
    <p>{comment.text}</p>
  </article>
}

pub view CardButtons(comment: Comment) {
  <div class="buttons">
    if not comment.is_resolved {
      <button class="ghost small" on.click={comments.open(comment)}>"Edit"</button>
    }
    <button
      class="ghost small"
      on.click={notebook.put(Comment { ..comment, is_resolved: not comment.is_resolved })}
    >
      if comment.is_resolved { "Reopen" } else { "Resolve" }
    </button>
    <button class="ghost small" on.click={comments.delete(comment)}>"Delete"</button>
  </div>
}

table prompt(kind: Kind) -> Str {
  :question => "What would you like to know?"
  :nitpick  => "What small thing could be better?"
  :blocking => "What has to change before you can approve?"
}

// state/typing.stet says how this form is entered and left.
pub view Composer(draft: Comment) {
  <form
    class="note"
    data-tone={draft.kind.name}
    tabindex="-1"
    on.submit={comments.save()}
    on.keydown={typing.press_in_form(event)}
    on.focusin={typing.enter()}
    on.mousedown={typing.mouse_down_in_form(event)}
    on.click={typing.click_in_form()}
  >
    <header>
      <div class="segmented" role="group" aria-label="Kind of comment">
        for kind in Kind.all {
          <button
            type="button"
            aria-pressed={draft.kind == kind}
            on.click={
              comments.set_draft(Comment { ..draft, kind })
              typing.focus_field()
            }
          >
            <KindIcon kind={kind}/>{kind.label}
          </button>
        }
      </div>
      <span class="place">{describe_place(notebook.patch.value, draft.place)}</span>
    </header>
    if draft.place is :outdated(excerpt) { <OldLines lines={excerpt.lines}/> }
    <textarea
      id={typing.field_id}
      aria-label="Comment"
      placeholder={prompt(draft.kind)}
      value={draft.text}
      on.mount={typing.keep_caret(element)}
      on.input={comments.set_draft(Comment { ..draft, text: value })}
    ></textarea>
    <div class="row">
      <button class="primary small" disabled={not comments.can_save}>"Save comment"</button>
      <button type="button" class="ghost small" on.click={comments.discard()}>"Discard"</button>
    </div>
  </form>
}
