// One row of a file: a hunk's header, a line, or two lines side by side.
import extra/viewer_parts
import extra/viewers { Span }
import ../rules/citation
import ../rules/hunk { Line, Side }
import ../rules/passage { Passage, Spot, line_at, whole_hunk }
import ../rules/progress
import ../rules/rows { Row }
import ../rules/selection { Point }
import ../state/comments
import ../state/cursor
import ../state/notebook
import ../state/screen
import ./move_banner { MoveBanner }
import ./thread { Thread }

pub view DiffRow(row: Row) {
  <div>
    match row {
      :header(hunk) => <HunkHeader hunk={hunk}/>
      :single(spot) => <AnnotatedLine spot={spot} column={none}/>
      :pair(left, right) => <div class="pair">
        <Half spot={left} side={:old}/><Half spot={right} side={:new}/>
      </div>
    }
    <Thread row={row}/>
  </div>
}

pub view HunkHeader(hunk: Size) {
  live passage = whole_hunk(notebook.patch.value, hunk)

  <div class="hunk">
    <span class="extent">{citation.describe_lines(notebook.patch.value, @passage)}</span>
    <span class="heading">{notebook.patch.hunks[hunk].heading}</span>
    <label>
      <input
        type="checkbox"
        aria-label="Read the hunk at {citation.describe(notebook.patch.value, @passage)}"
        checked={progress.of_hunk(notebook.review, hunk).unread == 0}
        on.change={notebook.mark_passage(@passage, checked)}
      />
      "Hunk read"
    </label>
  </div>
}

view Half(spot: Spot?, side: Side) {
  <div class="half" data-side={side.name}>
    if spot is some(shown) { <AnnotatedLine spot={shown} column={side}/> }
  </div>
}

view AnnotatedLine(spot: Spot, column: Side?) {
  <MoveBanner spot={spot}/>
  <CodeLine spot={spot} column={column}/>
}

// `column` is none if the line has the whole width, and so shows both of its numbers.
view CodeLine(spot: Spot, column: Side?) {
  live change = line_at(notebook.patch.value, spot).change
  live is_selected =
    cursor.selected is some(passage) and passage.shows_at(notebook.patch.value, spot, column)

  <div
    class="line"
    class.selected={@is_selected}
    class.moved={notebook.origins.get(spot) is some(:moved(_))}
    class.read={notebook.review.is_read(spot)}
    data-change={@change.name}
    on.pointerdown={
      if event.button == 0 and not event.touch { cursor.press(Point { spot, column }, event.shift) }
    }
    on.pointerenter={cursor.drag_over(Point { spot, column })}
  >
    <span class="tick">
      if @change != :unchanged { <Tick spot={spot}/> }
    </span>
    <Numbers spot={spot} column={column}/>
    <span class="sign">{@change.sign}</span>
    <Code spot={spot}/>
    if notebook.since_previous is some(comparison) and comparison.new_lines.has(spot) {
      <span class="fresh" data-tip="New in this version">"new"</span>
    }
  </div>
}

pub view Tick(spot: Spot) {
  <input
    type="checkbox"
    tabindex="-1"
    aria-label="Read {name_line(spot, none)}"
    checked={notebook.review.is_read(spot)}
    on.pointerdown={event.stop_propagation()}
    on.change={notebook.mark([spot], checked)}
  />
}

view Code(spot: Spot) {
  live line = line_at(notebook.patch.value, spot)
  live counterpart: Line? = match notebook.origins.get(spot) {
    some(:edited(other) | :edited_in_move(other)) => line_at(notebook.patch.value, other)
    else => none
  }

  <code>
    for i, span in screen.syntax[spot.hunk].color(spot.index, @line, @counterpart) key i {
      // The viewers' own mark is the same yellow on a removed line as on an added one.
      <span class.word={span.is_marked}>
        <viewer_parts.Spans spans={[Span { ..span, is_marked: false }]}/>
      </span>
    }
    if @line.lacks_newline { <small>"no newline at end of file"</small> }
  </code>
}

view Numbers(spot: Spot, column: Side?) {
  // A mouse has already selected the line by the time that it clicks.
  var was_mouse = false
  live pin = comments.pins.last_where(
    pin => not pin.comment.is_resolved and pin.passage.shows_at(notebook.patch.value, spot, column)
  )

  <button
    class="numbers plain"
    data-tone={@pin?.comment.kind.name}
    tabindex="-1"
    aria-label="Select {name_line(spot, column)}"
    on.pointerdown={@was_mouse = not event.touch}
    on.click={if not replace(edit @was_mouse, false) { cursor.tap(Point { spot, column }) }}
  >
    for side in Side.all if (column else side) == side {
      <span>
        if notebook.patch.hunks[spot.hunk].number(spot.index, side) is some(number) { "{number}" }
      </span>
    }
  </button>
}

fn name_line(spot: Spot, column: Side?) -> Text {
  citation.describe(notebook.patch.value, Passage { ..spot.alone(), only: column })
}
