// One row of a file: a hunk's header, a line, or two lines side by side.
import extra/viewer_parts
import extra/viewers
import ../rules/citation
import ../rules/hunk { Side }
import ../rules/passage { Passage, Spot, line_at, whole_hunk }
import ../rules/rows { Row }
import ../rules/selection { Point }
import ../state/cursor
import ../state/notebook

pub view DiffRow(row: Row) {
  <div>
    match row {
      :header(hunk) => <HunkHeader hunk={hunk}/>
      :single(spot) => <CodeLine spot={spot} column={none}/>
      :pair(left, right) => <div class="pair">
        <Half spot={left} side={:old}/><Half spot={right} side={:new}/>
      </div>
    }
  </div>
}

view HunkHeader(hunk: Size) {
  live passage = whole_hunk(notebook.patch.value, hunk)

  <div class="hunk">
    <span class="extent">{citation.describe_lines(notebook.patch.value, @passage)}</span>
    <span class="heading">{notebook.patch.hunks[hunk].heading}</span>
  </div>
}

view Half(spot: Spot?, side: Side) {
  <div class="half" data-side={side.name}>
    if spot is some(shown) { <CodeLine spot={shown} column={side}/> }
  </div>
}

// `column` is none if the line has the whole width, and so shows both of its numbers.
view CodeLine(spot: Spot, column: Side?) {
  live change = line_at(notebook.patch.value, spot).change
  live is_selected =
    cursor.selected is some(passage) and passage.shows_at(notebook.patch.value, spot, column)

  <div
    class="line"
    class.selected={@is_selected}
    data-change={@change.name}
    on.pointerdown={
      if event.button == 0 and not event.touch { cursor.press(Point { spot, column }, event.shift) }
    }
    on.pointerenter={cursor.drag_over(Point { spot, column })}
  >
    <Numbers spot={spot} column={column}/>
    <span class="sign">{@change.sign}</span>
    <code>
      <viewer_parts.Spans spans={viewers.spans(line_at(notebook.patch.value, spot).text, [], [])}/>
    </code>
  </div>
}

view Numbers(spot: Spot, column: Side?) {
  // A mouse has already selected the line by the time that it clicks.
  var was_mouse = false

  <button
    class="numbers plain"
    tabindex="-1"
    aria-label="Select {name_line(spot, column)}"
    on.pointerdown={@was_mouse = not event.touch}
    on.click={if not replace(edit @was_mouse, false) { cursor.tap(Point { spot, column }) }}
  >
    for side in Side.all if (column else side) == side {
      <span>
        if notebook.patch.hunks[spot.hunk].number(spot.index, side) is some(number) { "{number}" }
      </span>
    }
  </button>
}

fn name_line(spot: Spot, column: Side?) -> Text {
  citation.describe(notebook.patch.value, Passage { ..spot.alone(), only: column })
}
