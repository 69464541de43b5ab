// The note above a moved block, which leads to its other end.
import icons { Icon }
import extra/viewers { escape_invisible }
import ../rules/citation
import ../rules/hunk { Side }
import ../rules/moves { Move, unindented }
import ../rules/passage { Passage, Spot, line_at }
import ../state/cursor
import ../state/notebook

pub view MoveBanner(spot: Spot) {
  live side = if line_at(notebook.patch.value, spot).change == :removed {
    Side.old
  } else {
    Side.new
  }

  match notebook.origins.get(spot) {
    some(:moved(move)) if move.start(@side) == spot => <div class="banner">
      <Icon name={icons.arrow_right_left}/>
      <span>"{caption(move, @side)} "<OtherEnd passage={move.passage(@side.other())}/></span>
    </div>
    some(:edited_in_move(counterpart)) => <div class="banner edited">
      <Icon name={icons.triangle_alert}/>
      <span>
        "Changed on the way. Compare "<OtherEnd passage={counterpart.alone()}/>": "
        <code>{escape_invisible(unindented(line_at(notebook.patch.value, counterpart).text))}</code>
      </span>
    </div>
    else => {}
  }
}

fn caption(move: Move, side: Side) -> Str {
  wording(side, move.is_reindented(notebook.patch.value), move.is_in_place(notebook.patch.value))
}

table wording(side: Side, is_reindented: Bool, is_in_place: Bool) -> Str {
  :old | false | _     => "Moved to"
  :new | false | _     => "Moved from"
  :old | true  | false => "Moved and reindented to"
  :new | true  | false => "Moved and reindented from"
  :old | true  | true  => "Reindented as"
  :new | true  | true  => "Reindented from"
}

view OtherEnd(passage: Passage) {
  <button class="link" on.click={cursor.go_to(passage)}>
    {citation.describe(notebook.patch.value, passage)}
  </button>
}
