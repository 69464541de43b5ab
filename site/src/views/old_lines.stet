// Lines of an earlier version, with the numbers that they had. They can't be selected or ticked.
import extra/viewer_parts
import extra/viewers/code
import ../rules/notes { Quoted }

pub view OldLines(lines: [Quoted]) {
  <div class="old-lines">
    for position, quoted in lines key position row_height 22 {
      <div class="old-line" data-change={quoted.line.change.name}>
        <span class="old-number">
          if quoted.old_number is some(number) { "{number}" }
        </span>
        <span class="new-number">
          if quoted.new_number is some(number) { "{number}" }
        </span>
        <span class="sign">{quoted.line.change.sign}</span>
        <code>
          <viewer_parts.Spans spans={code.spans(quoted.line.text, none, [])}/>
          if quoted.line.lacks_newline { <small>"no newline at end of file"</small> }
        </code>
      </div>
    }
  </div>
}
