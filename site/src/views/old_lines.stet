// Lines of an earlier version, with the numbers that they had. They can't be selected or ticked.
import icons { Icon }
import extra/viewer_parts
import extra/viewers/code
import ../rules/comparison { Dropped }
import ../rules/notes { Quoted }
import ../rules/patch { Paths }
import ../state/notebook

// The previous version's changed lines that had these paths, and have no partner.
pub view DroppedLines(paths: Paths) {
  comparison = notebook.since_previous else return

  for position, file in comparison.dropped if file.paths == paths key position {
    <Fold file={file}/>
  }
}

view Fold(file: Dropped) {
  var is_open = false

  <div class="fold">
    <button class="ghost small" aria-expanded={@is_open} on.click={@is_open = not @is_open}>
      <Icon name={if @is_open { icons.chevron_down } else { icons.chevron_right }}/>
      "{file.lines.size.with_noun("changed line", "changed lines")} of the previous version"
      if file.series_label is some(label) { " ({label})" }
      " with no match here"
    </button>
    if @is_open { <OldLines lines={file.lines}/> }
  </div>
}

pub view OldLines(lines: [Quoted]) {
  <div class="old-lines">
    for position, quoted in lines key position row_height 22 {
      <div class="old-line" data-change={quoted.line.change.name}>
        <span class="old-number">
          if quoted.old_number is some(number) { "{number}" }
        </span>
        <span class="new-number">
          if quoted.new_number is some(number) { "{number}" }
        </span>
        <span class="sign">{quoted.line.change.sign}</span>
        <code>
          <viewer_parts.Spans spans={code.spans(quoted.line.text, none, [])}/>
          if quoted.line.lacks_newline { <small>"no newline at end of file"</small> }
        </code>
      </div>
    }
  </div>
}
