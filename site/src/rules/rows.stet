// Laying a patch's lines out in rows, in one column or two.
import json { Json }
import ./hunk { Line }
import ./mail { Mail }
import ./passage { Spot }
import ./patch { Patch, Paths }

pub table Layout | label: Str {
  unified        | "Unified"
  split          | "Split"
}

pub Layout is Json

// In a pair, an unchanged line is on both sides.
pub type Row = header(hunk: Size) | single(Spot) | pair(left: Spot?, right: Spot?)

pub fn Row.shows(self, spot: Spot) -> Bool {
  match self {
    :header(_) => false
    :single(only) => only == spot
    :pair(left, right) => left == spot or right == spot
  }
}

pub fn rows_by_file(patch: Patch, layout: Layout) -> List<List<Row>> {
  var files = List.filled(patch.files.size, List<Row>())
  for position, hunk in patch.hunks {
    edit rows = files[hunk.file]
    rows.push(:header(position))
    if layout == :split {
      rows.append(pair_lines(position, hunk.lines))
    } else {
      for index in 0..hunk.lines.size { rows.push(:single(Spot { hunk: position, index })) }
    }
  }

  files
}

fn pair_lines(hunk: Size, lines: [Line]) -> List<Row> {
  var rows = List<Row>(), removed = List<Spot>(), added = List<Spot>()
  for index, line in lines {
    spot = Spot { hunk, index }
    match line.change {
      :removed => removed.push(spot)
      :added => added.push(spot)
      :unchanged => {
        rows.append(side_by_side(replace(edit removed, []), replace(edit added, [])))
        rows.push(:pair(spot, spot))
      }
    }
  }

  rows + side_by_side(removed, added)
}

fn side_by_side(removed: [Spot], added: [Spot]) -> List<Row> {
  List.filled_by(max(removed.size, added.size), i => Row.pair(removed.get(i), added.get(i)))
}

// One of the things that the page stacks up, by its position in the patch's mails or files. The
// preface is above them all, and is about the patch's other versions.
pub type Part = preface | mail(Size) | file(Size)

// Where an outdated comment on these paths shows.
pub fn part_for(patch: Patch, paths: Paths) -> Part {
  match patch.files.find_where(file => file.paths() == paths) {
    some(index) => :file(index)
    none => :preface
  }
}

// Each mail, and then the files that came in it.
pub fn parts_in_order(patch: Patch, has_preface: Bool) -> List<Part> {
  var parts = List<Part>()
  if has_preface { parts.push(:preface) }
  for position, mail in patch.mails {
    if mail != (Mail {}) { parts.push(:mail(position)) }
    for index, file in patch.files {
      if file.mail == position { parts.push(:file(index)) }
    }
  }

  parts
}
