// Saying where a passage is, in terms that someone with the files can follow.
import ./hunk { Hunk, Side }
import ./passage { Passage, Spot }
import ./patch { Patch }

// Some lines of the old or the new file, by their numbers.
pub data Citation { path: Text, side: Side, first: Int, last: Int }

spec fn Citation.names(self, hunk: Hunk, index: Size) -> Bool {
  require index < hunk.lines.size

  hunk.number(index, @side) is some(number) and @first <= number <= @last
}

// A passage has a citation for each side that it's about.
pub fn cite(patch: Patch, passage: Passage) -> List<Citation> {
  require passage.fits(patch)
  spec its_hunk = patch.hunks[passage.hunk]
  spec file = patch.files[its_hunk.file]

  claim 1 <= result.size <= 2

  // A file that was renamed goes by the name that it has on the cited side.
  claim every cited in result {
    cited.path == if cited.side == :old { file.old_path } else { file.new_path }
  }

  // A selection in one column is cited on that side alone.
  claim if passage.only is some(side) {
    every cited in result { cited.side == side }
  }

  // Any other is cited on the sides that it changes, or on both if it changes neither.
  spec lines = its_hunk.lines[passage.first..=passage.last]
  spec removes = any line in lines { line.change == :removed }
  spec adds = any line in lines { line.change == :added }
  claim if passage.only is none {
    (any cited in result { cited.side == :old }) == (removes or not adds)
      and (any cited in result { cited.side == :new }) == (adds or not removes)
  }

  // Every selected line is cited, and no other.
  claim every index in 0..its_hunk.lines.size {
    passage.covers(patch, Spot { hunk: passage.hunk, index })
      == any cited in result { cited.names(its_hunk, index) }
  }

  // A citation begins and ends at selected lines, so it never reaches outside the hunk.
  claim every cited in result {
    (any index in passage.first..=passage.last {
      its_hunk.number(index, cited.side) == cited.first
    })
      and (any index in passage.first..=passage.last {
        its_hunk.number(index, cited.side) == cited.last
      })
  }

  var citations = List<Citation>()
  if is_about(patch, passage, :old) { citations.push(cite_side(patch, passage, :old)) }
  if is_about(patch, passage, :new) { citations.push(cite_side(patch, passage, :new)) }
  citations
}

// A side is left out if the passage's changes are all on the other one.
fn is_about(patch: Patch, passage: Passage, side: Side) -> Bool {
  if passage.only is some(only) { return side == only }
  lines = patch.hunks[passage.hunk].lines[passage.first..=passage.last]
  lines.all(line => line.is_on(side)) or lines.any(line => line.is_changed() and line.is_on(side))
}

fn cite_side(patch: Patch, passage: Passage, side: Side) -> Citation {
  require passage.fits(patch)
  proved require is_about(patch, passage, side)

  hunk = patch.hunks[passage.hunk]
  (first, last) = hunk.number_range(passage.first, passage.last, side)
  Citation { path: patch.files[hunk.file].path(side), side, first, last }
}

pub fn Citation.lines_text(self) -> Text {
  claim result.starts_with(if @side == :old { "old line" } else { "new line" })
  claim result.ends_with(if @first == @last { " {@first}" } else { " {@first}-{@last}" })

  if @first == @last { "{@side.name} line {@first}" } else { "{@side.name} lines {@first}-{@last}" }
}

// Such as "old line 4, new lines 4-6", for where the file is plain to see.
pub fn describe_lines(patch: Patch, passage: Passage) -> Text {
  cite(patch, passage).map(cited => cited.lines_text()).join(", ")
}

// Such as "src/a.c, old line 4, new lines 4-6".
pub fn describe(patch: Patch, passage: Passage) -> Text {
  require passage.fits(patch)
  spec leading = cite(patch, passage)[0]
  claim result.starts_with("{leading.path}, {leading.lines_text()}")

  // The second side comes next, under its own path if that's another.
  claim if cite(patch, passage) is [_, second] {
    joint = if second.path == leading.path { ", " } else { "; {second.path}, " }
    result.starts_with("{leading.path}, {leading.lines_text()}{joint}{second.lines_text()}")
  }

  text = match cite(patch, passage) {
    [before, after] if before.path != after.path =>
      "{before.path}, {before.lines_text()}; {after.path}, {after.lines_text()}"
    [cited, ..] => "{cited.path}, {describe_lines(patch, passage)}"
    [] => panic("a passage has a line, which is on some side")
  }

  patch.with_series_label(patch.hunks[passage.hunk].file, text)
}
