// Places in a patch: one line, or a run of them.
import json { Json }
import ./hunk { Line, Side }
import ./patch { Patch }

// A line, by its hunk and its position there. These aren't line numbers, which depend on the side.
pub data Spot is Json { hunk: Size, index: Size }
pub Spot is Ordered

// A passage stays within one hunk, since the lines between two hunks aren't in the patch. One that
// was selected in a single column has `only` that side's lines.
pub data Passage is Json { hunk: Size, first: Size, last: Size, only: Side? = none }

pub spec fn has_spot(patch: Patch, spot: Spot) -> Bool {
  spot.hunk < patch.hunks.size and spot.index < patch.hunks[spot.hunk].lines.size
}

pub fn line_at(patch: Patch, spot: Spot) -> read Line { patch.hunks[spot.hunk].lines[spot.index] }

pub fn Spot.below(self, lines: Int) -> Spot { Spot { hunk: @hunk, index: @index + lines } }

pub fn Spot.alone(self) -> Passage { Passage { hunk: @hunk, first: @index, last: @index } }

pub fn whole_hunk(patch: Patch, hunk: Size) -> Passage {
  Passage { hunk, first: 0, last: patch.hunks[hunk].lines.size - 1 }
}

pub fn Passage.start(self) -> Spot { Spot { hunk: @hunk, index: @first } }
pub fn Passage.end(self) -> Spot { Spot { hunk: @hunk, index: @last } }

// Whether the patch has this passage, and it begins and ends with lines of its own.
pub fn Passage.fits(self, patch: Patch) -> Bool {
  @hunk < patch.hunks.size
    and @first <= @last < patch.hunks[@hunk].lines.size
    and @covers(patch, @start())
    and @covers(patch, @end())
}

pub fn Passage.surrounds(self, hunk: Int, index: Int) -> Bool {
  hunk == @hunk and @first <= index <= @last
}

// One from a single column passes over the other column's lines, so it's never sure to have them.
pub fn Passage.includes(self, other: Passage) -> Bool {
  claim if result {
    @only is none and other.hunk == @hunk and @first <= other.first and other.last <= @last
  }

  @only is none and @surrounds(other.hunk, other.first) and @surrounds(other.hunk, other.last)
}

pub fn Passage.covers(self, patch: Patch, spot: Spot) -> Bool {
  // The claims on citations, quotations and ticks all take this for the meaning of "selected".
  claim result
    == (spot.hunk == @hunk and @first <= spot.index <= @last and match @only {
      none => true
      some(:old) => patch.hunks[@hunk].lines[spot.index].change != :added
      some(:new) => patch.hunks[@hunk].lines[spot.index].change != :removed
    })

  if not @surrounds(spot.hunk, spot.index) { return false }
  if @only is some(side) { line_at(patch, spot).is_on(side) } else { true }
}

// An unchanged line is drawn in both columns, but a passage from one of them shows only there.
pub fn Passage.shows_at(self, patch: Patch, spot: Spot, column: Side?) -> Bool {
  @covers(patch, spot) and (@only is none or column is none or @only == column)
}

pub fn Passage.spots(self, patch: Patch) -> List<Spot> {
  require @fits(patch)
  claim every spot: Spot { result.has(spot) == @covers(patch, spot) }
  claim every i in 1..result.size { result[i - 1].index < result[i].index }

  var spots = List<Spot>()
  for index in @first..=@last {
    spot = Spot { hunk: @hunk, index }
    if @covers(patch, spot) { spots.push(spot) }
  }

  spots
}
