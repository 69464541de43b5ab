// What a review of a patch's next version starts with.
import ./citation { describe }
import ./comparison { Comparison, compare }
import ./notes { Comment, Excerpt, Notes, Place }
import ./partners { are_alike, are_partners, find_partners, partners_are_alike }
import ./passage { Passage, Spot, has_spot, line_at }
import ./patch { Patch }
import ./remarks { open_comments, quote }
import ./review { Review }

pub data Carried { notes: Notes, comparison: Comparison }

// Whether each line of `from` has its partner in the same position in `to`, which has its column.
spec fn goes_on(partners: Map<Spot, Spot>, from: Passage, to: Passage) -> Bool {
  to.only == from.only and to.last - to.first == from.last - from.first and every spot: Spot {
    if from.surrounds(spot.hunk, spot.index) {
      partners.get(spot) is some(partner)
        and partner.hunk == to.hunk
        and partner.index - to.first == spot.index - from.first
    }
  }
}

spec fn is_carried(earlier: Patch, partners: Map<Spot, Spot>, before: Place, after: Place) -> Bool {
  match (before, after) {
    (:outdated(_), _) => after == before
    (:current(from), :current(to)) => goes_on(partners, from, to)
    (:current(from), :outdated(excerpt)) => (every to: Passage { not goes_on(partners, from, to) })
      and excerpt.version == earlier.version()
      and excerpt.paths == earlier.paths_of(from.hunk)
      and excerpt.citation == describe(earlier, from)
      and excerpt.lines == quote(earlier, from)
  }
}

spec fn are_carried(
  earlier: Patch,
  partners: Map<Spot, Spot>,
  before: [Comment],
  after: [Comment],
) -> Bool {
  after.size == before.size and every i, comment in after {
    comment == (Comment { ..before[i], place: comment.place })
      and is_carried(earlier, partners, before[i].place, comment.place)
  }
}

pub fn carry_on(earlier: Review, later: Patch) -> Carried {
  spec patch = earlier.patch.value
  claim result.notes.choice is none and result.notes.read_strays.is_empty()
  claim result.notes.skipped_files.is_empty()

  // A changed line starts as read just when its partner was ticked.
  claim every to: Spot {
    result.notes.read_lines.has(to) == any from: Spot {
      are_partners(patch, from, later, to)
        and earlier.is_read(from)
        and line_at(patch, from).is_changed()
    }
  }

  // Whatever a partner is, nothing counts as read unless she ticked that very text in that file.
  claim every to in result.notes.read_lines {
    any from in earlier.notes.read_lines { are_alike(patch, from, later, to) }
  }

  // Each open comment comes along once, and is one that the new review will keep.
  claim are_carried(
    patch,
    find_partners(patch, later),
    open_comments(earlier),
    result.notes.comments,
  )
  claim every comment in result.notes.comments { comment.place.fits(later) }

  // A changed line is new just when it has no partner.
  claim every to: Spot {
    result.comparison.new_lines.has(to)
      == (has_spot(later, to)
        and line_at(later, to).is_changed()
        and every from: Spot { not are_partners(patch, from, later, to) })
  }

  partners = find_partners(earlier.patch.value, later)
  prove every from, to in partners { are_partners(patch, from, later, to) }
  prove every from, to in partners { are_alike(patch, from, later, to) } by {
    partners_are_alike(patch, from, later, to)
  }

  comments = carry_comments(earlier, partners)
  prove every i, comment in comments { comment.place.fits(later) } by {
    still_fits(patch, later, partners, open_comments(earlier)[i].place, comment.place)
  }

  Carried {
    comparison: compare(earlier.patch.value, later, partners, comments),
    notes: Notes { read_lines: carry_ticks(earlier, partners), comments },
  }
}

proof fn still_fits(
  earlier: Patch,
  later: Patch,
  partners: Map<Spot, Spot>,
  before: Place,
  after: Place,
) {
  require every from, to in partners { are_alike(earlier, from, later, to) }
  require before.fits(earlier) and is_carried(earlier, partners, before, after)
  claim after.fits(later)
}

fn carry_ticks(earlier: Review, partners: Map<Spot, Spot>) -> Set<Spot> {
  claim every spot: Spot {
    result.has(spot) == any from, to in partners {
      to == spot and earlier.is_read(from) and line_at(earlier.patch.value, from).is_changed()
    }
  }

  var ticked = Set<Spot>()
  for from, to in partners {
    if earlier.is_read(from) and line_at(earlier.patch.value, from).is_changed() { ticked.add(to) }
  }

  ticked
}

fn carry_comments(earlier: Review, partners: Map<Spot, Spot>) -> List<Comment> {
  claim are_carried(earlier.patch.value, partners, open_comments(earlier), result)

  open = open_comments(earlier)

  // Those that become outdated now go after those that already are.
  last_rank = open
      .filter_map(comment => if comment.place is :outdated(excerpt) {
        some(excerpt.rank)
      } else {
        none
      })
      .max()
    else 0
  var carried = List<Comment>()
  for index, comment in open {
    invariant are_carried(earlier.patch.value, partners, open[..index], carried)

    place = carry_place(earlier.patch.value, comment.place, partners, last_rank + 1 + index)
    carried.push(Comment { ..comment, place })
  }

  carried
}

fn carry_place(earlier: Patch, place: Place, partners: Map<Spot, Spot>, rank: Int) -> Place {
  proved require place.fits(earlier)
  claim is_carried(earlier, partners, place, result)

  :current(passage) = place else return place
  if carry_passage(passage, partners) is some(found) { return :current(found) }
  :outdated(Excerpt {
    version: earlier.version(),
    rank,
    paths: earlier.paths_of(passage.hunk),
    citation: describe(earlier, passage),
    lines: quote(earlier, passage),
  })
}

// Even the lines that a passage from one column passes over need their partners.
fn carry_passage(passage: Passage, partners: Map<Spot, Spot>) -> Passage? {
  proved require passage.first <= passage.last
  claim match result {
    some(found) => goes_on(partners, passage, found)
    none => every other: Passage { not goes_on(partners, passage, other) }
  }

  top = try partners.get(passage.start())
  extent = passage.last - passage.first
  for offset in 1..=extent {
    if partners.get(passage.start().below(offset)) != top.below(offset) { return none }
  }

  Passage { hunk: top.hunk, first: top.index, last: top.index + extent, only: passage.only }
}
