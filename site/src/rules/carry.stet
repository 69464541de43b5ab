// The notes that a review of a patch's next version starts with.
import ./citation { describe }
import ./notes { Comment, Excerpt, Notes, Place }
import ./passage { Passage, Spot, line_at }
import ./patch { Patch }
import ./remarks { open_comments, quote }
import ./review { Review }

// `partners` leads from the lines of the earlier version to those of the next.
pub fn carry_notes(earlier: Review, partners: Map<Spot, Spot>) -> Notes {
  Notes { read_lines: carry_ticks(earlier, partners), comments: carry_comments(earlier, partners) }
}

fn carry_ticks(earlier: Review, partners: Map<Spot, Spot>) -> Set<Spot> {
  var ticked = Set<Spot>()
  for from, to in partners {
    if earlier.is_read(from) and line_at(earlier.patch.value, from).is_changed() { ticked.add(to) }
  }

  ticked
}

fn carry_comments(earlier: Review, partners: Map<Spot, Spot>) -> List<Comment> {
  open = open_comments(earlier)

  // Those that become outdated now go after those that already are.
  last_rank = open
      .filter_map(comment => if comment.place is :outdated(excerpt) {
        some(excerpt.rank)
      } else {
        none
      })
      .max()
    else 0
  var carried = List<Comment>()
  for index, comment in open {
    place = carry_place(earlier.patch.value, comment.place, partners, last_rank + 1 + index)
    carried.push(Comment { ..comment, place })
  }

  carried
}

fn carry_place(earlier: Patch, place: Place, partners: Map<Spot, Spot>, rank: Int) -> Place {
  :current(passage) = place else return place
  if carry_passage(passage, partners) is some(found) { return :current(found) }
  :outdated(Excerpt {
    version: earlier.version(),
    rank,
    paths: earlier.paths_of(passage.hunk),
    citation: describe(earlier, passage),
    lines: quote(earlier, passage),
  })
}

// Even the lines that a passage from one column passes over need their partners.
fn carry_passage(passage: Passage, partners: Map<Spot, Spot>) -> Passage? {
  top = try partners.get(passage.start())
  extent = passage.last - passage.first
  for offset in 1..=extent {
    if partners.get(passage.start().below(offset)) != top.below(offset) { return none }
  }

  Passage { hunk: top.hunk, first: top.index, last: top.index + extent, only: passage.only }
}
