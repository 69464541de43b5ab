// What a reply has to say: each open comment, with the lines that it quotes.
import ./citation { describe }
import ./notes { Comment, Place, Quoted }
import ./passage { Passage, Spot }
import ./patch { Patch }
import ./review { Review }

// In the order that they stand in the patch, and then those that are outdated.
pub fn open_comments(review: Review) -> List<Comment> {
  claim is_permutation(result, review.notes.comments.filter(comment => not comment.is_resolved))
  claim every i in 1..result.size { are_in_order(result[i - 1].place, result[i].place) }

  in_patch_order(review.notes.comments.filter(comment => not comment.is_resolved))
}

spec fn are_in_order(above: Place, below: Place) -> Bool {
  match (above, below) {
    (:current(first), :current(second)) => first.start() <= second.start()
    (:current(_), :outdated(_)) => true
    (:outdated(_), :current(_)) => false
    (:outdated(first), :outdated(second)) => first.rank <= second.rank
  }
}

pub fn in_patch_order(comments: [Comment]) -> List<Comment> {
  claim is_permutation(result, comments)
  claim every i in 1..result.size { are_in_order(result[i - 1].place, result[i].place) }

  comments.sorted_by(comment => sort_key(comment.place))
}

fn sort_key(place: Place) -> (Int, Int, Int) {
  match place {
    :current(passage) => (0, passage.hunk, passage.first)
    :outdated(excerpt) => (1, excerpt.rank, 0)
  }
}

// Such as "In an earlier version (v2), a.c, new line 4", or just the citation if it isn't outdated.
pub fn describe_place(patch: Patch, place: Place) -> Text {
  match place {
    :current(passage) => describe(patch, passage)
    :outdated(excerpt) => "{excerpt.lead_in()}{excerpt.citation}"
  }
}

// The passage's own lines, and nothing else.
pub fn quote(patch: Patch, passage: Passage) -> List<Quoted> {
  require passage.fits(patch)
  spec selected = passage.spots(patch)
  spec its_hunk = patch.hunks[passage.hunk]
  claim result.size == selected.size
  claim every i, spot in selected {
    result[i].line == its_hunk.lines[spot.index]
      and result[i].old_number == its_hunk.number(spot.index, :old)
      and result[i].new_number == its_hunk.number(spot.index, :new)
  }

  passage.spots(patch).map(spot => quote_line(patch, spot))
}

pub fn quote_line(patch: Patch, spot: Spot) -> Quoted {
  hunk = patch.hunks[spot.hunk]
  Quoted {
    old_number: hunk.number(spot.index, :old),
    new_number: hunk.number(spot.index, :new),
    line: hunk.lines[spot.index],
  }
}
