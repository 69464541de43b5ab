// What a reply has to say: each open comment, with the lines that it quotes.
import ./hunk { Line }
import ./notes { Comment }
import ./passage { Passage, Spot }
import ./patch { Patch }
import ./review { Review }

pub data Quoted { old_number: Int?, new_number: Int?, line: Line }

// In the order that they stand in the patch.
pub fn open_comments(review: Review) -> List<Comment> {
  claim is_permutation(result, review.notes.comments.filter(comment => not comment.is_resolved))

  in_patch_order(review.notes.comments.filter(comment => not comment.is_resolved))
}

pub fn in_patch_order(comments: [Comment]) -> List<Comment> {
  claim is_permutation(result, comments)
  claim every i in 1..result.size { result[i - 1].passage.start() <= result[i].passage.start() }

  comments.sorted_by(comment => (comment.passage.hunk, comment.passage.first))
}

// The passage's own lines, and nothing else.
pub fn quote(patch: Patch, passage: Passage) -> List<Quoted> {
  require passage.fits(patch)
  spec selected = passage.spots(patch)
  spec its_hunk = patch.hunks[passage.hunk]
  claim result.size == selected.size
  claim every i, spot in selected {
    result[i].line == its_hunk.lines[spot.index]
      and result[i].old_number == its_hunk.number(spot.index, :old)
      and result[i].new_number == its_hunk.number(spot.index, :new)
  }

  passage.spots(patch).map(spot => quote_line(patch, spot))
}

fn quote_line(patch: Patch, spot: Spot) -> Quoted {
  hunk = patch.hunks[spot.hunk]
  Quoted {
    old_number: hunk.number(spot.index, :old),
    new_number: hunk.number(spot.index, :new),
    line: hunk.lines[spot.index],
  }
}
