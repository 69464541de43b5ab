// Where each comment shows.
import ./moves { Move, echoes }
import ./notes { Comment }
import ./passage { Passage }

// A comment in one place: on its own lines, or on those at the other end of a moved block.
pub data Pin { comment: Comment, passage: Passage }

pub fn Pin.is_echo(self) -> Bool { @passage != @comment.passage }

// A passage that takes in both ends of a block isn't echoed onto itself.
pub fn other_ends(moves: [Move], passage: Passage) -> List<Passage> {
  echoes(moves, passage).filter(other => not passage.includes(other))
}

pub fn pins(moves: [Move], comments: [Comment]) -> List<Pin> {
  claim every comment in comments { result.has(Pin { comment, passage: comment.passage }) }
  claim every comment in comments {
    every passage in echoes(moves, comment.passage) {
      comment.passage.includes(passage) or result.has(Pin { comment, passage })
    }
  }

  var found = List<Pin>()
  for comment in comments {
    found.push(Pin { comment, passage: comment.passage })
    for passage in other_ends(moves, comment.passage) { found.push(Pin { comment, passage }) }
  }

  found
}
