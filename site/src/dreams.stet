// Finds the comments that call a feed a dream feed.
import ./groups { Words }
import ./phrases
import ./pieces { Piece, word_at }
import ./words

// Whether a part of a comment, between any commas, says just "dream feed".
pub fn is_remark(comment: [Piece], names: [Text]) -> Bool {
  comment.split_where(piece => piece == :comma).any(part => {
    has_words(part)
      and (phrases.read_line(part, names, Words {}) catch _ { return false }) is :timeless(said)
      and said.is_just_dream_feed()
  })
}

// A quick look, since most comments have none.
fn has_words(pieces: [Piece]) -> Bool {
  any at in 0..pieces.size {
    words.is_dream_feed(word_at(pieces, at)) or words.end_of_dream_feed(pieces, at) is not none
  }
}

// Puts a single piece in place of each such comment, so that the rest of it is still skipped. One
// that `is_kept` picks is read whole.
pub fn shorten_remarks(
  pieces: [Piece],
  names: [Text],
  is_kept: fn([Piece]) -> Bool,
) -> List<Piece> {
  var shorter = List<Piece>(), at = 0
  while at < pieces.size {
    if pieces[at] is :bracket | :hash and pieces[at + 1..].find(pieces[at]) is some(size) {
      comment = pieces[at + 1..at + 1 + size]
      if is_remark(comment, names) and not is_kept(comment) {
        shorter.push(:dream_remark)
      } else {
        shorter.extend(pieces[at..at + size + 2])
      }

      at += size + 2
    } else {
      shorter.push(pieces[at])
      at += 1
    }
  }

  shorter
}
