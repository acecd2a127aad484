// Finds the words for a dream feed, and the comments that call a feed one.
import ./phrases
import ./pieces { Piece, word_at }

// Whether a word is one for a dream feed by itself. Takes a word in lower case.
pub fn is_word(key: Str) -> Bool {
  key is "df" | "dfs" | "dreamfeed" | "dreamfeeds" | "dreamfed" | "dream-feed" | "dream-feeds"
}

// Where the two words of "dream feed" end, if they begin at `at`.
pub fn end_of_two_words(pieces: [Piece], at: Int) -> Int? {
  some(:word(first)) = pieces.get(at) else return none
  if not first.equals_no_case_ascii("dream") { return none }
  second = if pieces.get(at + 1) == :dash { at + 2 } else { at + 1 }
  if word_at(pieces, second) is "feed" | "feeds" | "fed" | "feeding" { second + 1 } else { none }
}

// Whether a part of a comment, between any commas, says just "dream feed".
pub fn is_remark(comment: [Piece], names: [Text]) -> Bool {
  comment.split_where(piece => piece == :comma).any(part => {
    has_words(part)
      and (phrases.read_line(part, names, phrases.Words {}) catch _ { return false })
        is :timeless(said)
      and said.is_just_dream_feed()
  })
}

// A quick look, since most comments have none.
fn has_words(pieces: [Piece]) -> Bool {
  any at in 0..pieces.size {
    is_word(word_at(pieces, at)) or end_of_two_words(pieces, at) is not none
  }
}

// Puts a single piece in place of each such comment, so that the rest of it is still skipped. One
// that `is_kept` picks is read whole.
pub fn shorten_remarks(
  pieces: [Piece],
  names: [Text],
  is_kept: fn([Piece]) -> Bool,
) -> List<Piece> {
  var shorter = List<Piece>(), at = 0
  while at < pieces.size {
    if pieces[at] is :bracket | :hash and pieces[at + 1..].find(pieces[at]) is some(size) {
      comment = pieces[at + 1..at + 1 + size]
      if is_remark(comment, names) and not is_kept(comment) {
        shorter.push(:dream_remark)
      } else {
        shorter.extend(pieces[at..at + size + 2])
      }

      at += size + 2
    } else {
      shorter.push(pieces[at])
      at += 1
    }
  }

  shorter
}
