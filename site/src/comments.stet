// Decides which of a line's comments are read. All the others are skipped.
import ./amounts
import ./denials
import ./groups { Words }
import ./lines { Line }
import ./phrases
import ./pieces { Piece, word_at }
import ./rough
import ./times
import ./words

// A comment that notes a waking, gives an amount or says "dream feed" is always read. These are the
// kinds that are only read when they're asked for.
pub data Wanted {
  // Beside "all", a comment such as "(not Cleo)" or "(Cleo awake)" changes who is meant.
  names: Bool = false,
  // One such as "(didn't sleep)" may take back the entry before it.
  denials: Bool = false,
}

// The whole line, date and all, with the comments that are read. It's none if there are no such
// comments.
pub fn line_with(wanted: Wanted, line: Line, names: [Text]) -> List<Piece>? {
  if not line.comments.any(comment => is_read(comment, wanted, names)) { return none }
  kept = pieces.pieces_keeping(line.text, comment => is_read(comment, wanted, names))
  shorten_dream_remarks(kept, wanted, names)
}

fn is_read(comment: [Piece], wanted: Wanted, names: [Text]) -> Bool {
  amounts.is_whole_comment(comment)
    or says_dream_feed(comment, names)
    or is_read_whole(comment, wanted, names)
}

fn is_read_whole(comment: [Piece], wanted: Wanted, names: [Text]) -> Bool {
  notes_waking(comment)
    or (wanted.denials and denials.opens_with_denial(comment))
    or (wanted.names and words.has_name(comment, names))
}

// A comment that times a waking or counts some is read, since the sleep around it wasn't unbroken.
// "Dad up at 5", "didn't wake till 6" and "cried for 10" do neither.
fn notes_waking(comment: [Piece]) -> Bool {
  keys = List.filled_by(comment.size, at => words.key_of(word_at(comment, at)))
  meanings = keys.filter_map(key => words.meaning_of(key))
  if meanings.first_where(it => it is :wake | :hedge | :parent) != :wake { return false }
  keys.any(key => words.is_counting(key)) or any at in 0..comment.size {
    comment[at].is_number()
      and word_at(comment, at - 1) is not ("for" | "after")
      and (not times.is_unit(word_at(comment, at + 1))
        or rough.end_of_length(comment, at) is not none)
  }
}

// Whether a part of a comment, between any commas, says just "dream feed".
fn says_dream_feed(comment: [Piece], names: [Text]) -> Bool {
  comment.split_where(piece => piece == :comma).any(part => {
    has_dream_words(part)
      and (phrases.read_line(part, names, Words {}) catch _ { return false }) is :timeless(said)
      and said.is_just_dream_feed()
  })
}

// A quick look, since most comments have none.
fn has_dream_words(pieces: [Piece]) -> Bool {
  any at in 0..pieces.size {
    words.is_dream_feed(word_at(pieces, at)) or words.end_of_dream_feed(pieces, at) is not none
  }
}

// Puts a single piece in place of each comment that's only read for its "dream feed", so that the
// rest of it is still skipped.
fn shorten_dream_remarks(pieces: [Piece], wanted: Wanted, names: [Text]) -> List<Piece> {
  var shorter = List<Piece>(), at = 0
  while at < pieces.size {
    if pieces[at] is :bracket | :hash and pieces[at + 1..].find(pieces[at]) is some(size) {
      comment = pieces[at + 1..at + 1 + size]
      if says_dream_feed(comment, names) and not is_read_whole(comment, wanted, names) {
        shorter.push(:dream_remark)
      } else {
        shorter.extend(pieces[at..at + size + 2])
      }

      at += size + 2
    } else {
      shorter.push(pieces[at])
      at += 1
    }
  }

  shorter
}
