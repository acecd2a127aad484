// Tells an "all" that means the babies from one that doesn't, as in "slept all night".
import ./pieces { Piece, word_at }
import ./times
import ./words

// Whether the word at `at` means all three babies.
pub fn is_at(pieces: [Piece], at: Int) -> Bool {
  words.meaning_as_written(pieces, at) == :everyone and end_of_idle_all(pieces, at) is none
}

// Where it ends, if an "all" that means no baby is at `at`. That takes in any part of the day.
pub fn end_of_idle_all(pieces: [Piece], at: Int) -> Int? {
  if word_at(pieces, at) != "all" { return none }
  if word_at(pieces, at - 1) == "it" { return at + 1 }
  next = if pieces.get(at + 1) == :dash { at + 2 } else { at + 1 }
  is_how_long = words.is_part_of_day(word_at(pieces, next))
  if is_how_long and not opens_entry(pieces, at) { next + 1 } else { none }
}

fn opens_entry(pieces: [Piece], at: Int) -> Bool {
  // At the start of a line, the entry may lack its time, or have it after a comma.
  if every before in 0..at { is_lead_in(pieces, before) } {
    return any next in at..pieces.size {
      times.begins_at(pieces, next) or words.is_action(words.meaning_as_written(pieces, next))
    }
  }

  start = (pieces[..at].find_last_where(piece => piece.ends_clause()) else -1) + 1
  end = at + (pieces[at..].find_where(piece => piece.ends_clause()) else (pieces.size - at))
  if not any next in at..end { times.begins_at(pieces, next) } { return false }
  var first = at
  while first > start and is_lead_in(pieces, first - 1) { first -= 1 }
  first == start or ends_entry(pieces[start..first])
}

// Whether these pieces end with an entry's time or its amount, as "Ada fed 11pm 90ml" does. In a
// clause that starts with a time, the words that come next are still that entry's.
fn ends_entry(pieces: [Piece]) -> Bool {
  last = word_at(pieces, pieces.size - 1)
  (last.is_empty() or times.is_unit(last) or times.ends_at(pieces, pieces.size))
    and not times.begins_at(pieces, 0)
    and any at in 0..pieces.size { times.begins_at(pieces, at) }
}

fn is_lead_in(pieces: [Piece], at: Int) -> Bool {
  pieces[at] is :colon | :dash
    or word_at(pieces, at) is "and" | "then"
    or words.meaning_as_written(pieces, at) == :parent
}
