// Joins the numbers of a rough quantity, such as "3-4oz" or "3 1/2 oz", so that none is a time.
import ./pieces { Piece, word_at }
import ./times

// Each such quantity becomes one piece, which is followed by its unit.
// `tight` has the places of the signs that have a digit on each side.
pub fn join_quantities(pieces: [Piece], tight: Set<Int>) -> List<Piece> {
  var joined = List<Piece>(), at = 0
  while at < pieces.size {
    if unit_of(pieces, at, tight) is some(unit) {
      // The "4ish" of "4ish oz" is just its number.
      numbers = pieces[at..unit].filter_map(piece => piece.digits())
      joined.push(if numbers is [only] { :number(only) } else { :rough(Frozen.of(numbers)) })
      at = unit
    } else {
      joined.push(pieces[at])
      at += 1
    }
  }

  joined
}

// Where it ends, if a length such as "10-15 min" begins at `at`.
pub fn end_of_length(pieces: [Piece], at: Int) -> Int? {
  if pieces.get(at) is not some(:rough(_)) { return none }
  if times.is_length_unit(word_at(pieces, at + 1)) { at + 2 } else { none }
}

// The place of its unit, if a rough quantity begins at `at`.
fn unit_of(pieces: [Piece], at: Int, tight: Set<Int>) -> Int? {
  :number(first) = pieces[at] else return none
  is_after_time = follows_time(pieces, at)
  if not is_plain(first, is_after_time) { return none }
  var end = end_of_number(pieces, at)

  // In "fed 11pm - 4oz, 3 - 4oz", the 3 is a time.
  is_joined = match pieces.get(end) {
    some(:dash) => is_after_time or tight.has(end)
    some(:comma) => is_after_time and tight.has(end)
    else => word_at(pieces, end) is "to" | "or" | "of"
  }

  if is_joined and pieces.get(end + 1) is some(:number(_)) { end = end_of_number(pieces, end + 1) }

  // A "+" is read as "and".
  while is_after_time
      and word_at(pieces, end) == "and"
      and pieces.get(end + 1) is some(:number(_)) {
    end += 2
  }

  if word_at(pieces, end) is "ish" | "fl" and times.is_volume(word_at(pieces, end + 1)) { end += 1 }
  if end > at + 1 and times.is_unit(word_at(pieces, end)) { end } else { none }
}

// "3" and "3.5" are plain, where "3:30", "3.30", "03" and "0330" are times. "3.25" could be either.
fn is_plain(text: Str, is_after_time: Bool) -> Bool {
  (whole, decimals) = text.cut('.')
  number = whole.to_int() else return false
  number <= 999
    and whole == "{number}"
    and (decimals?.size != 2 or (is_after_time and decimals is some("25" | "75")))
}

// Takes in any fraction that follows the number.
fn end_of_number(pieces: [Piece], at: Int) -> Int {
  next = if word_at(pieces, at + 1) == "and" { at + 2 } else { at + 1 }
  is_fraction = pieces.get(next) is some(:number(text)) and text.bytes is [_, '/', _]
  if is_fraction { next + 1 } else { at + 1 }
}

fn follows_time(pieces: [Piece], at: Int) -> Bool {
  // The 1 of "feed 1: 7 - 4oz" isn't a time.
  if pieces.get(at - 1) == :colon { return word_at(pieces, at - 2) is "am" | "pm" }
  has_link = word_at(pieces, at - 1) is "for" | "about" | "around" | "approx"
  times.ends_at(pieces, if has_link { at - 1 } else { at })
}
