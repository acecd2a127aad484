// Joins the numbers of a rough quantity, such as "3-4oz" or "3 1/2 oz", so that none is a time.
import ./pieces { Piece, word_at }
import ./times

// Each such quantity becomes one number with dashes in it, which is followed by its unit.
// `tight_dashes` are the places of the dashes that have a digit on each side.
pub fn join_quantities(pieces: [Piece], tight_dashes: [Int]) -> List<Piece> {
  var joined = List<Piece>(), at = 0
  while at < pieces.size {
    if unit_of(pieces, at, tight_dashes) is some(unit) {
      joined.push(:number(pieces[at..unit].filter_map(number_of).join("-")))
      at = unit
    } else {
      joined.push(pieces[at])
      at += 1
    }
  }

  joined
}

// Where it ends, if a length such as "10-15 min" begins at `at`.
pub fn end_of_length(pieces: [Piece], at: Int) -> Int? {
  some(:number(text)) = pieces.get(at) else return none
  if text.has('-') and times.is_length_unit(word_at(pieces, at + 1)) { at + 2 } else { none }
}

fn number_of(piece: Piece) -> Text? {
  if piece is :number(text) { text } else { none }
}

// The place of its unit, if a rough quantity begins at `at`.
fn unit_of(pieces: [Piece], at: Int, tight_dashes: [Int]) -> Int? {
  var end = try end_of_number(pieces, at)
  joint = word_at(pieces, end)

  // In "fed 11pm - 4oz, 3 - 4oz", the 3 is a time.
  is_joined = tight_dashes.has(end)
    or joint is "to" | "or" | "of"
    or ((pieces.get(end) == :dash or joint == "and") and follows_time(pieces, at))
  if is_joined and is_fraction(pieces, end + 1) {
    end += 2
  } else if is_joined {
    end = try end_of_number(pieces, end + 1)
  }

  if word_at(pieces, end) is "ish" | "fl" and times.is_volume(word_at(pieces, end + 1)) { end += 1 }
  if end > at + 1 and times.is_unit(word_at(pieces, end)) { end } else { none }
}

// The end of a plain number such as "3" or "3.5", with any fraction after it. "3:30", "3.30", "03"
// and "0330" are times.
fn end_of_number(pieces: [Piece], at: Int) -> Int? {
  some(:number(text)) = pieces.get(at) else return none
  (whole, decimals) = text.cut('.')
  number = try whole.to_int()
  if number > 999 or whole != "{number}" or decimals?.size == 2 { return none }
  next = if word_at(pieces, at + 1) == "and" { at + 2 } else { at + 1 }
  if is_fraction(pieces, next) { next + 1 } else { at + 1 }
}

pub fn is_fraction(pieces: [Piece], at: Int) -> Bool {
  pieces.get(at) is some(:number("1/2" | "1/3" | "2/3" | "1/4" | "3/4"))
}

fn follows_time(pieces: [Piece], at: Int) -> Bool {
  times.ends_at(pieces, if word_at(pieces, at - 1) == "for" { at - 1 } else { at })
}
