// Tells a number that's an amount from one that's a time. A number is an amount in four places:
//
// - before a unit, as in "90ml" or "3-4oz", where times.stet never takes it for a time
// - by itself after a word for a feed, as in "fed 2am 120"
// - after a feed's time and a dash, as in "fed 2am - 120"
// - in brackets, as in "Ada (90)" or "(Ada 90)"
import ./clock { hour }
import ./misread { Misread }
import ./pieces { Piece, word_at }
import ./times { Time, When }
import ./words { Meaning, is_name_at }

// A smaller number could be an hour.
const least_bare_amount = 25

// No bottle holds this many milliliters.
const too_much_milk = 400

fn is_volume_at(pieces: [Piece], at: Int) -> Bool {
  pieces[at].is_number() and times.is_volume(word_at(pieces, at + 1))
}

// In "fed 2am 120", the 120 is milliliters.
pub fn is_bare_at(pieces: [Piece], at: Int) -> Bool {
  :number(text) = pieces[at] else return false
  text.size <= 3
    and (text.to_int() else 0) >= least_bare_amount
    and word_at(pieces, at + 1) is not ("am" | "pm")
    and pieces[..at].any(it => words.meaning_of_piece(it) == :feed)
}

// A time, a dash and three digits, as in "2am - 120". They may be its end, or a feed's amount.
pub type Dashed { start: Time, end: Time?, digits: Text, amount: Int }

// Reads one of those that wouldn't end within the hour, if it begins at `at`, and moves past it.
pub fn take_dashed(pieces: [Piece], edit at: Int) -> Dashed? {
  // A time is one piece or two. The digits are looked for first, since most times have none.
  dash = if pieces.get(at + 1) == :dash { at + 1 } else { at + 2 }
  some(:number(digits)) = pieces.get(dash + 1) else return none
  if pieces[dash] != :dash or digits.size != 3 { return none }
  var next = at
  start = try (times.take_time(pieces, edit next) catch _ { none })
  suffix = word_at(pieces, dash + 2)
  if next != dash or times.is_suffix(suffix) or times.is_unit(suffix) { return none }
  (amount, end) = (try digits.to_int(), times.time_of(digits, ""))
  if end is some(time) and times.minutes_between(start, time) <= hour { return none }
  at = dash + 2
  Dashed { start, end, digits, amount }
}

// The digits are an amount in a feed, and the end of any other entry. `verbs_with` gives the verbs
// that the entry would have with each reading.
pub fn Dashed.when(self, verbs_with: fn(When) -> List<Meaning> fails Misread) -> When {
  alone = When.at(@start)
  verbs = verbs_with(alone) catch _ { [] }
  is_feed = verbs.has(:feed) and not words.note_a_sleep(verbs)
  end = @end else {
    return if is_feed { alone } else { fail Misread.bad_time(@digits) }
  }

  range = When.between(@start, end)

  // With no verb after a feed, a time is a feed too but a range is a sleep. Only the size tells
  // "fed 11pm, 2am - 120" from "fed 6pm, 7pm-630".
  is_amount = is_feed and (@amount < too_much_milk or not words.note_a_sleep(verbs_with(range)))
  if is_amount { alone } else { range }
}

// Whether a comment may be the amount of the name before it, as in "Ada (90)".
pub fn is_whole_comment(comment: [Piece]) -> Bool {
  volume = if word_at(comment, 0) == "only" { comment[1..] } else { comment }
  (comment is [only] and only.is_number()) or (volume.size == 2 and is_volume_at(volume, 0))
}

// The end of such a comment, if one begins at `at`.
pub fn end_of_comment(pieces: [Piece], at: Int) -> Int? {
  if pieces[at] is not (:bracket | :hash) { return none }
  size = try pieces[at + 1..].find(pieces[at])
  if is_whole_comment(pieces[at + 1..at + 1 + size]) { at + size + 2 } else { none }
}

// Where it ends, if an amount that may be one baby's begins at `at`. It needs a unit or brackets,
// since a plain number beside a name is otherwise that baby's time.
pub fn end_beside_name(pieces: [Piece], at: Int, names: [Text], is_in_brackets: Bool) -> Int? {
  if is_volume_at(pieces, at) { return at + 2 }
  if is_in_brackets {
    return if is_plain_at(pieces, at, names) { at + 1 } else { none }
  }

  end = try end_of_comment(pieces, at)
  if pieces[at] == :bracket or times.is_volume(word_at(pieces, end - 2)) { end } else { none }
}

// In brackets, "Ada 7" and "90" are amounts. "6:30", "6.30", "1830", "7pm" and "at 7" are times.
fn is_plain_at(pieces: [Piece], at: Int, names: [Text]) -> Bool {
  :number(text) = pieces[at] else return false
  (whole, decimals) = text.cut('.')
  number = whole.to_int() else return false
  var next = at
  _ = times.take_when(pieces, edit next) catch _ { none }
  is_alone = next <= at + 1 and not times.is_unit(word_at(pieces, at + 1))
  follows_name = pieces[at - 1] is :colon | :dash or is_name_at(pieces, at - 1, names)
  whole.size <= 3
    and decimals?.size != 2
    and is_alone
    and (follows_name or number >= least_bare_amount)
}

// A quick look for an amount that may be one baby's, since most lines have none.
pub fn may_be_among(pieces: [Piece]) -> Bool {
  pieces.any(
    piece => piece is :bracket | :hash
      or (piece is :word(word) and word.size <= 3 and times.is_volume(word.lower_ascii()))
  )
}

pub fn is_above_zero(amount: [Piece]) -> Bool {
  amount.filter_map(piece => piece.digits()).any(text => text.bytes.any(byte => byte is '1'..='9'))
}
