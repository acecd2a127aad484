// Reads the date that a line of notes may begin with.
import time { Date }
import unicode
import ./pieces { Piece, word_at }
import ./times

pub const weekday_names: [Str; 7] = [
  "Monday", "Tuesday", "Wednesday", "Thursday", "Friday", "Saturday", "Sunday",
]

// Any other year is a slip, and the days around it may be off the end of the calendar.
const earliest_year = 1970
const latest_year = 2999

// A date as it was written. In `numbers`, either of the two may be the month.
pub type Written =
  | calendar(day: Int, month: Int, year: Int?)
  | numbers(first: Int, second: Int, year: Int?)
  | weekday(Int)

// Returns the date, and how many of the pieces it took.
pub fn date_at_start(pieces: [Piece]) -> (Written, Int)? {
  var at = pieces.find_where(piece => piece != :dash) else 0
  word = word_at(pieces, at)
  if only_starts_like_date(pieces[at..]) { return none }
  weekday = position_in(weekday_names, if word == "weds" { "wed" } else { word })
  if weekday is not none {
    at += if pieces.get(at + 1) == :comma { 2 } else { 1 }
  }

  rest = pieces[at..]
  if (in_numbers(rest) else with_month_name(rest)) is some((written, size)) {
    return (written, at + size)
  }

  (:weekday(try weekday), at)
}

// As "Sat up with Ben" and "1/2 bottle left" do.
fn only_starts_like_date(pieces: [Piece]) -> Bool {
  next = word_at(pieces, 1)
  if pieces is [:number("1/2" | "1/3" | "2/3" | "1/4" | "3/4"), ..] {
    return next is "of" | "an" | "bottle" | "feed" or times.is_unit(next)
  }

  word_at(pieces, 0) is "sat" | "sun"
    and word_at(pieces, if next is "up" | "down" { 2 } else { 1 }) is "with" | "in" | "on" | "by"
}

// Whether a weekday alone, or two numbers with a slash, runs straight into more of its line.
// `taken` are the date's pieces. Only the text has all the signs that could set it off.
pub fn Written.runs_on(self, taken: [Piece], text: Str) -> Bool {
  if self is not (:weekday(_) | :numbers(_, _, none)) { return false }
  [only] = taken.filter(piece => piece != :dash)[..] else return false
  date = if only is :word(word) { word } else { only.digits() else return false }
  after = text.cut_text(date).1 else return false
  [next, ..] = unicode.trim(after).chars.list()[..] else return false
  unicode.is_letter(next) or next.is_digit() or next is '&' | '+'
}

// Whether a line ends in something that's probably a date, though it doesn't begin with one that
// can be read.
pub fn ends_in_date(line: [Piece]) -> Bool {
  pieces = line.filter(piece => piece is not (:colon | :dash))
  any at in max(0, pieces.size - 5)..pieces.size { is_like_date(pieces[at..]) }
    or line is [.., :number(_), :dash, :number(_), :dash, :number(_)]
}

pub type Relative = yesterday | today

// A line that's just one of these words doesn't say when it was written.
pub fn relative_day(line: [Piece]) -> Relative? {
  if line.count(piece => piece is not (:colon | :dash)) != 1 { return none }
  Relative.from_name(word_at(line, try line.find_where(piece => piece is :word(_))))
}

fn is_like_date(pieces: [Piece]) -> Bool {
  if date_at_start(pieces) is some((written, size)) {
    return size == pieces.size and written is not :weekday(_)
  }

  word = word_at(pieces, 1)
  is_month = pieces.get(1) is some(:word(written))
    and time.month_names.any(name => written.starts_with(name.first_bytes(3)))
  (pieces is [:number(_), _] and (is_month or is_ordinal(word)))
    or (pieces is [_, :number(_)] and word_at(pieces, 0) == "day")
}

fn is_ordinal(ending: Str) -> Bool { ending is "st" | "nd" | "rd" | "th" }

fn in_numbers(pieces: [Piece]) -> (Written, Int)? {
  if pieces is [:number(year), :dash, :number(month), :dash, :number(day), ..] and year.size == 4 {
    return (:calendar(try day.to_int(), try month.to_int(), try year.to_int()), 5)
  }

  text = try (try pieces.first()).digits()

  // With one dot, as in 4.10, it's a time.
  parts = text.replace(".", "/").split('/').list().filter_map(part => part.to_int())
  match parts {
    [year, month, day] if year > 999 => (:calendar(day, month, year), 1)
    [first, second, year] =>
      (:numbers(first, second, if year < 100 { 2000 + year } else { year }), 1)
    [first, second] if text.has('/') => (:numbers(first, second, none), 1)
    else => none
  }
}

// Reads "4th Jan 2027" or "January 4, 2027". With a baby called May, "May 3-4pm" is no date.
fn with_month_name(pieces: [Piece]) -> (Written, Int)? {
  leading_month = position_in(time.month_names, word_at(pieces, 0))
  var at = if leading_month is none { 0 } else { 1 }
  day = try whole_number_at(pieces, at)
  at += 1
  if is_ordinal(word_at(pieces, at)) { at += 1 }
  if leading_month is none {
    if word_at(pieces, at) == "of" { at += 1 }
    at += 1
  }

  month = try (leading_month else position_in(time.month_names, word_at(pieces, at - 1)))
  if day > 31 or is_end_of_time(pieces[at..]) { return none }
  year_at = if pieces.get(at) == :comma { at + 1 } else { at }
  if whole_number_at(pieces, year_at) is some(year) and year > 999 {
    return (:calendar(day, month, year), year_at + 1)
  }

  (:calendar(day, month, none), at)
}

fn is_end_of_time(pieces: [Piece]) -> Bool {
  pieces is [:dash, :number(_) | :rough(_) | :question, ..]
    or word_at(pieces, 0) is "am" | "pm" | "to"
}

fn whole_number_at(pieces: [Piece], at: Int) -> Int? {
  if pieces.get(at) is some(:number(text)) { text.to_int() } else { none }
}

// Finds a name by three or more of its first letters, and counts from 1.
fn position_in(names: [Str], word: Str) -> Int? {
  if word.size < 3 { return none }
  1 + try names.find_where(name => name.first_bytes(word.size).equals_no_case_ascii(word))
}

// What's needed to fill in the parts of a date that were left out.
pub data Calendar { today: Int, is_month_first: Bool }

// The day's number, or none if there's no such date. `previous` is the date above it in the notes.
pub fn Calendar.day_of(self, written: Written, previous: Int?) -> Int? {
  match written {
    :calendar(_, _, some(year)) if not (earliest_year <= year <= latest_year) => none
    :calendar(day, month, some(year)) => Date.of(year, month, day)?.day_number()
    :calendar(day, month, none) => @nearest(day, month, previous)
    :numbers(first, second, year) => {
      (day, month) = if @is_month_first { (second, first) } else { (first, second) }
      @day_of(:calendar(day, month, year), previous)
    }
    :weekday(weekday) => {
      from = previous else (@today - 6)
      from + (weekday - date_of(from).weekday()).floor_mod(7)
    }
  }
}

// With no year, a date is the one nearest to the date before it. The first is within the last year.
fn Calendar.nearest(self, day: Int, month: Int, previous: Int?) -> Int? {
  near = previous else (@today - 175)
  year = date_of(near).year
  [year - 1, year, year + 1]
    .filter_map(it => Date.of(it, month, day)?.day_number())
    .min_by(number => (number - near).abs())
}

// A date such as 13/1 shows which way round all of them are written.
pub fn Written.shows_month_first(self) -> Bool? {
  :numbers(first, second, _) = self else return none
  if (first > 12) == (second > 12) { none } else { second > 12 }
}

pub fn date_of(day: Int) -> Date { Date.from_day_number(day) }
