// Reads times of day, ranges and lengths as people write them.
import ./clock { hour }
import ./pieces { Piece, word_at }

// "7:30pm" is written with its half of the day, "19:30" and "07:30" are in 24 hours, and "7:30" is
// bare, so it could be either.
pub type Style = with_half | in_24_hours | bare

// `minutes` counts from midnight.
pub data Time { minutes: Int, style: Style } where 0 <= minutes < 24 * hour

pub type When =
  | at(Time)
  | until(Time)
  | between(Time, Time)
  | lasting(Time, minutes: Int)
  | end_unknown(Time)
  | start_unknown(Time)

// A range always runs forward, over midnight if it has to.
pub fn minutes_between(start: Time, end: Time) -> Int {
  is_exact = start.style == :in_24_hours
    or end.style == :in_24_hours
    or (start.style == :with_half and end.style == :with_half)
  dial = if is_exact { 24 * hour } else { 12 * hour }
  (end.minutes - start.minutes - 1).floor_mod(dial) + 1
}

pub data BadTime { text: Text }

// Reads what begins at `at`, if it's a time, and moves past it.
pub fn take_when(pieces: [Piece], edit at: Int) -> When? {
  var next = at
  if pieces.get(at) == :question and is_dash(pieces, at + 1) {
    next += 2
    end = try take_time(pieces, edit next)
    at = next
    return :start_unknown(end)
  }

  if word_at(pieces, at) is "until" | "till" | "til" {
    next += 1
    end = try take_time(pieces, edit next)
    at = next
    return :until(end)
  }

  if take_length(pieces, edit next) is some(minutes) and word_at(pieces, next) is "from" | "at" {
    next += 1
    if take_time(pieces, edit next) is some(start) {
      at = next
      return :lasting(start, minutes)
    }
  }

  start = try take_time(pieces, edit at)
  take_end(start, pieces, edit at)
}

// Whether a time begins at `at`, even one that can't be read.
pub fn begins_at(pieces: [Piece], at: Int) -> Bool {
  var next = at
  (take_when(pieces, edit next) catch _ { return true }) is not none
}

// Whether a time of day comes just before `at`.
pub fn ends_at(pieces: [Piece], at: Int) -> Bool {
  is_last_word(word_at(pieces, at - 1))
    or (pieces.get(at - 1) is some(:number(text)) and is_time_of_day(text))
}

// Whether a time of day can end with this word.
pub fn is_last_word(word: Str) -> Bool { is_suffix(word) or is_named_time(word) }

pub fn is_suffix(word: Str) -> Bool { word is "am" | "pm" | "ish" }

fn is_named_time(word: Str) -> Bool { word is "noon" | "midday" | "midnight" }

fn take_end(start: Time, pieces: [Piece], edit at: Int) -> When {
  var next = at + 1
  if is_dash(pieces, at) {
    if take_time(pieces, edit next) is some(end) {
      at = next
      return :between(start, end)
    }

    if pieces.get(next) is none | some(:question | :comma) {
      at += 1
      return :end_unknown(start)
    }
  }

  if word_at(pieces, at) != "for" { next = at }
  minutes = take_length(pieces, edit next) else return :at(start)
  at = next
  :lasting(start, minutes)
}

fn is_dash(pieces: [Piece], at: Int) -> Bool {
  pieces.get(at) == :dash or word_at(pieces, at) is "to" | "until" | "till" | "til"
}

pub fn take_time(pieces: [Piece], edit at: Int) -> Time? {
  if is_named_time(word_at(pieces, at)) {
    at += 1
    return Time {
      minutes: if word_at(pieces, at - 1) == "midnight" { 0 } else { 12 * hour },
      style: :with_half,
    }
  }

  text = try (try pieces.get(at)).digits()
  suffix = word_at(pieces, at + 1)
  if is_unit(suffix) { return none }
  time = time_of(text, suffix) else fail BadTime { text }
  at += if is_suffix(suffix) { 2 } else { 1 }
  time
}

pub fn is_time_of_day(number: Str) -> Bool { time_of(number, "") is not none }

pub fn time_of(text: Str, suffix: Str) -> Time? {
  (hours_text, minutes_text) = hours_and_minutes(text)
  (hours, minutes) = (try hours_text.to_int(), try minutes_text.to_int())
  if hours_text.size > 2 or minutes_text.size != 2 or hours > 24 or minutes > 59 { return none }
  if suffix is "am" | "pm" and 1 <= hours <= 12 {
    half = if suffix == "pm" { 12 } else { 0 }
    return Time { minutes: (hours % 12 + half) * hour + minutes, style: :with_half }
  }

  // The "-4" of a rough "0-4" would be minutes before the day began.
  since_midnight = hours % 24 * hour + minutes
  if since_midnight < 0 { return none }
  is_bare = 1 <= hours <= 12 and not hours_text.starts_with("0")
  Time { minutes: since_midnight, style: if is_bare { :bare } else { :in_24_hours } }
}

// Takes "7", "7:30", "7.30" or "730" apart.
fn hours_and_minutes(text: Str) -> (Text, Text) {
  parts = text.replace(".", ":").split(':').list().map(part => "{part}")
  if parts is [hours, minutes, ..] { return (hours, minutes) }
  if text.size <= 2 { (text, "00") } else { (text[..text.size - 2], text[text.size - 2..]) }
}

table minutes_in(unit: Str) -> Int? {
  "m" or "min" or "mins" or "minute" or "minutes" => 1
  "h" or "hr" or "hrs" or "hour" or "hours" => 60
  else                                      => none
}

pub fn is_volume(unit: Str) -> Bool { unit is "ml" | "mls" | "oz" }

pub fn is_length_unit(unit: Str) -> Bool { minutes_in(unit) is not none }

pub fn is_unit(word: Str) -> Bool {
  is_length_unit(word) or is_volume(word) or word is "cc" | "g" | "x" | "times"
}

pub fn end_of_length(pieces: [Piece], at: Int) -> Int? {
  var next = at
  _ = try take_length(pieces, edit next)
  next
}

// Reads "45 min", "1.5h", "1h20" or "1h 20m".
fn take_length(pieces: [Piece], edit at: Int) -> Int? {
  some(:number(text)) = pieces.get(at) else return none
  unit = try minutes_in(word_at(pieces, at + 1))
  var minutes = ((try text.to_float()) * F64(unit)).round().to_int_clamped(0, 100 * hour)
  at += 2
  if unit == hour and pieces.get(at) is some(:number(more)) and more.size == 2 {
    minutes += more.to_int() else 0
    at += if minutes_in(word_at(pieces, at + 1)) == 1 { 2 } else { 1 }
  }

  minutes
}
