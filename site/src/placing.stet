// Decides which minute a written time means, from the entries that came before it.
//
// People write a night under the date that it began, and often leave out am and pm.
import ./clock { day, hour, morning }
import ./stretches { Span }
import ./times { Time }

const noon = 12 * hour
const early_evening = 17 * hour

// Entries may be this far out of order, as when a second parent adds the same one.
const slack = hour

// What the words around a time say of it.
pub type Clue = nap | bedtime | waking | nothing

// A baby's last entry under the current date, in minutes from that date's first midnight.
data Last { start: Int, end: Int, was_waking: Bool }

pub type Cursor { last: Last? = none, has_seen_24_hours: Bool = false }

pub fn Cursor.new() -> Cursor { Cursor {} }

// Where to begin for a baby with no entry yet, given the cursor after the date's first entry. That
// baby's first is taken to be at about the same time of day.
pub fn Cursor.for_sibling(self) -> Cursor {
  Cursor { ..self, last: @last.map(last => Last { ..last, start: last.start - 2 * hour }) }
}

// Returns minutes from the start of the date, which are a day or more for the morning after.
pub fn Cursor.place(edit self, time: Time, clue: Clue) -> Int {
  if time.style == :in_24_hours { @has_seen_24_hours = true }
  at = if time.style == :bare {
    @place_bare(time.minutes, clue)
  } else {
    @on_date(time.minutes, clue)
  }

  @last = Last { start: at, end: at, was_waking: clue == :waking }
  at
}

pub fn Cursor.place_length(edit self, start: Time, minutes: Int, clue: Clue) -> Span {
  require minutes > 0

  from = @place(start, clue)
  @last = Last { start: from, end: from + minutes, was_waking: false }
  Span { from, to: from + minutes }
}

// A range always runs forward, over midnight if it has to.
pub fn Cursor.place_range(edit self, start: Time, end: Time, clue: Clue) -> Span {
  is_exact = start.style == :in_24_hours
    or end.style == :in_24_hours
    or (start.style == :with_half and end.style == :with_half)
  dial = if is_exact { day } else { noon }
  minutes = (end.minutes - start.minutes - 1).floor_mod(dial) + 1

  // In "11-1pm", the end says which 11 is meant.
  known_start = Time { minutes: (end.minutes - minutes).floor_mod(day), style: end.style }
  @place_length(
    if start.style == :bare and end.style != :bare { known_start } else { start },
    minutes,
    clue,
  )
}

// Moves a time to the next morning if it carries on from the entries above it.
fn Cursor.on_date(self, minutes: Int, clue: Clue) -> Int {
  last = @last else return minutes
  is_small_hours = last.end >= noon and minutes < morning
  is_late_waking = last.end >= early_evening and clue == :waking and minutes < noon
  follows_on = (minutes + day - last.end).abs() <= slack
  if is_small_hours or is_late_waking or follows_on { minutes + day } else { minutes }
}

fn Cursor.place_bare(self, minutes: Int, clue: Clue) -> Int {
  (am, pm) = (minutes % noon, minutes % noon + noon)
  if clue == :nap {
    return if am >= morning { @on_date(am, clue) } else { pm }
  }

  if clue == :bedtime and pm >= early_evening { return pm }
  last = @last else return minutes
  if @has_seen_24_hours { return @on_date(minutes, clue) }

  // Otherwise it's the first such time after the last entry. A baby can't wake before it slept.
  earliest = if clue == :waking and not last.was_waking {
    last.start + 1
  } else {
    last.start - slack
  }

  [@on_date(am, clue), @on_date(pm, clue)].filter(at => at >= earliest).min() else minutes
}
