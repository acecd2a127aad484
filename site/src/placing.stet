// Decides which minute a written time means, from the entries that came before it.
//
// People write a night under the date that it began, and often leave out am and pm. So a time may
// be on the morning after its date, but the claims here say that it's never before the date.
import ./clock { day, hour, morning, noon }
import ./lane { leeway }
import ./stretches { Span }
import ./times { Time }

const early_evening = 17 * hour

// Entries may be this far out of order, as when a second parent adds the same one.
const slack = hour

// A sleep that starts this soon after the last one is surely the next, and no repeat of another.
const longest_pause = 90

// What the words around a time say of it.
pub type Clue = nap | bedtime | waking | still_asleep | nothing

// A baby's last entry under the current date, in minutes from that date's first midnight.
data Last { start: Int, end: Int, was_waking: Bool }

// What has been written for one baby under the current date.
pub type Cursor {
  last: Last? = none,
  has_seen_24_hours: Bool = false,
  // Whether any of this baby's own entries has run to noon or later.
  has_reached_noon: Bool = false,
  // The ranges so far. A waking can only repeat a waking, so those are kept apart.
  ranges: List<Span> = [],
  wakings: List<Span> = [],
}

pub fn Cursor.new() -> Cursor { Cursor {} }

// Takes this baby's next time to be near a sibling's last one, as in "Ada down 7:30pm, Ben 7:15".
pub fn Cursor.move_near(edit self, sibling: Cursor) {
  @last = sibling.last.map(last => Last { ..last, start: last.start - 2 * hour })
  @has_seen_24_hours = @has_seen_24_hours or sibling.has_seen_24_hours
}

// Returns minutes from the start of the date, which are a day or more for the morning after.
pub fn Cursor.place(edit self, time: Time, clue: Clue) -> Int {
  claim result >= if old @has_reached_noon { morning } else { 0 }

  at = @start_of(time, clue)
  @pass(Last { start: at, end: at, was_waking: clue == :waking }, time)
  at
}

fn Cursor.start_of(self, time: Time, clue: Clue) -> Int {
  at = if time.style == :bare {
    @place_bare(time.minutes, clue)
  } else {
    @on_date(time.minutes, clue)
  }

  // The entry just above may have gone back to the morning, as a second parent's does.
  if @has_reached_noon and at < morning { at + day } else { at }
}

fn Cursor.pass(edit self, entry: Last, start: Time) {
  @last = entry
  if start.style == :in_24_hours { @has_seen_24_hours = true }
  if entry.end >= noon { @has_reached_noon = true }
}

pub fn Cursor.place_length(edit self, start: Time, minutes: Int, clue: Clue) -> Span {
  require minutes > 0
  claim result.from >= 0

  is_waking = clue == :waking
  last_end = @last?.end
  var from = @start_of(start, clue)
  carries_on = last_end is some(end) and 0 <= from - end <= longest_pause
  if not carries_on {
    from = repeated(if is_waking { @wakings } else { @ranges }, from, minutes, start) else from
  }

  // A second account of the waking just above may begin a little before it.
  if is_waking
      and start.style == :bare
      and @wakings.last() is some(above)
      and last_end == above.to {
    at = above.to - (above.to - from).floor_mod(noon)
    if at >= 0 and at + minutes >= above.from { from = at }
  }

  span = Span { from, to: from + minutes }
  @pass(Last { start: span.from, end: span.to, was_waking: false }, start)
  if is_waking { @wakings.push(span) } else { @ranges.push(span) }
  span
}

// A second parent's list goes over the date again. So if a range could be one that's already under
// the date, it is, and this returns where it then starts.
fn repeated(ranges: [Span], from: Int, minutes: Int, start: Time) -> Int? {
  for earlier in ranges {
    var shifts: List<Int> = if start.style == :bare { [0, -noon, noon] } else { [0] }

    // Only the date's own small hours can have been taken for the next morning's.
    if earlier.from < morning { shifts.push(-day) }
    for shift in shifts {
      at = from + shift
      if at < 0 { continue }
      if max((earlier.from - at).abs(), (earlier.to - at - minutes).abs()) <= leeway { return at }
    }
  }

  none
}

pub fn Cursor.place_range(edit self, start: Time, end: Time, clue: Clue) -> Span {
  claim result.from >= 0

  minutes = times.minutes_between(start, end)

  // In "11-1pm", the end says which 11 is meant.
  known_start = Time { minutes: (end.minutes - minutes).floor_mod(day), style: end.style }
  @place_length(
    if start.style == :bare and end.style != :bare { known_start } else { start },
    minutes,
    clue,
  )
}

// Moves a time to the next morning if it carries on from the entries above it.
fn Cursor.on_date(self, minutes: Int, clue: Clue) -> Int {
  last = @last else return minutes
  is_small_hours = last.end >= noon and minutes < morning
  is_late_waking = last.end >= early_evening and clue is :waking | :still_asleep and minutes < noon
  follows_on = (minutes + day - last.end).abs() <= slack
  if is_small_hours or is_late_waking or follows_on { minutes + day } else { minutes }
}

fn Cursor.place_bare(self, minutes: Int, clue: Clue) -> Int {
  (am, pm) = (minutes % noon, minutes % noon + noon)
  if clue == :nap {
    return if am >= morning { @on_date(am, clue) } else { pm }
  }

  if clue == :bedtime and pm >= early_evening { return pm }
  last = @last else return minutes
  if @has_seen_24_hours { return @on_date(minutes, clue) }

  // Otherwise it's the first such time after the last entry. A baby can't wake before it slept.
  earliest = if clue is :waking | :still_asleep and not last.was_waking {
    last.start + 1
  } else {
    last.start - slack
  }

  [@on_date(am, clue), @on_date(pm, clue)].filter(at => at >= earliest).min() else minutes
}
