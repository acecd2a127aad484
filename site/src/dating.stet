// Follows the dates down the notes, and refuses one that would put its entries on the wrong day.
import ./dates { Calendar, Written }
import ./lines { Line }
import ./misread { Misread }

// A mistyped year would otherwise stretch the chart over decades.
const farthest_days = 731

pub type Dating {
  calendar: Calendar,
  // This is none under a date that couldn't be read, so that its entries don't land on another.
  pub readonly date: Int?,
  // The first and the latest dates that were read.
  first: Int? = none,
  last: Int? = none,
  // The date above, read or not. It's none if there's no telling which day that was.
  above: Step? = none,
  is_below_entry: Bool = false,
  // Whether a date, or an entry that makes sense, is above. A title such as "Sleep log 2027" isn't.
  has_opened: Bool = false,
}

// Notes that have no dates at all are taken to be today's.
pub fn Dating.new(calendar: Calendar, is_dated: Bool = true) -> Dating {
  Dating { calendar, date: if is_dated { none } else { calendar.today } }
}

// An entry counts here even if it isn't read.
pub fn Dating.pass_entry(edit self, makes_sense: Bool) {
  (@is_below_entry, @has_opened) = (true, @has_opened or makes_sense)
}

// A date's day of the week, and whether the notes went back a day to get there.
data Step { weekday: Int, is_backward: Bool }

// A weekday that went back can't be read any better when it's written again.
fn Step.leads_back_to(self, weekday: Int) -> Bool {
  (@weekday - weekday).floor_mod(7) == 1 or (@is_backward and @weekday == weekday)
}

// Where a written date would take the notes.
pub type Turn {
  // This is none if there's no such date.
  day: Int?,
  is_backward: Bool,
  // Whether it opens the notes or a parent's, or is the day above or the next.
  is_expected: Bool,
  skips_a_day: Bool,
}

// `is_new_parent` says whether it's the first date under a parent's heading.
pub fn Dating.turn_to(self, written: Written, is_new_parent: Bool) -> Turn {
  day = @day_of(written, is_new_parent)
  days_on = if (day, @last) is (some(next), some(last)) { some(next - last) } else { none }
  Turn {
    day,
    is_backward: written is :weekday(named)
      and not is_new_parent
      and @above?.leads_back_to(named) == true,
    is_expected: days_on is some(0 | 1) or is_new_parent or not @has_opened,
    skips_a_day: days_on is some(days) and days > 1,
  }
}

// A date that leaves something out is read from the one above it, unless a second parent's notes
// are starting again from the first.
fn Dating.day_of(self, written: Written, is_new_parent: Bool) -> Int? {
  next = try @calendar.day_of(written, @last)
  (some(first), some(last)) = (@first, @last) else return next
  again = @calendar.day_of(written, first) else return next
  starts_again = if written is :weekday(_) {
    is_new_parent and (again == first or next > last + 1)
  } else {
    last <= @calendar.today and next > @calendar.today + 7 and (again - first).abs() < next - last
  }

  if starts_again { again } else { next }
}

// Whether only the rest of its line can show if this is a date. One that goes back a day is refused
// whatever follows it.
pub fn Turn.may_start_remark(self, line: Line) -> Bool {
  line.runs_on and not @is_expected and not @is_backward
}

// What the start of a line is taken for. Both kinds of remark hold back the entries below them.
type Opening =
  | date
  // "Sat outside" is only a date where one is expected. Elsewhere it names no day at all.
  | remark
  // "Friday was better" can't skip a day even there. It does name its day, so the next weekday may
  // go back from it.
  | remark_about_day

fn Turn.opening(self, line: Line, runs_into_remark: Bool) -> Opening {
  if runs_into_remark { return :remark }
  if @skips_a_day and line.opens_with_sentence() { :remark_about_day } else { :date }
}

// `runs_into_remark` is what the rest of the line showed, if the date may start a remark.
pub fn Dating.take_turn(edit self, turn: Turn, line: Line, runs_into_remark: Bool) {
  @date = none
  opening = turn.opening(line, runs_into_remark)
  if opening != :remark {
    @above = turn.day.map(day => Step {
      weekday: dates.date_of(day).weekday(),
      is_backward: turn.is_backward,
    })
  }

  if opening != :date { fail Misread.unclear_date }
  date = turn.day else fail Misread.bad_date
  if turn.is_backward { fail Misread.backward_date }
  first = @first else date
  if (date - first).abs() > farthest_days { fail Misread.far_date }
  (@date, @first, @last, @has_opened) = (date, first, date, true)
}

// Refuses a line that doesn't begin with a date, but may be meant as one. `entered` is the date of
// the latest entry.
pub fn Dating.pass_undated(edit self, line: Line, names: [Text], entered: Int?) {
  if not @may_be_date(line, names, entered) { return }
  (@date, @above) = (none, none)
  fail Misread.unclear_date
}

// Straight under a date, a line such as "Day 42" is that date's title. So is "Today", above the
// first entry.
fn Dating.may_be_date(self, line: Line, names: [Text], entered: Int?) -> Bool {
  if dates.relative_day(line.rest) is some(day) { return day == :yesterday or @is_below_entry }
  is_title = @last is not none and @date == @last and entered != @date
  not is_title and not line.looks_like_entry(names) and dates.ends_in_date(line.rest)
}
