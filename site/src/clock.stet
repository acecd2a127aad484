// Times are minutes on the nursery's clock, counted from the start of 1970.
//
// The chart's days run from 7 am to 7 am, so that each holds one daytime and one whole night.
import ./stretches { Span }

pub const hour = 60
pub const day = 24 * hour
pub const morning = 7 * hour
pub const noon = 12 * hour
pub const evening = 19 * hour

// A run of the chart's days, by their numbers. Both ends are included.
pub data Days { first: Int, last: Int } where first <= last

pub fn Days.between(a: Int, b: Int) -> Days { Days { first: min(a, b), last: max(a, b) } }

pub fn Days.count(self) -> Int { @last - @first + 1 }

pub fn Days.has(self, number: Int) -> Bool { @first <= number <= @last }

pub fn Days.span(self) -> Span {
  claim result.from == 60 * (24 * @first + 7) and result.to == 60 * (24 * @last + 31)

  Span { from: start_of(@first), to: start_of(@last + 1) }
}

// The days that are in `other` too, if there are any.
pub fn Days.within(self, other: Days) -> Days? {
  (first, last) = (max(@first, other.first), min(@last, other.last))
  if first <= last { Days { first, last } } else { none }
}

// Some of the days to label an axis with, at a round step of `least_step` days or more.
pub fn Days.spaced(self, least_step: F64) -> List<Int> {
  step = [1, 2, 7, 14, 28, 56, 112].first_where(days => F64(days) >= least_step) else 364
  List.filled_by(@count().ceil_div(step), index => @first + index * step)
}

pub fn start_of(number: Int) -> Int { number * day + morning }

// The chart's day that a minute is in. The small hours belong to the date before.
pub fn day_of(minute: Int) -> Int {
  claim start_of(result) <= minute < start_of(result + 1)

  (minute - morning).floor_div(day)
}

pub fn night_of(number: Int) -> Span {
  Span { from: number * day + evening, to: start_of(number + 1) }
}

expect day_of(3 * day + morning) == 3
expect day_of(3 * day + morning - 1) == 2
expect night_of(0) == Span { from: 1140, to: 1860 }
