// Each baby's average day: how long she sleeps, and how much of that is at night.
import ./chart { Chart }
import ./clock { Days }
import ./lane { Lane }
import ./log { Baby, baby_count }
import ./stretches { Stretches }

part proofs/averages

// These are in minutes.
pub type AverageDay { pub readonly asleep: Int, pub readonly at_night: Int }
  claim 0 <= @at_night <= @asleep <= 24 * 60

pub fn AverageDay.awake(self) -> Int {
  claim @asleep + result == 24 * 60

  clock.day - @asleep
}

// The babies are in the order of the lanes.
pub data Averages { day_count: Int, babies: [AverageDay; 3] }

// Unknown time is neither asleep nor awake, so a day that has any is left out. It's left out for
// all three, or they'd be compared over different days. Returns none if that leaves no day.
pub fn Averages.of(chart: Chart, days: Days) -> Averages? {
  spec counted = range_list(days.first, days.last + 1).filter(day => is_all_known(chart, day))
  claim (result is none) == counted.is_empty()
  claim if result is some(found) {
    found.day_count == counted.size and every baby in 0..3 {
      is_average_of(found.babies[baby], chart.babies[baby].lane.asleep, counted)
    }
  }

  // No unknown time passes for time awake, which is within half a minute of what her lane shows.
  claim if result is some(found) {
    every baby in 0..3 {
      awake = total_from(7, chart.babies[baby].lane.awake, counted)
      shown = 24 * 60 - found.babies[baby].asleep
      (2 * shown - 1) * counted.size <= 2 * awake <= (2 * shown + 1) * counted.size
    }
  }

  known = List.filled_by(days.count(), i => days.first + i).filter(day => is_known(chart, day))
  if known.is_empty() { return none }
  prove known == counted
  prove every baby in 0..3 {
    lane = chart.babies[baby].lane
    total_from(7, lane.asleep, known) + total_from(7, lane.awake, known) == 24 * 60 * known.size
  } by {
    known_days_add_up(chart, baby, known)
  }

  Averages {
    day_count: known.size,
    babies: [
      average_day(chart.babies[0].lane.asleep, known),
      average_day(chart.babies[1].lane.asleep, known),
      average_day(chart.babies[2].lane.asleep, known),
    ],
  }
}

fn is_known(chart: Chart, day: Int) -> Bool {
  claim result == is_all_known(chart, day)

  hours = Days.between(day, day).span()
  proof full_count(chart.known, hours.from, hours.to)
  prove every minute in hours.from..hours.to {
    holds(chart.known, minute) == chart.known.has(minute)
  }

  chart.known.minutes_in(hours) == clock.day
}

fn average_day(asleep: Stretches, days: [Int]) -> AverageDay {
  proved require days.size > 0
  claim is_average_of(result, asleep, days)

  in_all = days.sum(day => asleep.minutes_in(Days.between(day, day).span()))
  at_night = days.sum(day => asleep.minutes_in(clock.night_of(day)))
  prove in_all == total_from(7, asleep, days) and at_night == total_from(19, asleep, days)
  proof nights_are_in_days(asleep, days)
  AverageDay { asleep: nearest(in_all, days.size), at_night: nearest(at_night, days.size) }
}

// A half goes up.
fn nearest(total: Int, count: Int) -> Int {
  proved require count > 0
  claim is_nearest(result, total, count)

  (2 * total + count).floor_div(2 * count)
}

// A smaller difference than this names nobody.
const noticeable_minutes = 30

// The baby who sleeps least, and her distance from the nearer of the others.
pub data Least { baby: Baby, minutes: Int }

pub fn Averages.least(self) -> Least? {
  claim (result is none) == not any baby in 0..3 { @is_below_both(baby, 30) }
  claim if result is some(least) {
    least.minutes >= 30
      and @is_below_both(least.baby, least.minutes)
      and not @is_below_both(least.baby, least.minutes + 1)
  }

  for baby in 0..baby_count {
    nearer = min(@babies[(baby + 1) % baby_count].asleep, @babies[(baby + 2) % baby_count].asleep)
    minutes = nearer - @babies[baby].asleep
    if minutes >= noticeable_minutes { return Least { baby, minutes } }
  }

  none
}

// The rest says what the claims mean. It writes its numbers out, so that it shares no slip with the
// code above.

spec fn is_all_known(chart: Chart, day: Int) -> Bool {
  every minute in 60 * (24 * day + 7)..60 * (24 * day + 31) {
    every baby in chart.babies {
      holds(baby.lane.asleep, minute) or holds(baby.lane.awake, minute)
    }
  }
}

spec fn holds(minutes: Stretches, minute: Int) -> Bool {
  any span in minutes.spans { span.from <= minute < span.to }
}

// How many of the minutes lie between this hour of one of the days and 7 the next morning.
spec fn total_from(hour: Int, minutes: Stretches, days: [Int]) -> Int {
  days.sum(day => minutes.count_in(60 * (24 * day + hour), 60 * (24 * day + 31)))
}

spec fn is_average_of(average: AverageDay, asleep: Stretches, days: [Int]) -> Bool {
  is_nearest(average.asleep, total_from(7, asleep, days), days.size)
    and is_nearest(average.at_night, total_from(19, asleep, days), days.size)
}

spec fn is_nearest(mean: Int, total: Int, count: Int) -> Bool {
  (2 * mean - 1) * count <= 2 * total < (2 * mean + 1) * count
}

spec fn Averages.is_below_both(self, baby: Int, minutes: Int) -> Bool {
  every other in 0..3 {
    other == baby or @babies[baby].asleep + minutes <= @babies[other].asleep
  }
}
