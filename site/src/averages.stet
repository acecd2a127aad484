// Each baby's average day: how long she sleeps, and how much of that is at night.
import ./chart { Chart }
import ./clock { Days }
import ./log { Baby, baby_count }
import ./stretches { Stretches }

// These are in minutes.
pub data AverageDay { asleep: Int, at_night: Int }

pub fn AverageDay.awake(self) -> Int { clock.day - @asleep }

// The babies are in the order of the lanes.
pub data Averages { day_count: Int, babies: [AverageDay; 3] }

// Unknown time is neither asleep nor awake, so a day that has any is left out. It's left out for
// all three, or they'd be compared over different days. Returns none if that leaves no day.
pub fn Averages.of(chart: Chart, days: Days) -> Averages? {
  known = List.filled_by(days.count(), i => days.first + i).filter(day => is_known(chart, day))
  if known.is_empty() { return none }
  Averages {
    day_count: known.size,
    babies: [
      average_day(chart.babies[0].lane.asleep, known),
      average_day(chart.babies[1].lane.asleep, known),
      average_day(chart.babies[2].lane.asleep, known),
    ],
  }
}

fn is_known(chart: Chart, day: Int) -> Bool {
  chart.known.minutes_in(Days.between(day, day).span()) == clock.day
}

fn average_day(asleep: Stretches, days: [Int]) -> AverageDay {
  AverageDay {
    asleep: nearest(days.sum(day => asleep.minutes_in(Days.between(day, day).span())), days.size),
    at_night: nearest(days.sum(day => asleep.minutes_in(clock.night_of(day))), days.size),
  }
}

// A half goes up.
fn nearest(total: Int, count: Int) -> Int { (2 * total + count).floor_div(2 * count) }

// A smaller difference than this names nobody.
const noticeable_minutes = 30

// The baby who sleeps least, and her distance from the nearer of the others.
pub data Least { baby: Baby, minutes: Int }

pub fn Averages.least(self) -> Least? {
  for baby in 0..baby_count {
    nearer = min(@babies[(baby + 1) % baby_count].asleep, @babies[(baby + 2) % baby_count].asleep)
    minutes = nearer - @babies[baby].asleep
    if minutes >= noticeable_minutes { return Least { baby, minutes } }
  }

  none
}
