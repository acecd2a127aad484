// Sums up any run of days, and says which way things are going.
import ./chart { Chart }
import ./clock { Days, hour }
import ./nights { Night }
import ./stretches { Stretches }
import ./wakings { Waking }

part proofs/study

pub type Study {
  pub readonly chart: Chart,
  nights: List<Night>,
  wakings: List<Waking>,
  // The minutes when at least one baby is asleep and none is unknown.
  someone_asleep: Stretches,
}
  // What's worked out in advance is always this chart's.
  claim nights.are_nights_of(@chart, @nights) and wakings.are_wakings_of(@chart, @wakings)
  claim every minute: Int {
    @someone_asleep.has(minute) == is_someone_asleep(@chart, minute)
  }

pub fn Study.of(take chart: Chart) -> Study {
  claim identical(result.chart, old chart)

  Study {
    nights: nights.nights_of(chart),
    wakings: wakings.wakings_of(chart),
    someone_asleep: chart.anyone_asleep().intersection(chart.known),
    chart,
  }
}

pub fn Study.nights_in(self, days: Days) -> List<Night> {
  claim result == @nights.filter(night => days.first <= night.day <= days.last)

  @nights.filter(it => days.has(it.day))
}

pub fn Study.wakings_in(self, days: Days) -> List<Waking> {
  claim wakings.are_wakings_in(@chart, days.span(), result)

  wakings.during(@wakings, days.span())
}

pub fn Study.typical_minutes(self, days: Days) -> Int? {
  claim nights.is_typical(@nights_in(days), result)

  nights.typical_minutes(@nights_in(days))
}

// Of the time that any baby slept, the percentage when all three did.
pub fn Study.in_step(self, days: Days) -> Int? {
  spec window = days.span()
  claim wakings.is_percent(
    result,
    @chart.shared.count_in(window.from, window.to),
    @someone_asleep.count_in(window.from, window.to),
  )

  anyone = @someone_asleep.minutes_in(days.span())
  if anyone == 0 { return none }
  (200 * @chart.shared.minutes_in(days.span()) + anyone) / (2 * anyone)
}

spec fn is_someone_asleep(chart: Chart, minute: Int) -> Bool {
  chart.known.has(minute) and any baby in chart.babies { baby.lane.asleep.has(minute) }
}

pub type Direction = up | level | down

// A figure for the first week or so of some days, and for the last.
pub data Trend { early: Days, late: Days, before: Int, after: Int, direction: Direction }

// Changes that are smaller than these are called level.
const noticeable_minutes = 30
const noticeable_percent = 5

pub fn Study.sleep_trend(self, days: Days) -> Trend? {
  spec counted = @nights_in(days).filter(nights.counts)
  spec count = min(7, counted.size / 2)
  claim (result is none) == (counted.size < 4)
  claim if result is some(found) {
    nights.is_typical(counted[..count], found.before)
      and nights.is_typical(counted[counted.size - count..], found.after)
      and has_direction(found, 30)
      and found.early == Days.between(counted[0].day, counted[count - 1].day)
      and found.late
        == Days.between(counted[counted.size - count].day, counted[counted.size - 1].day)
  }

  (early, late) = try ends(@nights_in(days).filter(it => it.counts()).map(it => it.day))
  proof a_run_of_counted_nights(@nights, days, 0, count, early)
  proof a_run_of_counted_nights(@nights, days, counted.size - count, counted.size, late)
  trend(early, late, try @typical_minutes(early), try @typical_minutes(late), noticeable_minutes)
}

pub fn Study.step_trend(self, days: Days) -> Trend? {
  spec usable = @nights_in(days).map(night => night.day).filter(day => {
    @chart.known.count_in(60 * (24 * day + 7), 60 * (24 * day + 31)) >= 8 * 60
  })

  spec count = min(7, usable.size / 2)
  claim if usable.size < 4 {
    result is none
  } else {
    before = @in_step(Days.between(usable[0], usable[count - 1]))
    after = @in_step(Days.between(usable[usable.size - count], usable[usable.size - 1]))
    if result is some(found) {
      before == found.before and after == found.after and has_direction(found, 5)
    } else {
      before is none or after is none
    }
  }

  (early, late) = try ends(@nights_in(days).map(it => it.day).filter(day => @is_well_noted(day)))
  trend(early, late, try @in_step(early), try @in_step(late), noticeable_percent)
}

spec fn has_direction(found: Trend, noticeable: Int) -> Bool {
  (found.direction == :up) == (found.after >= found.before + noticeable)
    and (found.direction == :down) == (found.after <= found.before - noticeable)
}

fn Study.is_well_noted(self, day: Int) -> Bool {
  @chart.known.minutes_in(Days.between(day, day).span()) >= 8 * hour
}

// The first seven of these days and the last seven, or halves of them if there are too few.
fn ends(days: [Int]) -> (Days, Days)? {
  count = min(7, days.size / 2)
  if count < 2 { return none }
  (
    Days.between(days[0], days[count - 1]),
    Days.between(days[days.size - count], days[days.size - 1]),
  )
}

fn trend(early: Days, late: Days, before: Int, after: Int, noticeable: Int) -> Trend {
  level = Trend { early, late, before, after, direction: :level }
  if (after - before).abs() < noticeable { return level }
  Trend { ..level, direction: if after > before { :up } else { :down } }
}

// The chart's days in sevens, of which the last may be short.
pub fn Study.weeks(self) -> List<Days> {
  all = @chart.days
  List.filled_by(all.count().ceil_div(7), week => {
    Days.between(all.first + 7 * week, min(all.first + 7 * week + 6, all.last))
  })
}
