// How often the parents get up: each night's feeds, and the rounds that they come in.
import ./chart { Chart }
import ./clock { hour }

const earliest_feed = 22 * hour
const latest_feed = clock.day + 6 * hour

// A feed that starts this soon after the last one did is in the same round.
const longest_pause = 45

pub data Count { feeds: Int = 0, rounds: Int = 0 }

// When each of the three babies' feeds starts, by the chart's day that it's in.
pub fn starts_by_day(chart: Chart) -> Map<Int, List<Int>> {
  claim are_by_day(chart, result)

  chart.babies.flat_map(baby => baby.feeds.map(feed => feed.at)).group_by(clock.day_of)
}

pub fn count_on(day: Int, by_day: Map<Int, List<Int>>) -> Count {
  claim every chart: Chart { if are_by_day(chart, by_day) { is_count(result, chart, day) } }

  starts = (by_day.get(day) else []).filter(at => earliest_feed <= at - day * clock.day < latest_feed)
  openers = starts.filter(at => not starts.any(other => 0 < at - other <= longest_pause))
  Count { feeds: starts.size, rounds: Set.of(openers).size }
}

// The rest says what the claims mean, and writes its numbers out.

spec fn all_starts(chart: Chart) -> [Int] {
  chart.babies.flat_map(baby => baby.feeds.map(feed => feed.at))
}

pub spec fn are_by_day(chart: Chart, by_day: Map<Int, List<Int>>) -> Bool {
  every day: Int {
    (by_day.get(day) else []) == all_starts(chart).filter(at => 60 * (24 * day + 7) <= at < 60 * (24 * day + 31))
  }
}

// A night's feeds start from 10 pm and before 6 am. A round begins at each minute that has one, and
// has none in the 45 before it.
pub spec fn is_count(count: Count, chart: Chart, day: Int) -> Bool {
  starts = all_starts(chart).filter(at => 60 * (24 * day + 22) <= at < 60 * (24 * day + 30))
  count.feeds == starts.size
    and count.rounds == Set.of(starts.filter(at => not starts.any(other => at - 45 <= other < at))).size
}
