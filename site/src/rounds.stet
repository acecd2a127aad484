// How often the parents get up: each night's feeds, and the rounds that they come in.
import ./chart { Chart }
import ./clock { hour }

const earliest_feed = 22 * hour
const latest_feed = clock.day + 6 * hour

// A feed that starts this soon after the last one did is in the same round.
const longest_pause = 45

pub data Count { feeds: Int = 0, rounds: Int = 0 }

// When each of the three babies' feeds starts, in order.
pub fn starts_of(chart: Chart) -> List<Int> {
  claim are_starts_of(chart, result)

  chart.babies.flat_map(baby => baby.feeds.map(feed => feed.at)).sorted()
}

pub fn count_on(day: Int, starts: [Int]) -> Count {
  proved require starts.sorted((a, b) => a < b)
  claim is_count(result, starts, day)

  first = starts.partition_point(at => at < day * clock.day + earliest_feed)
  end = starts.partition_point(at => at < day * clock.day + latest_feed)

  // The night's feeds are just those between the two.
  prove at_night(starts[..first], day) == [] and at_night(starts[end..], day) == []
  prove at_night(starts[first..end], day) == starts[first..end]
  Count { feeds: end - first, rounds: rounds_in(starts[first..end]) }
}

fn rounds_in(starts: [Int]) -> Int {
  claim result == count_rounds(starts)

  var rounds = 0
  for i, at in starts {
    if i == 0 or at - starts[i - 1] > longest_pause { rounds += 1 }
  }

  rounds
}

// The rest says what the claims mean, and writes its numbers out.

pub spec fn are_starts_of(chart: Chart, starts: [Int]) -> Bool {
  is_permutation(starts, chart.babies.flat_map(baby => baby.feeds.map(feed => feed.at)))
    and starts.sorted((a, b) => a < b)
}

pub spec fn is_count(count: Count, starts: [Int], day: Int) -> Bool {
  count.feeds == at_night(starts, day).size and count.rounds == count_rounds(at_night(starts, day))
}

// From 10 pm, and before 6 am.
spec fn at_night(starts: [Int], day: Int) -> [Int] {
  starts.filter(at => 60 * (24 * day + 22) <= at < 60 * (24 * day + 30))
}

spec fn count_rounds(starts: [Int]) -> Int {
  range_list(0, starts.size).count(i => begins_round(starts, i))
}

spec fn begins_round(starts: [Int], i: Int) -> Bool {
  not (1 <= i < starts.size and starts[i] - starts[i - 1] <= 45)
}

pub spec fn is_count_of(count: Count, chart: Chart, day: Int) -> Bool {
  opaque
  any starts: [Int] {
    are_starts_of(chart, starts) and is_count(count, starts, day)
  }
}
