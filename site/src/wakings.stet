// How often one baby's waking was soon followed by another's.
import ./chart { Chart }
import ./lane { Lane }
import ./log { Baby, baby_count }
import ./stretches { Span }

part proofs/wakings

// What a sibling was doing when a baby woke. A sleep may run into unknown time with no waking.
pub type Sibling = sleeps_on(minutes: Int, then_wakes: Bool) | awake | unknown

// The end of a recorded sleep. In `siblings`, the baby itself is awake.
pub data Waking { at: Int, baby: Baby, siblings: [Sibling; 3] }

// `chances` counts the wakings that came while the other slept.
pub data Tally { followed: Size, chances: Size } where followed <= chances

pub fn Tally.percent(self) -> Int? {
  claim is_percent(result, @followed, @chances)

  if @chances == 0 { none } else { (200 * @followed + @chances) / (2 * @chances) }
}

pub fn wakings_of(chart: Chart) -> List<Waking> {
  claim are_wakings_of(chart, result)

  wakings_by(chart, 0) + wakings_by(chart, 1) + wakings_by(chart, 2)
}

fn wakings_by(chart: Chart, baby: Baby) -> List<Waking> {
  claim result.map(waking => waking.at) == ends_of(chart, baby)
  claim every waking in result { waking.baby == baby and has_siblings(chart, waking) }

  chart.babies[baby].lane.wakings().map(at => waking_at(chart, baby, at))
}

fn waking_at(chart: Chart, baby: Baby, at: Int) -> Waking {
  claim result.at == at and result.baby == baby and has_siblings(chart, result)

  var siblings = [Sibling.awake; 3]
  for other in 0..baby_count {
    if other != baby { siblings[other] = sibling_at(chart.babies[other].lane, at) }
  }

  Waking { at, baby, siblings }
}

// Of two babies who wake in the same minute, neither follows the other.
fn sibling_at(lane: Lane, minute: Int) -> Sibling {
  claim (result is :sleeps_on(_, _)) == lane.asleep.has(minute)
  claim if result is :sleeps_on(minutes, then_wakes) {
    minutes > 0
      and then_wakes == not lane.joints.has(minute + minutes)
      and not lane.asleep.has(minute + minutes)
      and every later in minute..minute + minutes { lane.asleep.has(later) }
  }

  claim (result == :unknown) == is_unknown(lane, minute)

  if lane.asleep.around(minute) is some(sleep) {
    return :sleeps_on(sleep.to - minute, not lane.joints.has(sleep.to))
  }

  is_waking = lane.state(minute - 1) == :asleep and not lane.joints.has(minute)
  if lane.state(minute) == :awake or is_waking { :awake } else { :unknown }
}

fn Sibling.is_asleep(self) -> Bool { self is :sleeps_on(_, _) }

fn Sibling.wakes_within(self, soon: Int) -> Bool {
  self is :sleeps_on(minutes, then_wakes) and then_wakes and minutes <= soon
}

pub fn during(wakings: [Waking], window: Span) -> List<Waking> {
  claim every chart: Chart {
    if are_wakings_of(chart, wakings) { are_wakings_in(chart, window, result) }
  }

  prove every baby in 0..3 {
    times_of(wakings.filter(waking => window.from < waking.at <= window.to), baby)
      == times_of(wakings, baby).filter(at => window.from < at <= window.to)
  } by {
    times_in_window(wakings, baby, window)
  }

  wakings.filter(waking => window.from < waking.at <= window.to)
}

// How often `follower` woke within `soon` minutes of `leader`.
pub fn tally_pair(wakings: [Waking], leader: Baby, follower: Baby, soon: Int) -> Tally {
  chances = wakings.filter(it => it.baby == leader and it.siblings[follower].is_asleep())
  Tally {
    followed: chances.count(it => it.siblings[follower].wakes_within(soon)),
    chances: chances.size,
  }
}

// How often any waking was followed by another. One is left out if a sibling's sleep is unknown,
// since nobody can say whether that sibling woke.
pub fn tally_all(wakings: [Waking], soon: Int) -> Tally {
  chances = wakings.filter(it => {
    it.siblings.any(sibling => sibling.is_asleep()) and not it.siblings.has(:unknown)
  })

  Tally {
    followed: chances.count(it => it.siblings.any(sibling => sibling.wakes_within(soon))),
    chances: chances.size,
  }
}

// Each pair's figure, counted from the two lanes alone.
pub proof fn a_pair_is_counted_from_the_lanes(
  chart: Chart,
  window: Span,
  wakings: [Waking],
  leader: Baby,
  follower: Baby,
  soon: Int,
) {
  require are_wakings_in(chart, window, wakings) and leader != follower
  claim tally_pair(wakings, leader, follower, soon).chances
    == ends_in(chart, leader, window).count(at => chart.babies[follower].lane.asleep.has(at))
  claim tally_pair(wakings, leader, follower, soon).followed
    == ends_in(chart, leader, window).count(at => follows(chart.babies[follower].lane, at, soon))

  lane = chart.babies[follower].lane
  count_by_times(
    wakings,
    leader,
    it => it.siblings[follower].is_asleep(),
    at => lane.asleep.has(at),
  )
  count_by_times(
    wakings,
    leader,
    it => it.siblings[follower].wakes_within(soon),
    at => follows(lane, at, soon),
  )
}

// The overall figure, counted from the three lanes alone.
pub proof fn all_are_counted_from_the_lanes(
  chart: Chart,
  window: Span,
  wakings: [Waking],
  soon: Int,
) {
  require are_wakings_in(chart, window, wakings)
  claim tally_all(wakings, soon).chances
    == count_ends(chart, window, (baby, at) => is_chance(chart, baby, at))
  claim tally_all(wakings, soon).followed
    == count_ends(chart, window, (baby, at) => is_followed(chart, baby, at, soon))

  prove every waking in wakings {
    (waking.siblings.any(sibling => sibling.is_asleep()) and not waking.siblings.has(:unknown))
      == is_chance(chart, waking.baby, waking.at)
  }

  prove every waking in wakings {
    (is_chance(chart, waking.baby, waking.at)
        and waking.siblings.any(sibling => sibling.wakes_within(soon)))
      == is_followed(chart, waking.baby, waking.at, soon)
  }

  prove tally_all(wakings, soon).followed
    == wakings.count(it => is_followed(chart, it.baby, it.at, soon))

  count_by_babies(wakings, (baby, at) => is_chance(chart, baby, at))
  count_by_babies(wakings, (baby, at) => is_followed(chart, baby, at, soon))
}

// The rest says what the claims mean.

// A share to the nearest percent, with halves rounded up. There's none of nothing.
pub spec fn is_percent(percent: Int?, part: Int, whole: Int) -> Bool {
  number = percent else return whole == 0
  whole > 0 and (2 * number - 1) * whole <= 200 * part < (2 * number + 1) * whole
}

// There's one waking for the end of each sleep, unless it ends where its unknown half begins.
pub spec fn are_wakings_of(chart: Chart, wakings: [Waking]) -> Bool {
  (every baby in 0..3 { times_of(wakings, baby) == ends_of(chart, baby) })
    and every waking in wakings { has_siblings(chart, waking) }
}

// The same, for the sleeps that end in a window.
pub spec fn are_wakings_in(chart: Chart, window: Span, wakings: [Waking]) -> Bool {
  (every baby in 0..3 { times_of(wakings, baby) == ends_in(chart, baby, window) })
    and every waking in wakings { has_siblings(chart, waking) }
}

spec fn times_of(wakings: [Waking], baby: Baby) -> [Int] {
  wakings.filter(waking => waking.baby == baby).map(waking => waking.at)
}

spec fn ends_of(chart: Chart, baby: Baby) -> [Int] {
  lane = chart.babies[baby].lane
  lane.asleep.spans.map(sleep => sleep.to).filter(at => not lane.joints.has(at))
}

spec fn has_siblings(chart: Chart, waking: Waking) -> Bool {
  every other in 0..3 {
    lane = chart.babies[other].lane
    match waking.siblings[other] {
      :sleeps_on(minutes, then_wakes) => other != waking.baby and any sleep in lane.asleep.spans {
        sleep.has(waking.at)
          and sleep.to == waking.at + minutes
          and then_wakes == not lane.joints.has(sleep.to)
      }
      :awake =>
        other == waking.baby or not (lane.asleep.has(waking.at) or is_unknown(lane, waking.at))
      :unknown => other != waking.baby and is_unknown(lane, waking.at)
    }
  }
}

// A sibling who wakes in that very minute isn't unknown, even if nothing is noted after it.
spec fn is_unknown(lane: Lane, minute: Int) -> Bool {
  not (lane.asleep.has(minute) or lane.awake.has(minute) or lane.wakes_at(minute))
}

// Whether a sibling who's asleep at a minute wakes from 1 to `soon` minutes later.
spec fn follows(lane: Lane, minute: Int, soon: Int) -> Bool {
  lane.asleep.spans.any(
    sleep => sleep.from <= minute < sleep.to <= minute + soon and not lane.joints.has(sleep.to)
  )
}

// The ends of those of a baby's sleeps whose last minute is in the window.
spec fn ends_in(chart: Chart, baby: Baby, window: Span) -> [Int] {
  ends_of(chart, baby).filter(at => window.from < at <= window.to)
}

spec fn siblings_of(chart: Chart, baby: Baby) -> (Lane, Lane) {
  (chart.babies[(baby + 1) % 3].lane, chart.babies[(baby + 2) % 3].lane)
}

// Whether a sibling was asleep as a baby woke, and neither was unknown.
spec fn is_chance(chart: Chart, baby: Baby, at: Int) -> Bool {
  (a, b) = siblings_of(chart, baby)
  (a.asleep.has(at) or b.asleep.has(at)) and not is_unknown(a, at) and not is_unknown(b, at)
}

spec fn is_followed(chart: Chart, baby: Baby, at: Int, soon: Int) -> Bool {
  (a, b) = siblings_of(chart, baby)
  is_chance(chart, baby, at) and (follows(a, at, soon) or follows(b, at, soon))
}

spec fn count_ends(chart: Chart, window: Span, is_counted: fn(Baby, Int) -> Bool) -> Int {
  ends_in(chart, 0, window).count(at => is_counted(0, at))
    + ends_in(chart, 1, window).count(at => is_counted(1, at))
    + ends_in(chart, 2, window).count(at => is_counted(2, at))
}
