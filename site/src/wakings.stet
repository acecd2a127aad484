// How often one baby's waking was soon followed by another's.
import ./chart { Chart }
import ./lane { Lane }
import ./log { Baby, baby_count }
import ./stretches { Span }

// What a sibling was doing when a baby woke.
pub type Sibling = sleeps_on(minutes: Int) | awake | unknown

// The end of a recorded sleep. In `siblings`, the baby itself is awake.
pub data Waking { at: Int, baby: Baby, siblings: [Sibling; 3] }

// `chances` counts the wakings that came while the other slept.
pub data Tally { followed: Size, chances: Size } where followed <= chances

pub fn Tally.percent(self) -> Int? {
  if @chances == 0 { none } else { (200 * @followed + @chances) / (2 * @chances) }
}

pub fn wakings_of(chart: Chart) -> List<Waking> {
  var wakings = List<Waking>()
  for baby in 0..baby_count {
    for sleep in chart.babies[baby].lane.asleep.spans {
      var siblings = [Sibling.awake; 3]
      for other in 0..baby_count {
        if other != baby {
          siblings[other] = sibling_at(chart.babies[other].lane, sleep.to)
        }
      }

      wakings.push(Waking { at: sleep.to, baby, siblings })
    }
  }

  wakings
}

// Of two babies who wake in the same minute, neither follows the other.
fn sibling_at(lane: Lane, minute: Int) -> Sibling {
  claim (result is :sleeps_on(_)) == lane.asleep.has(minute)
  claim if result is :sleeps_on(minutes) {
    minutes > 0
      and not lane.asleep.has(minute + minutes)
      and every later in minute..minute + minutes { lane.asleep.has(later) }
  }

  if lane.asleep.around(minute) is some(sleep) { return :sleeps_on(sleep.to - minute) }
  if lane.state(minute) == :awake or lane.state(minute - 1) == :asleep { :awake } else { :unknown }
}

fn Sibling.is_asleep(self) -> Bool { self is :sleeps_on(_) }

fn Sibling.wakes_within(self, soon: Int) -> Bool { self is :sleeps_on(minutes) and minutes <= soon }

pub fn during(wakings: [Waking], window: Span) -> List<Waking> {
  wakings.filter(waking => window.from < waking.at <= window.to)
}

// How often `follower` woke within `soon` minutes of `leader`.
pub fn tally_pair(wakings: [Waking], leader: Baby, follower: Baby, soon: Int) -> Tally {
  chances = wakings.filter(it => it.baby == leader and it.siblings[follower].is_asleep())
  Tally {
    followed: chances.count(it => it.siblings[follower].wakes_within(soon)),
    chances: chances.size,
  }
}

// How often any waking was followed by another. One is left out if a sibling's sleep is unknown,
// since nobody can say whether that sibling woke.
pub fn tally_all(wakings: [Waking], soon: Int) -> Tally {
  chances = wakings.filter(it => {
    it.siblings.any(sibling => sibling.is_asleep()) and not it.siblings.has(:unknown)
  })

  Tally {
    followed: chances.count(it => it.siblings.any(sibling => sibling.wakes_within(soon))),
    chances: chances.size,
  }
}
