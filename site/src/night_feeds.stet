// Wakes a baby for her feeds, once her other entries have made her lane.
import ./accounts
import ./clock { day, hour }
import ./feeding
import ./feeds { Feed, Length, are_apart }
import ./joining
import ./lane { Lane, Mark, is_in_order, leeway }
import ./log { Entries }
import ./pairing
import ./stretches { Span, Stretches, covers }

// A feed can only be the waking that wasn't written if it's this soon before she fell asleep again,
// and her sleep began this late in the day.
const longest_settling = 90
const earliest_bedtime = 18 * hour

// `minutes` is how long a feed with no written end wakes her, and is none if feeds don't.
pub fn lane_of(entries: Entries, feeds: [Feed], minutes: Length?, whole: Span) -> Lane {
  proved require are_apart(feeds)
  claim feeding.follows(result, entries, feeds, minutes, whole)

  noted = Lane.of(entries.marks, whole, wakings: entries.wakings)
  usual = minutes else return noted
  waking = feeds.filter(feed => not feed.is_dream)
  mended = with_unwritten_wakings(noted, entries, whole, waking)
  woken = with_wakings_in_sleep(mended, waking, usual)
  spec kept = joining.kept_marks(entries.marks, entries.wakings)
  proof feeding.dreams_fill_nothing(kept, waking, feeds)
  prove feeding.is_mended(mended, noted, kept, feeds)
    and feeding.is_woken(woken, mended, feeds, usual)
  prove feeding.is_fed(woken, noted, kept, feeds, minutes)
  woken
}

fn with_unwritten_wakings(noted: Lane, entries: Entries, whole: Span, feeds: [Feed]) -> Lane {
  spec kept = joining.kept_marks(entries.marks, entries.wakings)
  proved require noted.follows(entries.marks, entries.wakings, whole) and are_waking(feeds)
  claim feeding.is_mended(result, noted, kept, feeds)

  marks = accounts.join(entries.marks, entries.wakings)
  (asleep, awake) = unwritten_wakings(marks, feeds)
  proof feeding.alike_agree(marks, kept, feeds)
  prove every minute: Int { feeding.fills_unknown(kept, feeds, minute) } by {
    feeding.only_fills_unknown(kept, feeds, minute)
  }

  noted.filled_in(asleep, awake)
}

fn with_wakings_in_sleep(before: Lane, feeds: [Feed], usual: Length) -> Lane {
  proved require are_waking(feeds)
  claim feeding.is_woken(result, before, feeds, usual)

  before.awake_for(Stretches.of(feeds.filter_map(feed => waking_in(before.asleep, feed, usual))))
}

// The sleep before each feed that stands for a waking, and the time awake from that feed.
fn unwritten_wakings(marks: [Mark], feeds: [Feed]) -> (Stretches, Stretches) {
  proved require is_in_order(marks) and are_waking(feeds)
  claim every minute: Int {
    result.0.has(minute) == feeding.sleeps_until_feed(marks, feeds, minute)
  }

  claim every minute: Int {
    result.1.has(minute) == feeding.is_up_from_feed(marks, feeds, minute)
  }

  open = lane.open_wakings(marks)
  var asleep = List<Span>(), awake = List<Span>()
  for i in 1..marks.size {
    invariant every minute: Int {
      covers(asleep, minute) == any k in 1..min(i, marks.size) {
        feeding.sleeps_between(marks, feeds, marks[k - 1], marks[k], minute)
      }
    }

    invariant every minute: Int {
      covers(awake, minute) == any k in 1..min(i, marks.size) {
        feeding.is_up_between(marks, feeds, marks[k - 1], marks[k], minute)
      }
    }

    sleep = sleep_until_feed(marks, open, i, feeds) else continue
    asleep.push(sleep)
    awake.push(Span { from: sleep.to, to: marks[i].at })
  }

  proof feeding.by_index(marks, feeds)
  (Stretches.of(asleep), Stretches.of(awake))
}

spec fn are_waking(feeds: [Feed]) -> Bool {
  are_apart(feeds) and every feed in feeds { not feed.is_dream }
}

// The sleep that a feed ends, if that's what is missing before the mark at `index`.
fn sleep_until_feed(marks: [Mark], open: [Mark], index: Size, feeds: [Feed]) -> Span? {
  require 1 <= index < marks.size
  proved require is_in_order(marks) and lane.are_open_wakings(marks, open) and are_waking(feeds)
  claim every minute: Int {
    (result is some(sleep) and sleep.has(minute))
      == feeding.sleeps_between(marks, feeds, marks[index - 1], marks[index], minute)
  }

  claim every minute: Int {
    (result is some(sleep) and sleep.to <= minute < marks[index].at)
      == feeding.is_up_between(marks, feeds, marks[index - 1], marks[index], minute)
  }

  (first, second) = (marks[index - 1], marks[index])
  if first.change != :fell_asleep or second.change != :fell_asleep { return none }
  if lane.are_twins(first, second) or lane.is_left_open(marks, open, second) { return none }
  notes_of_first = marks[lane.first_twin(marks, index - 1)..index]
  if notes_of_first.all(mark => mark.source == :open_range) { return none }
  Span { from: notes_of_first[0].at, to: try feed_between(feeds, first.at, second.at) }
}

// When the earliest feed starts that could be a waking between two fallings asleep.
fn feed_between(feeds: [Feed], first: Int, second: Int) -> Int? {
  proved require are_waking(feeds)
  claim if result is some(at) {
    any feed in feeds {
      feed.at == at and feeding.is_the_waking(feeds, feed, first, second)
    }
  } else {
    every feed in feeds { not feeding.could_be_waking(feed, first, second) }
  }

  night = clock.day_of(first)
  if first < night * day + earliest_bedtime { return none }
  from = max(first + leeway + 1, second - longest_settling)
  feed = try feeds.get(feeds.partition_point(feed => feed.at < from))
  if feed.at >= min(second, clock.start_of(night + 1)) { return none }
  prove feeding.is_in_night(first, feed.at, night)
  feed.at
}

// The minutes that a feed takes from the stretch that it starts in.
fn waking_in(asleep: Stretches, feed: Feed, usual: Length) -> Span? {
  claim every minute: Int {
    (result is some(span) and span.has(minute)) == feeding.takes(feed, usual, asleep, minute)
  }

  sleep = try asleep.around(feed.at)
  prove not feeding.holds(asleep, sleep.from - 1) and not feeding.holds(asleep, sleep.to)
  if feed.at - sleep.from <= leeway { return none }
  Span { from: feed.at, to: min(feed.at + (feed.minutes else usual), sleep.to) }
}
