// Wakes a baby for her feeds, once her other entries have made her lane.
import ./accounts
import ./clock { day, hour }
import ./feeding
import ./feeds { Feed, Length, are_apart }
import ./joining
import ./lane { Lane, Mark, is_in_order, leeway }
import ./log { Entries }
import ./pairing
import ./stretches { Span, Stretches, covers }

// A feed can only be the waking that wasn't written if it's this soon before she fell asleep again,
// and her sleep began this late in the day.
const longest_settling = 90
const earliest_bedtime = 18 * hour

// `minutes` is how long a feed with no written end wakes her, and is none if feeds don't.
pub fn lane_of(entries: Entries, feeds: [Feed], minutes: Length?, whole: Span) -> Lane {
  proved require are_apart(feeds)
  claim feeding.follows(result, entries, feeds, minutes, whole)

  noted = Lane.of(entries.marks, whole, wakings: entries.wakings)
  usual = minutes else return noted
  waking = feeds.filter(feed => not feed.is_dream)
  (asleep, awake) = unwritten_wakings(accounts.join(entries.marks, entries.wakings), waking)
  mended = noted.filled_in(asleep, awake)
  mended.awake_for(Stretches.of(waking.filter_map(feed => waking_in(mended.asleep, feed, usual))))
}

// The sleep before each feed that stands for a waking, and the time awake from that feed.
fn unwritten_wakings(marks: [Mark], feeds: [Feed]) -> (Stretches, Stretches) {
  proved require is_in_order(marks) and are_apart(feeds)

  open = lane.open_wakings(marks)
  var asleep = List<Span>(), awake = List<Span>()
  for i in 1..marks.size {
    (first, second) = (marks[i - 1], marks[i])
    if first.change != :fell_asleep or second.change != :fell_asleep { continue }
    if lane.are_twins(first, second) or lane.is_left_open(marks, open, second) { continue }
    at = feed_between(feeds, first.at, second.at) else continue
    notes_of_first = marks[lane.first_twin(marks, i - 1)..i]
    if notes_of_first.all(mark => mark.source == :open_range) { continue }
    asleep.push(Span { from: notes_of_first[0].at, to: at })
    awake.push(Span { from: at, to: second.at })
  }

  (Stretches.of(asleep), Stretches.of(awake))
}

// When the earliest feed starts that could be a waking between two fallings asleep.
fn feed_between(feeds: [Feed], first: Int, second: Int) -> Int? {
  proved require are_apart(feeds)

  night = clock.day_of(first)
  if first < night * day + earliest_bedtime { return none }
  from = max(first + leeway + 1, second - longest_settling)
  feed = try feeds.get(feeds.partition_point(feed => feed.at < from))
  if feed.at < min(second, clock.start_of(night + 1)) { feed.at } else { none }
}

// The minutes that a feed takes from the stretch that it starts in.
fn waking_in(asleep: Stretches, feed: Feed, usual: Length) -> Span? {
  claim every minute: Int {
    (result is some(span) and span.has(minute)) == feeding.takes(feed, usual, asleep, minute)
  }

  sleep = try asleep.around(feed.at)
  if feed.at - sleep.from <= leeway { return none }
  Span { from: feed.at, to: min(feed.at + (feed.minutes else usual), sleep.to) }
}
