// What parents rely on, proved of any lane that follows its entries, as each of a chart's does
// before its feeds. The last few say what feeds may then change.
//
// pairing.stet and joining.stet restate the rules. These say what the rules must never get wrong,
// and speak of the entries as they were noted, before any is dropped.
import ./accounts { WholeWaking }
import ./feeding
import ./feeds { Feed }
import ./joining { all_marks, is_seam, is_written, kept_marks }
import ./lane { Change, Lane, Mark, is_listed }
import ./pairing { are_neighbors, rank }
import ./stretches { Span }

part proofs/promises

// Every minute of sleep has a falling asleep at or before it, and a waking after it.
pub proof fn no_sleep_is_made_up(
  lane: Lane,
  marks: [Mark],
  wakings: [WholeWaking],
  whole: Span,
  minute: Int,
) {
  spec all = all_marks(marks, wakings)

  require lane.follows(marks, wakings, whole) and lane.asleep.has(minute)

  claim any mark in all { mark.change == :fell_asleep and mark.at <= minute }
  claim any mark in all { mark.change == :woke and minute < mark.at }
}

// From a waking that's a time by itself to the next falling asleep, no minute is sleep. After any
// other waking, a minute is only sleep if the very next note is of the same waking. That note comes
// within 20 minutes, or is the end of a range.
pub proof fn a_waking_ends_the_sleep(
  lane: Lane,
  marks: [Mark],
  wakings: [WholeWaking],
  whole: Span,
  woke: Mark,
  minute: Int,
) {
  spec all = all_marks(marks, wakings)

  require lane.follows(marks, wakings, whole)
    and all.has(woke)
    and woke.change == :woke
    and woke.at <= minute
  require every mark in all {
    if woke.at <= mark.at <= minute { mark.change != :fell_asleep }
  }

  claim if woke.source == :single { not lane.asleep.has(minute) }
  claim if lane.asleep.has(minute) {
    any next in all {
      next.change == :woke
        and minute < next.at
        and (next.at - minute <= 20 or next.source == :range)
        and every mark in all { not (minute < mark.at < next.at) }
    }
  }

  if woke.source == :single { has_still_woken(marks, wakings, woke, minute) }
  if lane.asleep.has(minute) { sleep_is_noted(marks, wakings, minute) }
}

// No minute is sleep from a "still awake" to the note on either side of it.
pub proof fn no_sleep_is_beside_still_awake(
  lane: Lane,
  marks: [Mark],
  wakings: [WholeWaking],
  whole: Span,
  a: Mark,
  b: Mark,
  minute: Int,
) {
  spec all = all_marks(marks, wakings)

  require lane.follows(marks, wakings, whole) and all.has(a) and all.has(b)
  require are_around(all, a, b, minute) and (a.change == :still_awake or b.change == :still_awake)

  claim not lane.asleep.has(minute)

  if lane.asleep.has(minute) { sleep_is_noted(marks, wakings, minute) }
}

// Two fallings asleep or two wakings that aren't one moment, a sleep of over 14 hours, or no sleep
// for over 6 hours, or for over 3 at night. Or a "still awake" beside a sleep's end, unless it's
// among a waking's notes.
spec fn shows_forgetting(all: [Mark], a: Mark, b: Mark) -> Bool {
  minutes = b.at - a.at
  match (a.change, b.change) {
    (:fell_asleep, :fell_asleep) | (:woke, :woke) =>
      minutes > 20 and (a.source != :range or b.source != :range)
    (:fell_asleep, :woke) => minutes > 14 * 60
    (:fell_asleep, :still_awake) => true
    (:still_awake, :woke) => minutes > 20 or not pairing.is_still_up(all, a)
    else => minutes > 6 * 60 or joining.is_long_at_night(a.at, b.at)
  }
}

// The time between two such neighbors is never sleep. It's unknown, and listed, unless a waking was
// written over it, or either neighbor is in a minute with both a waking and a falling asleep.
pub proof fn a_forgotten_entry_makes_time_unknown(
  lane: Lane,
  marks: [Mark],
  wakings: [WholeWaking],
  whole: Span,
  a: Mark,
  b: Mark,
  minute: Int,
) {
  spec all = all_marks(marks, wakings)

  require lane.follows(marks, wakings, whole)
    and all.has(a)
    and all.has(b)
    and are_neighbors(all, a, b)
  require shows_forgetting(all, a, b) and a.at <= minute < b.at

  claim not lane.asleep.has(minute)
  claim if not (is_written(wakings, minute) or is_seam(all, a.at) or is_seam(all, b.at)) {
    is_listed(lane.gaps, minute) and lane.state(minute) == :unknown
  }

  if lane.asleep.has(minute) { sleep_is_noted(marks, wakings, minute) }
  if not (is_written(wakings, minute) or is_seam(all, a.at) or is_seam(all, b.at)) {
    if pairing.may_be_asleep(all, minute) { pairing.sleep_between(all, a, b, minute) }
    prove not joining.is_in_hidden(all, minute)
    neighbors_are_kept(marks, wakings, a, b, minute)
    was_still_up(marks, wakings, a, b, minute)
    prove if joining.is_long_at_night(a.at, b.at) { joining.is_in_long_gap(all, minute) }
  }
}

// Over 3 hours between 10 pm and 6 am with nothing noted are never shown as awake, unless a waking
// was written over them. Nor is the rest of that gap.
pub proof fn a_long_gap_at_night_is_not_shown_awake(
  lane: Lane,
  marks: [Mark],
  wakings: [WholeWaking],
  whole: Span,
  a: Mark,
  b: Mark,
  day: Int,
  minute: Int,
) {
  spec all = all_marks(marks, wakings)

  require lane.follows(marks, wakings, whole) and all.has(a) and all.has(b)
  require are_around(all, a, b, minute) and not is_written(wakings, minute)
  require min(b.at, 60 * (24 * day + 30)) - max(a.at, 60 * (24 * day + 22)) > 3 * 60

  claim not lane.awake.has(minute)

  prove joining.minutes_at_night(a.at, b.at, day) > 3 * 60
  prove joining.is_in_long_gap(all, minute)
}

// After "up 1am-?" a baby is never shown as awake, unless somebody noted the waking plainly too.
// The same goes for the time before "up ?-1am".
pub proof fn a_waking_with_an_unknown_end_is_not_shown_awake(
  lane: Lane,
  marks: [Mark],
  wakings: [WholeWaking],
  whole: Span,
  a: Mark,
  b: Mark,
  minute: Int,
) {
  spec all = all_marks(marks, wakings)

  require lane.follows(marks, wakings, whole) and all.has(a) and all.has(b)
  require are_around(all, a, b, minute) and not is_written(wakings, minute)
  require not (is_seam(all, a.at) or is_seam(all, b.at))
  require any end in [a, b] {
    end.source == :open_waking and not pairing.is_noted_as(all, end, :single)
  }

  require a.change == :woke and b.change == :fell_asleep
  require every mark in all { mark.at != b.at or mark.change != :still_awake }

  claim is_listed(lane.gaps, minute) and lane.state(minute) == :unknown

  if pairing.may_be_asleep(all, minute) { pairing.sleep_between(all, a, b, minute) }
  prove not joining.is_in_hidden(all, minute)
  neighbors_are_kept(marks, wakings, a, b, minute)
  kept = kept_marks(marks, wakings)
  next = pairing.like(b, kept)
  prove kept.has(next) and are_around(kept, a, next, minute)
  prove pairing.is_left_open(kept, a) or pairing.is_left_open(kept, next)
  prove pairing.lacks_entry(kept, a, next)
}

// Whether a sleep's four marks are all that's noted in it, no waking is written over it, and the
// notes on either side aren't more notes of its ends.
spec fn stands_alone(marks: [Mark], wakings: [WholeWaking], four: [Mark; 4]) -> Bool {
  all = all_marks(marks, wakings)
  (start, end) = (four[0], four[3])
  all.has(four[0])
    and all.has(four[1])
    and all.has(four[2])
    and all.has(four[3])
    and (every mark in all {
      if start.at <= mark.at <= end.at {
        any own in four { rank(own) == rank(mark) }
      }
    })
    and is_set_apart(marks, wakings, start, end)
}

spec fn is_set_apart(marks: [Mark], wakings: [WholeWaking], start: Mark, end: Mark) -> Bool {
  all = all_marks(marks, wakings)
  (every waking in wakings { waking.end.at <= start.at or end.at <= waking.start.at })
    and (every mark in all {
      if are_neighbors(all, mark, start) { not pairing.are_twins(mark, start) }
    })
    and every mark in all {
      if are_neighbors(all, end, mark) { not pairing.are_twins(end, mark) }
    }
}

// Two notes of one end of a nap: both from ranges, or within 20 minutes and not both with a "?".
spec fn agree(a: Mark, b: Mark, change: Change) -> Bool {
  a.change == change
    and b.change == change
    and rank(a) <= rank(b)
    and ((a.source == :range and b.source == :range)
      or (b.at - a.at <= 20 and (a.source != :open_range or b.source != :open_range)))
}

// The same nap from both parents is one stretch, from the earlier start. It runs to the later end,
// unless the earlier is a time by itself. Where each end's two marks are the same, this says that
// one account of a nap is counted in full.
pub proof fn two_accounts_of_a_nap_are_one_stretch(
  lane: Lane,
  marks: [Mark],
  wakings: [WholeWaking],
  whole: Span,
  start: Mark,
  later_start: Mark,
  earlier_end: Mark,
  end: Mark,
) {
  require lane.follows(marks, wakings, whole)
  require agree(start, later_start, :fell_asleep) and agree(earlier_end, end, :woke)
  require 0 < earlier_end.at - later_start.at <= 14 * 60
  require stands_alone(marks, wakings, [start, later_start, earlier_end, end])

  spec to = if earlier_end.source == :single { earlier_end.at } else { end.at }
  claim lane.asleep.spans.has(Span { from: start.at, to })

  kept = kept_marks(marks, wakings)
  is_undisturbed(marks, wakings, start, end)
  prove kept.has(start) and kept.has(later_start) and kept.has(earlier_end) and kept.has(end)
  prove pairing.is_one_moment(kept, start, later_start)
    and pairing.is_one_moment(kept, later_start, later_start)
  prove pairing.is_one_moment(kept, earlier_end, end)
    and pairing.is_one_moment(kept, earlier_end, earlier_end)
  prove pairing.are_paired(kept, later_start, earlier_end)
  prove every minute in start.at..end.at {
    pairing.is_in_sleep(kept, later_start, earlier_end, minute)
  }

  prove every minute in start.at..to { not pairing.has_woken(kept, minute) }
  prove to == end.at or pairing.has_woken(kept, to)
  is_a_stretch(lane, marks, wakings, whole, start, end, to)
}

// A sleep that's written as two ranges that meet, at midnight or at any other time, is one stretch.
pub proof fn two_halves_are_one_stretch(
  lane: Lane,
  marks: [Mark],
  wakings: [WholeWaking],
  whole: Span,
  start: Mark,
  pause: Mark,
  resumption: Mark,
  end: Mark,
) {
  require lane.follows(marks, wakings, whole)
  require is_range(start, pause) and pause.at == resumption.at and is_range(resumption, end)
  require stands_alone(marks, wakings, [start, pause, resumption, end])
  claim lane.asleep.spans.has(Span { from: start.at, to: end.at })

  kept = kept_marks(marks, wakings)
  is_undisturbed(marks, wakings, start, end)
  prove kept.has(start) and kept.has(pause) and kept.has(resumption) and kept.has(end)
  prove pairing.is_one_moment(kept, start, start) and pairing.is_one_moment(kept, pause, pause)
  prove pairing.is_one_moment(kept, resumption, resumption)
    and pairing.is_one_moment(kept, end, end)
  prove pairing.are_paired(kept, start, pause)
  prove pairing.are_paired(kept, resumption, end)
  prove every minute in start.at..pause.at { pairing.is_in_sleep(kept, start, pause, minute) }
  prove every minute in pause.at..end.at { pairing.is_in_sleep(kept, resumption, end, minute) }
  prove every minute in start.at..end.at { not pairing.has_woken(kept, minute) }
  is_a_stretch(lane, marks, wakings, whole, start, end, end.at)
}

spec fn is_range(start: Mark, end: Mark) -> Bool {
  start.change == :fell_asleep
    and end.change == :woke
    and start.source == :range
    and end.source == :range
    and 0 < end.at - start.at <= 14 * 60
}

// Pasting a line again, or pasting lines in another order, changes no minute of a lane.
pub proof fn repeating_or_reordering_lines_changes_nothing(
  lane: Lane,
  marks: [Mark],
  wakings: [WholeWaking],
  other_lane: Lane,
  other_marks: [Mark],
  other_wakings: [WholeWaking],
  whole: Span,
) {
  spec all = all_marks(marks, wakings)
  spec others = all_marks(other_marks, other_wakings)

  require lane.follows(marks, wakings, whole)
    and other_lane.follows(other_marks, other_wakings, whole)
  require are_lines_among(all, others) and are_lines_among(others, all)
  require are_wakings_among(wakings, other_wakings) and are_wakings_among(other_wakings, wakings)

  claim look_the_same(lane, other_lane)
  claim pairing.are_alike(kept_marks(marks, wakings), kept_marks(other_marks, other_wakings))

  same_lines_say_no_more(all, others)
  same_lines_say_no_more(others, all)  // And the other way round.
  same_entries_look_the_same(lane, marks, wakings, other_lane, other_marks, other_wakings, whole)
}

// Nor does taking one sleep, or one end of a sleep, and writing it again on a line of its own.
pub proof fn repeating_an_entry_changes_nothing(
  lane: Lane,
  marks: [Mark],
  wakings: [WholeWaking],
  other_lane: Lane,
  again: [Mark],
  line: Int,
  whole: Span,
) {
  spec all = all_marks(marks, wakings)

  require lane.follows(marks, wakings, whole) and other_lane.follows(marks + again, wakings, whole)
  require again.size == 1 or (again.size == 2 and is_range(again[0], again[1]))
  require pairing.are_among(again, all)
  require again.all(mark => mark.line == line) and all.all(mark => mark.line != line)

  claim look_the_same(lane, other_lane)
  claim pairing.are_alike(kept_marks(marks, wakings), kept_marks(marks + again, wakings))

  others = all_marks(marks + again, wakings)
  prove every mark: Mark { others.has(mark) == (all.has(mark) or again.has(mark)) }
  prove every a in again {
    every b in again { not joining.could_be_waking(a, b) }
  }

  prove joining.say_no_more(all, others)
  prove joining.say_no_more(others, all)
  same_entries_look_the_same(lane, marks, wakings, other_lane, marks + again, wakings, whole)
}

spec fn look_the_same(lane: Lane, other: Lane) -> Bool {
  every minute: Int {
    lane.asleep.has(minute) == other.asleep.has(minute)
      and lane.awake.has(minute) == other.awake.has(minute)
      and is_listed(lane.gaps, minute) == is_listed(other.gaps, minute)
  }
}

// Whether each line of the first marks is also one of the second, under whatever number.
spec fn are_lines_among(marks: [Mark], others: [Mark]) -> Bool {
  every mark in marks {
    any other in others {
      pairing.are_alike(on_line(marks, mark.line), on_line(others, other.line))
    }
  }
}

spec fn on_line(marks: [Mark], line: Int) -> [Mark] { marks.filter(mark => mark.line == line) }

spec fn are_wakings_among(wakings: [WholeWaking], others: [WholeWaking]) -> Bool {
  every waking in wakings {
    any other in others {
      other.start.at == waking.start.at and other.end.at == waking.end.at
    }
  }
}

// While feeds wake them, no feed starts over 20 minutes into a stretch that's shown as her sleep,
// unless it's a dream feed.
pub proof fn no_feed_is_slept_through(
  lane: Lane,
  noted: Lane,
  kept: [Mark],
  feeds: [Feed],
  usual: Int,
  feed: Feed,
) {
  require feeding.is_fed(lane, noted, kept, feeds, usual) and usual > 0
  require feeds.has(feed) and not feed.is_dream

  claim every sleep in lane.asleep.spans { not (sleep.from + 20 < feed.at < sleep.to) }

  prove every before: Lane {
    if feeding.is_woken(lane, before, feeds, usual) {
      not every minute in feed.at - 21..feed.at + 1 { feeding.holds(lane.asleep, minute) }
    }
  } by {
    if every minute in feed.at - 21..feed.at + 1 { feeding.holds(before.asleep, minute) } {
      prove feeding.takes(feed, usual, before.asleep, feed.at)
    }
  }
}

// Feeds add no sleep, and make no time known or unlisted, but for unknown time that lies between
// two fallings asleep as they were noted, with a feed shortly before the next. They make no time
// unknown.
pub proof fn feeds_only_fill_in_a_lost_waking(
  lane: Lane,
  noted: Lane,
  marks: [Mark],
  wakings: [WholeWaking],
  whole: Span,
  feeds: [Feed],
  minutes: Int?,
  minute: Int,
) {
  spec all = all_marks(marks, wakings)
  spec kept = kept_marks(marks, wakings)
  spec is_changed = (lane.asleep.has(minute) and not noted.asleep.has(minute))
    or (lane.state(minute) == :unknown) != (noted.state(minute) == :unknown)
    or is_listed(lane.gaps, minute) != is_listed(noted.gaps, minute)

  require noted.follows(marks, wakings, whole) and feeding.is_fed(lane, noted, kept, feeds, minutes)

  claim if is_changed {
    noted.state(minute) == :unknown and not is_written(wakings, minute)
  }

  claim if is_changed { is_between_fallings_asleep(all, minute) }
  claim if is_changed { is_before_a_fed_sleep(all, feeds, minute) }

  if not is_changed { return }
  change_is_filled_in(lane, noted, kept, feeds, minutes, minute)
  feeding.only_fills_unknown(kept, feeds, minute)
  filled_time_has_a_feed(kept, feeds, minute)
  filled_time_is_noted(marks, wakings, feeds, minute)
}

spec fn is_before_a_fed_sleep(marks: [Mark], feeds: [Feed], minute: Int) -> Bool {
  any feed in feeds {
    any next in marks {
      not feed.is_dream
        and next.change == :fell_asleep
        and minute < next.at
        and 1 <= next.at - feed.at <= 90
    }
  }
}

// So feeds add no sleep in a waking that was written whole, or from any waking or "still awake" to
// the next falling asleep.
pub proof fn no_feed_turns_a_waking_into_sleep(
  lane: Lane,
  noted: Lane,
  marks: [Mark],
  wakings: [WholeWaking],
  whole: Span,
  feeds: [Feed],
  minutes: Int?,
  minute: Int,
) {
  spec all = all_marks(marks, wakings)
  spec is_noted_awake = is_written(wakings, minute) or any woke in all {
    woke.change != :fell_asleep and woke.at <= minute and every mark in all {
      if rank(woke) < rank(mark) and mark.at <= minute { mark.change != :fell_asleep }
    }
  }

  require noted.follows(marks, wakings, whole)
  require feeding.is_fed(lane, noted, kept_marks(marks, wakings), feeds, minutes)

  claim if is_noted_awake and lane.asleep.has(minute) { noted.asleep.has(minute) }

  feeds_only_fill_in_a_lost_waking(lane, noted, marks, wakings, whole, feeds, minutes, minute)
}

// No feed changes a lane while feeds don't wake them, and dream feeds never do.
pub proof fn feeds_that_wake_nobody_change_nothing(
  lane: Lane,
  noted: Lane,
  kept: [Mark],
  feeds: [Feed],
  minutes: Int?,
) {
  require feeding.is_fed(lane, noted, kept, feeds, minutes)
  require minutes is none or feeds.all(feed => feed.is_dream)

  claim look_the_same(lane, noted)
}

// Nor do dream feeds change what other feeds do. And entries that were repeated or reordered still
// look the same after their feeds.
pub proof fn the_same_waking_feeds_do_the_same(
  lane: Lane,
  noted: Lane,
  kept: [Mark],
  feeds: [Feed],
  other_lane: Lane,
  other_noted: Lane,
  other_kept: [Mark],
  other_feeds: [Feed],
  minutes: Int?,
) {
  require feeding.is_fed(lane, noted, kept, feeds, minutes)
    and feeding.is_fed(other_lane, other_noted, other_kept, other_feeds, minutes)
  require look_the_same(noted, other_noted) and pairing.are_alike(kept, other_kept)
  require feeding.wake_alike(feeds, other_feeds)

  claim look_the_same(lane, other_lane)

  usual = minutes else return
  feeding.alike_agree(kept, other_kept, feeds)
  feeding.dreams_fill_nothing(other_kept, feeds, other_feeds)
  prove every mended: Lane {
    every other: Lane {
      if feeding.is_mended(mended, noted, kept, feeds)
          and feeding.is_woken(lane, mended, feeds, usual)
          and feeding.is_mended(other, other_noted, other_kept, other_feeds)
          and feeding.is_woken(other_lane, other, other_feeds, usual) {
        look_the_same(lane, other_lane)
      }
    }
  } by {
    wake_the_same(lane, mended, feeds, other_lane, other, other_feeds, usual)
  }
}
