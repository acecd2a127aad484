// What parents rely on, proved of any lane that follows its entries, as each of a chart's does.
//
// pairing.stet and joining.stet restate the rules. These say what the rules must never get wrong,
// and speak of the entries as they were noted, before any is dropped.
import ./accounts { WholeWaking }
import ./joining { all_marks, is_seam, is_written, kept_marks }
import ./lane { Lane, Mark, is_listed }
import ./pairing { are_neighbors, rank }
import ./stretches { Span }

part proofs/promises

// Every minute of sleep has a falling asleep at or before it, and a waking after it.
pub proof fn no_sleep_is_made_up(
  lane: Lane,
  marks: [Mark],
  wakings: [WholeWaking],
  whole: Span,
  minute: Int,
) {
  spec all = all_marks(marks, wakings)

  require lane.follows(marks, wakings, whole) and lane.asleep.has(minute)

  claim any mark in all { mark.change == :fell_asleep and mark.at <= minute }
  claim any mark in all { mark.change == :woke and minute < mark.at }
}

// From a waking to the next falling asleep, a minute is only sleep if the very next note is of the
// same waking. That note comes within 20 minutes, or is the end of a range.
pub proof fn sleep_ends_at_the_last_note_of_a_waking(
  lane: Lane,
  marks: [Mark],
  wakings: [WholeWaking],
  whole: Span,
  woke: Mark,
  minute: Int,
) {
  spec all = all_marks(marks, wakings)

  require lane.follows(marks, wakings, whole)
    and all.has(woke)
    and woke.change == :woke
    and woke.at <= minute
  require every mark in all {
    if woke.at <= mark.at <= minute { mark.change != :fell_asleep }
  }

  claim if lane.asleep.has(minute) {
    any next in all {
      next.change == :woke
        and minute < next.at
        and (next.at - minute <= 20 or next.source == :range)
        and every mark in all { not (minute < mark.at < next.at) }
    }
  }

  if lane.asleep.has(minute) { sleep_is_noted(marks, wakings, minute) }
}

// Two fallings asleep or two wakings that aren't one moment, a sleep of over 14 hours, or over 6
// hours with no sleep.
spec fn shows_forgetting(a: Mark, b: Mark) -> Bool {
  minutes = b.at - a.at
  match (a.change, b.change) {
    (:fell_asleep, :fell_asleep) | (:woke, :woke) =>
      minutes > 20 and (a.source != :range or b.source != :range)
    (:fell_asleep, :woke) => minutes > 14 * 60
    (:fell_asleep, :still_awake) | (:still_awake, :woke) => true
    else => minutes > 6 * 60
  }
}

// The time between two such neighbors is never sleep. It's unknown, and listed, unless a waking was
// written over it, or either neighbor is in a minute with both a waking and a falling asleep.
pub proof fn a_forgotten_entry_makes_time_unknown(
  lane: Lane,
  marks: [Mark],
  wakings: [WholeWaking],
  whole: Span,
  a: Mark,
  b: Mark,
  minute: Int,
) {
  spec all = all_marks(marks, wakings)

  require lane.follows(marks, wakings, whole)
    and all.has(a)
    and all.has(b)
    and are_neighbors(all, a, b)
  require shows_forgetting(a, b) and a.at <= minute < b.at

  claim not lane.asleep.has(minute)
  claim if not (is_written(wakings, minute) or is_seam(all, a.at) or is_seam(all, b.at)) {
    is_listed(lane.gaps, minute) and lane.state(minute) == :unknown
  }

  if lane.asleep.has(minute) { sleep_is_noted(marks, wakings, minute) }
  if not (is_written(wakings, minute) or is_seam(all, a.at) or is_seam(all, b.at)) {
    if pairing.is_asleep(all, minute) { pairing.sleep_between(all, a, b, minute) }
    prove not joining.is_in_hidden(all, minute)
    neighbors_are_kept(marks, wakings, a, b, minute)
  }
}
