// The longest shared sleep of each night, and its feeds.
import ./chart { Chart }
import ./clock
import ./rounds
import ./stretches { Span, Stretches }

part proofs/nights

pub data Night {
  key day: Int,
  longest: Span?,
  // This is false if a longer sleep could be hiding in time that's unknown.
  is_sure: Bool,
  // A waking that wasn't read may have cut its sleep shorter.
  is_in_doubt: Bool,
  shared_minutes: Int,
  unknown_minutes: Int,
  fed: rounds.Count = rounds.Count {},
}

pub fn Night.minutes(self) -> Int {
  claim result == length_of(@longest)

  @longest?.length() else 0
}

// Whether it counts toward the typical night and the trend.
pub fn Night.counts(self) -> Bool { @is_sure and not @is_in_doubt }

pub fn nights_of(chart: Chart) -> List<Night> {
  claim are_nights_of(chart, result)

  (unsure_time, feeds) = (chart.unsure_time(), rounds.starts_of(chart))
  List.filled_by(chart.days.count(), i => night_on(chart, chart.days.first + i, unsure_time, feeds))
}

fn night_on(chart: Chart, day: Int, unsure_time: Stretches, feeds: [Int]) -> Night {
  proved require chart.days.first <= day <= chart.days.last and chart.is_unsure_time(unsure_time)
  proved require rounds.are_starts_of(chart, feeds)
  claim result.day == day and has_longest(chart.shared.spans, day, result.longest)
  claim is_judged_rightly(chart, result) and has_totals(chart, result)
  claim result.is_in_doubt == chart.nights_in_doubt.has(day)
  claim rounds.is_count_of(result.fed, chart, day)

  hours = clock.night_of(day)
  longest = longest_of(chart.shared.spans, day)
  minutes = longest?.length() else 0
  proof room_decides(chart, unsure_time, day, minutes)
  Night {
    day,
    longest,
    is_sure: unsure_time.spans.all(span => room_in(span, hours) <= minutes),
    is_in_doubt: chart.nights_in_doubt.has(day),
    shared_minutes: chart.shared.minutes_in(hours),
    unknown_minutes: hours.length() - chart.known.minutes_in(hours),
    fed: rounds.count_on(day, feeds),
  }
}

// A stretch belongs to the night that its middle is in, and counts in full.
fn is_of_night(span: Span, day: Int) -> Bool {
  hours = clock.night_of(day)
  2 * hours.from <= span.from + span.to < 2 * hours.to
}

pub proof fn no_stretch_is_of_two_nights(span: Span, day: Int, other_day: Int) {
  claim if belongs_to(span, day) and belongs_to(span, other_day) { day == other_day }
}

fn longest_of(shared: [Span], day: Int) -> Span? {
  claim (result is none) == not shared.any(span => is_of_night(span, day))
  claim if result is some(longest) {
    shared.has(longest)
      and is_of_night(longest, day)
      and shared.all(span => not is_of_night(span, day) or span.length() <= longest.length())
  }

  shared.filter(span => is_of_night(span, day)).max_by(span => span.length())
}

// The longest sleep of a night that could lie within `gap`, given that half of it is in the night.
fn room_in(gap: Span, hours: Span) -> Int { min(gap.length(), 2 * gap.overlap(hours)) }

// The median of the nights' longest sleeps. Unsure nights are left out, since they would drag
// it down, and so are nights in doubt, which would push it up.
pub fn typical_minutes(nights: [Night]) -> Int? {
  claim is_typical(nights, result)

  lengths = nights.filter(night => night.counts()).map(night => night.minutes()).sorted()
  if lengths.is_empty() { return none }
  proof middle_is_median(counted_lengths(nights), lengths)
  (lengths[(lengths.size - 1) / 2] + lengths[lengths.size / 2]) / 2
}

// The average rounds a night in tenths, over the nights that count toward the typical night.
pub fn average_rounds(nights: [Night]) -> Int? {
  spec counted = nights.filter(counts)
  claim (result is none) == counted.is_empty()
  claim if result is some(tenths) {
    (2 * tenths - 1) * counted.size
      <= 20 * counted.sum(night => night.fed.rounds)
      < (2 * tenths + 1) * counted.size
  }

  kept = nights.filter(night => night.counts())
  if kept.is_empty() { return none }
  (20 * kept.sum(night => night.fed.rounds) + kept.size).floor_div(2 * kept.size)
}

// An unsure night may be the best, since it was at least that good. A night in doubt never is.
pub fn best(nights: [Night]) -> Night? {
  claim (result is none) == nights.all(night => night.longest is none or night.is_in_doubt)
  claim if result is some(found) {
    nights.has(found) and not found.is_in_doubt and every night in nights {
      night.is_in_doubt or length_of(night.longest) <= length_of(found.longest)
    }
  }

  nights
    .filter(night => night.longest is not none and not night.is_in_doubt)
    .max_by(night => night.minutes())
}

// The rest says what the claims mean. It writes its numbers out, so that it shares no slip with the
// code above.

// Every day of the chart has its night, in order.
pub spec fn are_nights_of(chart: Chart, nights: [Night]) -> Bool {
  nights.size == chart.days.last - chart.days.first + 1 and every i, night in nights {
    night.day == chart.days.first + i
      and has_longest(chart.shared.spans, night.day, night.longest)
      and is_judged_rightly(chart, night)
      and has_totals(chart, night)
      and night.is_in_doubt == chart.nights_in_doubt.has(night.day)
      and rounds.is_count_of(night.fed, chart, night.day)
  }
}

// A stretch belongs to the night that its middle is in, from 7 pm to 7 am.
spec fn belongs_to(span: Span, day: Int) -> Bool {
  2 * 60 * (24 * day + 19) <= span.from + span.to < 2 * 60 * (24 * day + 31)
}

spec fn has_longest(shared: [Span], day: Int, longest: Span?) -> Bool {
  (if longest is some(span) { shared.has(span) and belongs_to(span, day) })
    and every span in shared {
      if belongs_to(span, day) { span.to - span.from <= length_of(longest) }
    }
}

spec fn length_of(longest: Span?) -> Int {
  if longest is some(span) { span.to - span.from } else { 0 }
}

spec fn has_totals(chart: Chart, night: Night) -> Bool {
  (from, to) = (60 * (24 * night.day + 19), 60 * (24 * night.day + 31))
  night.shared_minutes == chart.shared.count_in(from, to)
    and night.unknown_minutes == 12 * 60 - chart.known.count_in(from, to)
}

// A sure night can't be hiding a longer stretch, of up to a day. An unsure one has room for a
// longer stretch that's at least half within it.
spec fn is_judged_rightly(chart: Chart, night: Night) -> Bool {
  minutes = length_of(night.longest)
  if night.is_sure {
    hides_at_most(chart, night.day, minutes)
  } else {
    can_hide_over(chart, night.day, minutes)
  }
}

spec fn hides_at_most(chart: Chart, day: Int, minutes: Int) -> Bool {
  opaque
  every hidden: Span {
    if belongs_to(hidden, day)
        and hidden.to - hidden.from <= 24 * 60
        and could_hide(chart, hidden) {
      hidden.to - hidden.from <= minutes
    }
  }
}

spec fn can_hide_over(chart: Chart, day: Int, minutes: Int) -> Bool {
  opaque
  any hidden: Span {
    is_half_in(hidden, day) and could_hide(chart, hidden) and hidden.to - hidden.from > minutes
  }
}

spec fn could_hide(chart: Chart, hidden: Span) -> Bool {
  every minute in hidden.from..hidden.to { chart.may_be_shared(minute) }
}

spec fn is_half_in(span: Span, day: Int) -> Bool {
  2 * (min(span.to, 60 * (24 * day + 31)) - max(span.from, 60 * (24 * day + 19)))
    >= span.to - span.from
}

// The median of the nights that count: halfway between the two middle lengths, rounded down.
pub spec fn is_typical(nights: [Night], typical: Int?) -> Bool {
  if typical is some(minutes) {
    is_median(counted_lengths(nights), minutes)
  } else {
    not nights.any(counts)
  }
}

// Whether a night counts toward the typical night and the trend. One in doubt never does.
pub spec fn counts(night: Night) -> Bool { night.is_sure and not night.is_in_doubt }

spec fn counted_lengths(nights: [Night]) -> [Int] {
  nights.filter(counts).map(night => length_of(night.longest))
}

spec fn is_median(lengths: [Int], minutes: Int) -> Bool {
  any low in lengths {
    any high in lengths {
      is_ranked(lengths, low, (lengths.size - 1) / 2)
        and is_ranked(lengths, high, lengths.size / 2)
        and minutes == (low + high) / 2
    }
  }
}

// Whether a length can have just `rank` others before it, when they're put in order.
spec fn is_ranked(lengths: [Int], length: Int, rank: Int) -> Bool {
  lengths.count(other => other < length) <= rank < lengths.count(other => other <= length)
}
