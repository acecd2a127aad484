// The longest shared sleep of each night.
import ./chart { Chart }
import ./clock
import ./stretches { Span }

pub data Night {
  key day: Int,
  longest: Span?,
  // This is false if a longer sleep could be hiding in time that's unknown.
  is_certain: Bool,
  shared_minutes: Int,
  unknown_minutes: Int,
}

pub fn Night.minutes(self) -> Int { @longest?.length() else 0 }

pub fn nights_of(chart: Chart) -> List<Night> {
  claim result.size == chart.days.count()
  claim every i, night in result {
    night.day == chart.days.first + i and night.longest == longest_of(chart.shared.spans, night.day)
  }

  in_doubt = chart.in_doubt()
  var nights = List<Night>()
  for day in chart.days.first..=chart.days.last {
    hours = clock.night_of(day)
    longest = longest_of(chart.shared.spans, day)
    minutes = longest?.length() else 0
    nights.push(Night {
      day,
      longest,
      is_certain: in_doubt.spans.all(span => room_in(span, hours) <= minutes),
      shared_minutes: chart.shared.minutes_in(hours),
      unknown_minutes: hours.length() - chart.known.minutes_in(hours),
    })
  }

  nights
}

// A stretch belongs to the night that its middle is in, and counts in full.
fn is_of_night(span: Span, day: Int) -> Bool {
  hours = clock.night_of(day)
  2 * hours.from <= span.from + span.to < 2 * hours.to
}

pub proof fn no_stretch_is_of_two_nights(span: Span, day: Int, other_day: Int) {
  claim if is_of_night(span, day) and is_of_night(span, other_day) { day == other_day }
}

fn longest_of(shared: [Span], day: Int) -> Span? {
  claim (result is none) == not shared.any(span => is_of_night(span, day))
  claim if result is some(longest) {
    shared.has(longest)
      and is_of_night(longest, day)
      and shared.all(span => not is_of_night(span, day) or span.length() <= longest.length())
  }

  shared.filter(span => is_of_night(span, day)).max_by(span => span.length())
}

// The longest sleep of a night that could lie within `gap`, given that half of it is in the night.
fn room_in(gap: Span, hours: Span) -> Int { min(gap.length(), 2 * gap.overlap(hours)) }

// The median of the nights' longest sleeps. Uncertain nights are left out, since they would drag
// it down.
pub fn typical_minutes(nights: [Night]) -> Int? {
  claim (result is none) == not nights.any(night => night.is_certain)

  lengths = nights.filter(night => night.is_certain).map(night => night.minutes()).sorted()
  if lengths.is_empty() { return none }
  (lengths[(lengths.size - 1) / 2] + lengths[lengths.size / 2]) / 2
}

pub fn best(nights: [Night]) -> Night? {
  nights.filter(night => night.longest is not none).max_by(night => night.minutes())
}
