// The answer to "is it getting any better?", in words.
import ./study { Study, Trend }
import ./wording

pub data Verdict { headline: Text, nights: Text, rhythms: Text }

pub fn verdict_on(study: Study) -> Verdict {
  (sleep, step) = (study.sleep_trend(study.chart.days), study.step_trend(study.chart.days))
  Verdict { headline: headline(sleep), nights: about_nights(sleep), rhythms: about_rhythms(step) }
}

fn headline(sleep: Trend?) -> Text {
  match sleep?.direction {
    some(:up) => "Yes, it's getting better."
    some(:level) => "It's holding steady."
    some(:down) => "It's harder than it was."
    none => "It's too early to tell."
  }
}

fn about_nights(sleep: Trend?) -> Text {
  trend = sleep else return "A trend needs four nights that are noted well enough to be sure of."
  (before, after) = (wording.length(trend.before), wording.length(trend.after))
  change = match trend.direction {
    :up => "up from {before}"
    :level => "much like the {before}"
    :down => "down from {before}"
  }

  "In the latest nights ({wording.dates_of(trend.late)}), the longest that all three sleep at once "
    + "is typically {after}, {change} in the first ({wording.dates_of(trend.early)})."
}

fn about_rhythms(step: Trend?) -> Text {
  match step?.direction {
    some(:up) => "Their rhythms are converging."
    some(:level) => "Their rhythms are about as close as they were."
    some(:down) => "Their rhythms are drifting apart."
    none => ""
  }
}
