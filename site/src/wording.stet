// How times, dates and lengths are shown.
import time
import ./clock { Days, hour }
import ./dates { date_of }
import ./facts { Event }
import ./feeds { Feed }
import ./nights { Night }
import ./stretches { Span }

// "19:05"
pub fn time_of_day(minute: Int) -> Text {
  since_midnight = minute.floor_mod(clock.day)
  "{(since_midnight / hour).zero_pad(2)}:{(since_midnight % hour).zero_pad(2)}"
}

// "19:05–02:10"
pub fn times(span: Span) -> Text { "{time_of_day(span.from)}–{time_of_day(span.to)}" }

// "2h 05m", or "45m"
pub fn length(minutes: Int) -> Text {
  if minutes < hour { "{minutes}m" } else { "{minutes / hour}h {(minutes % hour).zero_pad(2)}m" }
}

pub fn percent(share: Int?) -> Text {
  if share is some(number) { "{number}%" } else { "–" }
}

// "4 Jan"
pub fn date(day: Int) -> Text {
  "{date_of(day).day} {time.month_names[date_of(day).month - 1].first_bytes(3)}"
}

// "Mon 4 Jan"
pub fn full_date(day: Int) -> Text {
  "{dates.weekday_names[date_of(day).weekday() - 1].first_bytes(3)} {date(day)}"
}

// "Tue 5 Jan 02:10", by the calendar and not by the chart's days.
pub fn moment(minute: Int) -> Text {
  "{full_date(minute.floor_div(clock.day))} {time_of_day(minute)}"
}

// "Mon 4 Jan 19:05 to 02:10", which names the second date too if it's a day or more later.
pub fn from_to(span: Span) -> Text {
  end = if span.length() < clock.day { time_of_day(span.to) } else { moment(span.to) }
  "{moment(span.from)} to {end}"
}

pub const doubt = "a waking wasn't read"

// A night's longest shared sleep, as in "at least 2h 05m" or "11h 00m (a waking wasn't read)".
pub fn night(one: Night) -> Text {
  if one.is_in_doubt { "{figure(one)} ({doubt})" } else { figure(one) }
}

// A night in doubt may have been shorter, so it's never "at least".
pub fn figure(one: Night) -> Text {
  if one.longest is none {
    return if one.is_sure { "none" } else { "unknown" }
  }

  if one.is_sure or one.is_in_doubt {
    length(one.minutes())
  } else {
    "at least {length(one.minutes())}"
  }
}

// "3 feeds in 2 rounds"
pub fn feeds_of(one: Night) -> Text {
  if one.fed.feeds == 0 { return "none" }
  "{one.fed.feeds.with_noun("feed", "feeds")} in {one.fed.rounds.with_noun("round", "rounds")}"
}

// "1.5"
pub fn tenths(count: Int) -> Text { "{count / 10}.{count % 10}" }

// "woke Tue 5 Jan 02:10"
pub fn event(one: Event) -> Text {
  match one {
    :slept(span) => "slept {from_to(span)}"
    :was_awake(span, :still_awake) => "was still awake {from_to(span)}"
    :was_awake(span, _) => "was awake {from_to(span)}"
    :changed(:woke, at, _) => "woke {moment(at)}"
    :changed(:fell_asleep, at, _) => "fell asleep {moment(at)}"
    :changed(:still_awake, at, _) => "was still awake {moment(at)}"
    :still_asleep(at) => "was still asleep {moment(at)}"
    :fed(feed) if feed.is_dream => "had a dream feed {feed_times(feed)}"
    :fed(feed) => "fed {feed_times(feed)}"
  }
}

fn feed_times(feed: Feed) -> Text {
  minutes = feed.minutes else return moment(feed.at)
  from_to(Span { from: feed.at, to: feed.at + minutes })
}

// "4 Jan – 10 Jan"
pub fn dates_of(days: Days) -> Text {
  if days.count() == 1 { full_date(days.first) } else { "{date(days.first)} – {date(days.last)}" }
}

expect length(45) == "45m" and length(125) == "2h 05m"
expect moment(20_823 * 1440 + 130) == "Tue 5 Jan 02:10"
expect dates_of(Days.between(20_822, 20_828)) == "4 Jan – 10 Jan"

expect from_to(Span { from: 20_823 * 1440, to: 20_824 * 1440 })
  == "Tue 5 Jan 00:00 to Wed 6 Jan 00:00"
