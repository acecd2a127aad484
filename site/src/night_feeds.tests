import ./chart { Chart }
import ./feeds { FeedWaking }
import ./lane { Change, Source, State }
import ./log { Log }
import ./nights
import ./note_helpers { chart_of, on_monday }
import ./note_parts { three_feeds }
import ./wakings
import ./wording

fn times(stretches: Stretches) -> List<Text> { stretches.spans.map(wording.times) }

fn awake(chart: Chart) -> List<List<Text>> { chart.babies.map(baby => times(baby.lane.awake)) }

// The first night's longest shared sleep, and how much there was in all.
fn night(chart: Chart) -> (Text, Text) {
  first = nights.nights_of(chart)[0]
  (wording.night(first), wording.length(first.shared_minutes))
}

test "a feed in a sleep is a waking, for its own length or else for the one that's chosen" {
  (choice, ada, in_all): (FeedWaking, Str, Str) = each(
    (:quarter_hour, "23:00–23:15", "9h 50m"),
    (:half_hour, "23:00–23:30", "9h 50m"),
    (:three_quarters, "23:00–23:45", "9h 50m"),
    (:whole_hour, "23:00–00:00", "9h 40m"),
  )

  chart = chart_of(on_monday(three_feeds), choice: choice)
  expect awake(chart) == [[ada], ["23:10–23:50"], ["03:00–03:20"]]
  expect night(chart) == ("4h 00m", in_all)
  expect wakings.tally_pair(wakings.wakings_of(chart), 0, 1, 15)
    == wakings.Tally { followed: 1, chances: 1 }
}

expect night(chart_of(on_monday(three_feeds), choice: :not_at_all)) == ("11h 00m", "11h 00m")

test "a dream feed wakes nobody, even if the other parent didn't call it one" {
  second = each("all dream feed 10:30pm", "all fed 10:30pm (dream feed)")
  expect night(chart_of(on_monday(["all 7pm-6am", second, "Dad: Ada fed 10:40pm", "Ben DF 2am"]))).0
    == "11h 00m"
  chart = chart_of(on_monday(["all 7pm-6am", "all dream feed 10:30pm, Ada fed 2am"]))
  expect awake(chart) == [["02:00–02:30"], [], []] and night(chart).0 == "7h 00m"
}

test "a feed at a bedtime or in a waking takes nothing, and one near the morning ends the night" {
  chart = chart_of(on_monday([
    "all fed and down 7pm",
    "Ada woke 1am, fed 1:05am, asleep 1:15am",
    "Ben fed 5:50am",
    "all up 6am",
    "Tue 5 Jan",
    "all nap 8-9am",
  ]))

  expect chart.babies.map(baby => times(baby.lane.asleep)) == [
    ["19:00–01:00", "01:15–06:00", "08:00–09:00"],
    ["19:00–05:50", "08:00–09:00"],
    ["19:00–06:00", "08:00–09:00"],
  ]

  expect awake(chart)[1] == ["05:50–08:00"]
}

test "a feed takes its minutes from just the stretch that it starts over 20 minutes into" {
  (lines, awake_times): (List<Str>, List<Text>) = each(
    (["Ada fed 7:20pm for 1h"], []),
    (["Ada fed 7:21pm"], ["19:21–19:51"]),
    (["Ada fed 2am", "Dad: Ada fed 2:10-2:50am"], ["02:00–02:50"]),
    (["Ada fed 1:50-3am", "Ada up 2-2:10am"], ["01:50–02:10"]),
    (["Ada up 2-2:10am", "Ada fed 2:30am"], ["02:00–02:10"]),
    (["Ada fed 11pm, 11:40pm"], ["23:00–23:30", "23:40–00:10"]),
    (["Ada fed 5:50am"], ["05:50–06:00"]),
    (["Ada fed 6am"], []),
  )

  expect awake(chart_of(on_monday(["Ada 7pm-6am"].list() + lines)))[0] == awake_times
}

test "a feed where two halves of a sleep meet is still a waking" {
  ada = chart_of(on_monday(["Ada 7pm-12am, 12am-6am", "Ada fed 12am"])).babies[0].lane
  expect ada.wakings().map(wording.time_of_day) == ["00:00", "06:00"]
}

test "a waking with no falling asleep after it leaves unknown time, feed or no feed" {
  ada = chart_of(on_monday(["Ada down 7pm", "Ada woke 2am, fed 2:05", "Ada up 6am"])).babies[0].lane
  expect times(ada.known()) == ["19:00–02:00"]
  expect ada.gaps.map(gap => wording.times(gap.span)) == ["02:00–06:00"]
}

fn gaps(chart: Chart) -> List<Text> {
  chart.babies[0].lane.gaps.map(gap => wording.times(gap.span))
}

const back_asleep: [Str] = [
  "all down 7pm",
  "Ada fed 11pm",
  "Ada fed 2am, back asleep 2:50am",
  "all up 6am",
]

test "a feed is the waking that wasn't written, and earlier feeds wake her too" {
  chart = chart_of(on_monday(back_asleep))
  expect times(chart.babies[0].lane.asleep) == ["19:00–23:00", "23:30–02:00", "02:50–06:00"]
  expect awake(chart)[0] == ["23:00–23:30", "02:00–02:50"]
  expect gaps(chart).is_empty() and night(chart).0 == "4h 00m"
}

test "while feeds don't wake them, that waking is forgotten" {
  chart = chart_of(on_monday(back_asleep), choice: :not_at_all)
  expect gaps(chart) == ["19:00–02:50"] and night(chart).0 == "at least 3h 10m"
}

test "she's asleep until the earliest feed that could be it, and then awake until she falls asleep" {
  (line, asleep, up) = each(
    ("down 7pm, fed 11pm, asleep 12:30am", "19:00–23:00", "23:00–00:30"),
    ("down 7pm, fed 11pm, asleep 11:01pm", "19:00–23:00", "23:00–23:01"),
    ("down 7pm, fed 11-11:50pm, asleep 11:30pm", "19:00–23:00", "23:00–23:30"),
    ("down 7pm, fed 11pm, fed 11:45pm, asleep 12am", "19:00–23:00", "23:00–00:00"),
    ("down 7pm, DF 11pm, fed 11:45pm, asleep 12am", "19:00–23:45", "23:45–00:00"),
    ("down 6pm, fed 6:21pm, asleep 7pm", "18:00–18:21", "18:21–19:00"),
    ("down 7pm, fed 7:10pm, fed 8pm, asleep 8:30pm", "19:00–20:00", "20:00–20:30"),
    ("down 7pm, fed 6:59am, asleep 7:30am", "19:00–06:59", "06:59–07:30"),
    ("down 7pm, still asleep 10pm, fed 11pm, 11:30pm-?", "19:00–23:00", "23:00–23:30"),
    ("down 7pm, 7:05pm-?, fed 11pm, asleep 11:30pm", "19:00–23:00", "23:00–23:30"),
    ("up ?-1am, fed 3am, asleep 3:30am", "01:00–03:00", "03:00–03:30"),
  )

  chart = chart_of(on_monday(["Ada {line}"]))
  expect times(chart.babies[0].lane.asleep) == [asleep] and awake(chart)[0] == [up]
}

test "with no such feed, the time between two fallings asleep stays unknown" {
  (lines, unknown): (List<Str>, Str) = each(
    (["Ada down 7pm", "Ada fed 11pm", "Ada asleep 12:31am"], "19:00–00:31"),
    (["Ada down 7pm", "Ada dream feed 11pm", "Ada asleep 11:30pm"], "19:00–23:30"),
    (["Ada down 7pm", "Ada fed and down 11pm"], "19:00–23:00"),
    (["Ada down 4pm", "Ada fed 7:05pm", "Ada down 7:30pm"], "16:00–19:30"),
    (["Ada 7pm-?", "Ada fed 11pm", "Ada 11:30pm-6am"], "19:00–23:30"),
    (["Ada down 5:59pm", "Ada fed 11pm", "Ada down 11:30pm"], "17:59–23:30"),
    (["Ada down 7pm", "Ada fed 7:20pm", "Ada down 8pm"], "19:00–20:00"),
    (["Ada down 7pm", "Tue", "Ada fed 7am", "Ada down 7:30am"], "19:00–07:30"),
    (["Ada down 7pm", "Ben fed 11pm", "Ada down 11:30pm"], "19:00–23:30"),
    (["Ada down 7pm", "Ada fed 11pm", "Ada up ?-11:30pm"], "19:00–23:30"),
  )

  chart = chart_of(on_monday(lines))
  expect gaps(chart)[0] == unknown
  expect chart.babies[0].lane == chart_of(on_monday(lines), choice: :not_at_all).babies[0].lane
}

test "a feed can end a sleep that's a range, or one that follows a waking" {
  (lines, asleep): (List<Str>, List<Text>) = each(
    (["Ada 7pm-6am", "Ada fed 2am, back asleep 2:50"], ["19:00–02:00", "02:50–06:00"]),
    (["Ada 7pm-6am", "Ada fed 2am", "Dad: Ada 2:50-6am"], ["19:00–02:00", "02:30–06:00"]),
    (
      ["Ada down 7pm, up 11-11:20pm", "Ada fed 2am, asleep 2:20, fed 4am, asleep 4:40, up 6"],
      ["19:00–23:00", "23:20–02:00", "02:20–04:00", "04:40–06:00"],
    ),
  )

  chart = chart_of(on_monday(lines))
  expect times(chart.babies[0].lane.asleep) == asleep and gaps(chart).is_empty()
}

test "a baby who's excepted for a feed has the rest of the sleep" {
  chart = chart_of(on_monday(["all 7pm-6am but Cleo fed 2am"]))
  expect times(chart.babies[2].lane.asleep) == ["19:00–02:00", "02:30–06:00"]
  expect night(chart).0 == "7h 00m"
  expect night(chart_of(on_monday(["all 7pm-6am but Cleo fed 2am"]), choice: :not_at_all)).0
    == "11h 00m"
  expect night(chart_of(on_monday(["all 7pm-6am but Cleo fed 2am (dream feed)"]))).0 == "11h 00m"
}

// Each night's feeds and rounds.
fn fed(chart: Chart) -> List<(Int, Int)> {
  nights.nights_of(chart).map(night => (night.fed.feeds, night.fed.rounds))
}

test "a night's feeds come in rounds, whether or not they wake anybody" {
  (lines, counts): (List<Str>, (Int, Int)) = each(
    (three_feeds, (3, 2)),
    (["all 7pm-6am", "all dream feed 10:30pm", "Dad: Ada fed 10:40pm", "Ben DF 2am"], (4, 2)),
    (["all 7pm-6am", "Ada fed 2am", "Dad: Ada fed 2:10-2:50am"], (1, 1)),
    (["Ada fed 10pm", "Ben fed 10:45pm", "Cleo fed 11:31pm", "all fed 6am"], (3, 2)),
    (["Ada fed 11pm", "Ben fed 11:40pm", "Cleo fed 12:20am", "Ada fed 1am"], (4, 1)),
    (["Ada fed 9:59pm", "Ben fed 10:10pm", "Cleo fed 5:59am"], (2, 2)),
    (["Ada fed 11pm-12am", "Ben fed 12:10am"], (2, 2)),
    (["Ada fed 2pm"], (0, 0)),
  )

  expect fed(chart_of(on_monday(lines), choice: each(FeedWaking.half_hour, :not_at_all)))
    == [counts]
}

test "the average rounds are to the nearest tenth, and leave out a night that's unsure" {
  all = nights.nights_of(chart_of(on_monday([
    "all 7pm-6am", "all fed 11pm, 2am", "Tue", "all 7pm-6am", "Wed", "all 7pm-6am",
    "Thu", "all 7pm-?", "Ada fed 11pm, 3am", "Fri", "all 7pm-6am", "Ben fed 2am",
  ])))

  expect [all[..3], all[..4], all[..], all[3..4]].map(nights.average_rounds) == [7, 7, 8, none]
}

// Times are drawn in tens of minutes from 5 pm, so that they often meet a rule's limits exactly.
type Tens = Int where 0 <= it <= 15
type Entry = falls_asleep | falls_asleep_for_unknown | wakes | feeds(tens: Tens, is_dream: Bool)

const five_pm = 17 * 60

// Ada's entries, each some time after the last. Her marks are over 20 minutes apart, and so are her
// feeds, so that the plain version below needn't join any accounts.
fn drawn_entries(drawn: [(Tens, Entry)]) -> Entries {
  var ada = Entries { name: "Ada" }, at = five_pm
  for (tens, entry) in drawn[..min(drawn.size, 16)] {
    at += 10 * tens
    if entry is :feeds(length, is_dream) {
      if ada.feeds.any(feed => at - feed.at <= 20) { continue }
      ada.feeds.push(Feed { at, minutes: Length.of(10 * length), is_dream })
    } else if not ada.marks.any(mark => at - mark.at <= 20) {
      ada.marks.push(Mark {
        at,
        change: if entry == :wakes { :woke } else { :fell_asleep },
        source: if entry == :falls_asleep_for_unknown { :open_range } else { :single },
        line: at,
      })
    }
  }

  ada
}

const two_days = Span { from: 0, to: 3600 }

// The ticket's first two rules, a minute at a time.
fn plain_states(ada: Entries, chosen: Int) -> List<State> {
  noted = Lane.of(ada.marks, two_days)
  var states = List.filled_by(two_days.to, minute => noted.state(minute))
  waking = ada.feeds.filter(feed => not feed.is_dream)
  for i in 1..ada.marks.size {
    (first, second) = (ada.marks[i - 1], ada.marks[i])
    if first.change == :woke or second.change == :woke or first.source == :open_range { continue }
    if 7 * 60 <= first.at % 1440 < 18 * 60 { continue }
    var morning = first.at
    while morning % 1440 != 7 * 60 { morning += 1 }
    feed = waking.first_where(
      it => first.at + 20 < it.at < morning and 1 <= second.at - it.at <= 90
    ) else continue
    states[first.at..feed.at].fill(:asleep)
    states[feed.at..second.at].fill(:awake)
  }

  before = copy states
  for feed in waking {
    if before[feed.at - 21..feed.at].any(state => state != :asleep) { continue }
    for minute in feed.at..feed.at + (feed.minutes else chosen) {
      if before[minute] != :asleep { break }
      states[minute] = :awake
    }
  }

  states
}

test "a lane with feeds agrees with a plain version of the rules" (drawn: List<(Tens, Entry)>) {
  (ada, chosen) = (drawn_entries(drawn), each(15, 60))
  lane = lane_of(ada, ada.feeds, chosen, two_days)
  noted = Lane.of(ada.marks, two_days)
  for minute, state in plain_states(ada, chosen) {
    expect lane.state(minute) == state
    expect lane.gaps.any(gap => gap.span.has(minute))
      == (state == :unknown and noted.gaps.any(gap => gap.span.has(minute)))
  }
}

test "neither repeating entries nor reordering them changes what feeds do to a lane" (
  marks: List<(Tens, Change, Source)>,
  accounts: List<(Tens, Tens, Bool)>,
) {
  var log = Log(["Ada", "Ben", "Cleo"])
  log.babies[0].marks = marks.map(((step, change, source)) => Mark {
    at: five_pm + 50 * step,
    change,
    source,
    line: step,
  })

  log.babies[0].feeds = accounts.map(((step, tens, is_dream)) => {
    Feed { at: five_pm + 45 * step + tens, minutes: Length.of(10 * tens), is_dream }
  })

  var again = copy log
  again.babies[0].marks = log.babies[0].marks.reversed() + log.babies[0].marks
  again.babies[0].feeds = log.babies[0].feeds.reversed() + log.babies[0].feeds
  expect Chart.of(again) == Chart.of(log)
}
