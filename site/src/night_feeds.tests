import ./chart { Chart }
import ./dates { Calendar }
import ./feeds { FeedWaking }
import ./nights
import ./notes
import ./wakings
import ./wording

fn chart_of(lines: [Str], choice: FeedWaking = :half_hour) -> Chart {
  text = "Babies: Ada, Ben, Cleo\nMon 4 Jan 2027\n{lines.join("\n")}"
  read = notes.read(text, Calendar { today: 20_826, is_month_first: false })
  expect read.problems.is_empty()
  Chart.of(read.log(), choice: choice) else panic("nothing was read")
}

fn times(stretches: Stretches) -> List<Text> { stretches.spans.map(wording.times) }

fn awake(chart: Chart) -> List<List<Text>> { chart.babies.map(baby => times(baby.lane.awake)) }

// The first night's longest shared sleep, and how much there was in all.
fn night(chart: Chart) -> (Text, Text) {
  first = nights.nights_of(chart)[0]
  (wording.night(first), wording.length(first.shared_minutes))
}

const three_feeds: [Str] = [
  "all down 7pm",
  "Ada fed 11pm",
  "Ben fed 11:10-11:50pm",
  "Cleo fed 3am for 20 min",
  "all up 6am",
]

test "a feed in a sleep is a waking, for its own length or else for the one that's chosen" {
  (choice, ada, in_all): (FeedWaking, Str, Str) = each(
    (:quarter_hour, "23:00–23:15", "9h 50m"),
    (:half_hour, "23:00–23:30", "9h 50m"),
    (:three_quarters, "23:00–23:45", "9h 50m"),
    (:whole_hour, "23:00–00:00", "9h 40m"),
  )

  chart = chart_of(three_feeds, choice: choice)
  expect awake(chart) == [[ada], ["23:10–23:50"], ["03:00–03:20"]]
  expect night(chart) == ("4h 00m", in_all)
  expect wakings.tally_pair(wakings.wakings_of(chart), 0, 1, 15)
    == wakings.Tally { followed: 1, chances: 1 }
}

expect night(chart_of(three_feeds, choice: :not_at_all)) == ("11h 00m", "11h 00m")

test "a dream feed wakes nobody, even if the other parent didn't call it one" {
  second = each("all dream feed 10:30pm", "all fed 10:30pm (dream feed)")
  expect night(chart_of(["all 7pm-6am", second, "Dad: Ada fed 10:40pm", "Ben DF 2am"])).0
    == "11h 00m"
  chart = chart_of(["all 7pm-6am", "all dream feed 10:30pm, Ada fed 2am"])
  expect awake(chart) == [["02:00–02:30"], [], []] and night(chart).0 == "7h 00m"
}

test "a feed at a bedtime or in a waking takes nothing, and one near the morning ends the night" {
  chart = chart_of([
    "all fed and down 7pm",
    "Ada woke 1am, fed 1:05am, asleep 1:15am",
    "Ben fed 5:50am",
    "all up 6am",
    "Tue 5 Jan",
    "all nap 8-9am",
  ])

  expect chart.babies.map(baby => times(baby.lane.asleep)) == [
    ["19:00–01:00", "01:15–06:00", "08:00–09:00"],
    ["19:00–05:50", "08:00–09:00"],
    ["19:00–06:00", "08:00–09:00"],
  ]

  expect awake(chart)[1] == ["05:50–08:00"]
}

test "a feed takes its minutes from just the stretch that it starts over 20 minutes into" {
  (lines, awake_times): (List<Str>, List<Text>) = each(
    (["Ada fed 7:20pm for 1h"], []),
    (["Ada fed 7:21pm"], ["19:21–19:51"]),
    (["Ada fed 2am", "Dad: Ada fed 2:10-2:50am"], ["02:00–02:50"]),
    (["Ada fed 1:50-3am", "Ada up 2-2:10am"], ["01:50–02:10"]),
    (["Ada up 2-2:10am", "Ada fed 2:30am"], ["02:00–02:10"]),
    (["Ada fed 11pm, 11:40pm"], ["23:00–23:30", "23:40–00:10"]),
    (["Ada fed 5:50am"], ["05:50–06:00"]),
    (["Ada fed 6am"], []),
  )

  expect awake(chart_of(["Ada 7pm-6am"].list() + lines))[0] == awake_times
}

test "a feed where two halves of a sleep meet is still a waking" {
  ada = chart_of(["Ada 7pm-12am, 12am-6am", "Ada fed 12am"]).babies[0].lane
  expect ada.wakings().map(wording.time_of_day) == ["00:00", "06:00"]
}

test "a waking with no falling asleep after it leaves unknown time, feed or no feed" {
  ada = chart_of(["Ada down 7pm", "Ada woke 2am, fed 2:05", "Ada up 6am"]).babies[0].lane
  expect times(ada.known()) == ["19:00–02:00"]
  expect ada.gaps.map(gap => wording.times(gap.span)) == ["02:00–06:00"]
}
