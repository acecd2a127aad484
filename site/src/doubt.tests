// A waking that wasn't read, and the nights that it puts in doubt.
import sim
import ./dates
import ./nights
import ./note_helpers { chart_noted, entries, figures_of, monday, on_monday, problems }
import ./note_parts { range_text, seven_pm, sleeps_told }
import ./study { Study }
import ./wording

test "a night that's said to have wakings isn't one unbroken sleep" {
  expect entries([each("all 7pm-6am, woke twice", "Ada slept 7pm-6am up 3 times")]) is none
}

const counting_wakings: [Str] = [
  "woke twice",
  "only woke once",
  "up 3 times",
  "woke 2x",
  "woke a few times",
  "several wakings",
  "woke up twice for a feed",
]

const counting_none: [Str] = [
  "didn't wake once", "no wakings", "woke 0 times", "fed twice", "woke happy",
]

test "a line is left out just when it counts wakings that have no time" {
  start = each(sleeps_told)
  for setting in [", ?", ", but ?"] {
    for remark in counting_wakings {
      expect entries([start + setting.replace("?", remark)]) is none
    }

    for remark in counting_none {
      expect entries([start + setting.replace("?", remark)]) == entries([start])
    }
  }
}

fn two_nights_with(line: Str) -> List<Str> {
  on_monday(["all 7pm-6am", line, "Tue 5 Jan", "all 7pm-3am", "all 3:30-7am"])
}

test "a night with a waking that wasn't read isn't the best, or a typical one" {
  expect figures_of(two_nights_with(each("Ada up 2-2:30am and woke Ben", "Ada woke twice")))
    == (["11h 00m (a waking wasn't read)", "8h 00m"], "8h 00m", "8h 00m")
}

test "any other line that wasn't read leaves its night alone" {
  lines = two_nights_with("Ada weighed 5.2")
  expect problems(lines).size == 1
  expect figures_of(lines) == (["11h 00m", "8h 00m"], "9h 30m", "11h 00m")
}

fn dated_log(name: Str) -> Text {
  """
    Babies: Ada, Ben, Cleo
    2027-01-04 19:00 all asleep
    2027-01-05 02:00 {name} woke
    2027-01-05 06:00 all woke
    2027-01-05 19:00 all asleep
    2027-01-06 06:00 all woke
    2027-01-06 19:00 all asleep
    2027-01-07 04:00 all woke
    """
}

test "a waking that wasn't read beside its date puts the nights on both sides in doubt" {
  doubted = "11h 00m (a waking wasn't read)"
  expect figures_of([dated_log("Clio")]) == ([doubted, doubted, "9h 00m"], "9h 00m", "9h 00m")
  expect figures_of([dated_log("Cleo")]) == (["7h 00m", "11h 00m", "9h 00m"], "9h 00m", "11h 00m")
}

// None of these is read. Each says whether it has a word for a waking.
const unread_lines: [(Str, Bool)] = [
  ("Bne CRYING 2am", true),
  ("Ada up 25:00", true),
  ("all 7pm-6am (woke twice)", true),
  ("Ada was awake", true),
  ("Ada weighed 5.2", false),
  ("Cleo nap 1-2pm, didn't sleep", false),
]

// Where a line goes among its date's entries, which are a morning's nap and then the night.
type Spot = first | after_morning | after_night | under_dads_heading

type NightHours = Int where 8 <= it <= 12

type NotedNights = List<(NightHours, Spot?)> where 1 <= it.size <= 12

fn median(lengths: [Int]) -> Int? {
  sorted = lengths.sorted()
  (try sorted.get(sorted.size / 2) + sorted[(sorted.size - 1) / 2]) / 2
}

test "just the nights that a waking which wasn't read may be in are left out of the figures" (
  noted: NotedNights,
) {
  var text = "Babies: Ada, Ben, Cleo\n", doubted = Set<Int>()
  for number, (hours, unread) in noted {
    var lines: List<Text> = [
      "all nap 9-11:59am",
      "all {range_text(seven_pm, seven_pm + 60 * hours)}",
      "Dad's notes",
    ]

    if unread is some(spot) {
      (line, is_waking) = sim.one_of(unread_lines)
      lines.insert(Int(spot), line)
      if is_waking { doubted.add(number) }
      if is_waking and spot != :after_night { doubted.add(number - 1) }
    }

    text.add("{dates.date_of(monday + number)}\n{lines.join("\n")}\n")
  }

  study = Study.of(chart_noted([text]))
  all = study.nights_in(study.chart.days)
  var counted = List<Int>()
  for number, (hours, _) in noted {
    remark = if doubted.has(number) { " (a waking wasn't read)" } else { "" }
    expect wording.night(all[number]) == "{hours}h 00m{remark}"
    if not doubted.has(number) { counted.push(60 * hours) }
  }

  expect nights.best(all)?.minutes() == counted.max()
    and nights.typical_minutes(all) == median(counted)
  half = counted.size / 2
  trend = study.sleep_trend(study.chart.days)
  expect trend?.before == if half < 2 { none } else { median(counted[..half]) }
  expect trend?.after == if half < 2 { none } else { median(counted[counted.size - half..]) }
}

test "a night in doubt doesn't say at least" {
  (evening, expected): (Str, Str) = each(("all 7-11pm", "4h 00m"), ("Ada 7-11pm", "unknown"))
  expect figures_of(on_monday([evening, "Ada woke twice"])).0
    == ["{expected} (a waking wasn't read)"]
}

test "a waking whose date can't be read puts no night in doubt" {
  lines = on_monday(["all 7pm-6am", each("31 Feb Ada woke 2am", "05-01-2027\nAda woke 2am")])
  expect figures_of(lines) == (["11h 00m"], "11h 00m", "11h 00m")
}
