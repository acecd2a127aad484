import ./feeds { FeedWaking }
import ./helpers { at, chart_of_sleeps }
import ./note_helpers { after_plain_day, chart_noted, chart_of }
import ./wording

fn averages_of(chart: Chart) -> Averages {
  Averages.of(chart, chart.days) else panic("no day is known")
}

// Each baby's time asleep, at night and awake.
fn rows(found: Averages) -> List<Text> {
  found.babies.map(it => [it.asleep, it.at_night, it.awake()].map(wording.length).join(", "))
}

const plain_row = "14h 00m, 12h 00m, 10h 00m"

test "one day is its own average" {
  found = averages_of(chart_of(after_plain_day([])))
  expect rows(found) == [plain_row, plain_row, plain_row] and found.day_count == 1
}

test "each baby has her own sleep, and a nap that both parents noted counts once" {
  expect rows(averages_of(chart_of(after_plain_day([
    "Ben up 1-2am",
    "Dad: Cleo nap 12:10-2:20pm",
  ])))) == [plain_row, "13h 00m, 11h 00m, 11h 00m", "14h 20m, 12h 00m, 9h 40m"]
}

test "a feed takes the chosen time from her sleep, and a dream feed takes none" {
  (choice, ada): (FeedWaking, Str) = each(
    (:half_hour, "13h 00m, 11h 00m, 11h 00m"),
    (:whole_hour, "12h 00m, 10h 00m, 12h 00m"),
    (:not_at_all, plain_row),
  )
  chart = chart_of(after_plain_day(["Ada fed 11pm, 3am", "Ben dream feed 10:30pm"]), choice: choice)
  expect rows(averages_of(chart)) == [ada, plain_row, plain_row]
}

test "half a minute goes up, and the time awake is what's left after that" {
  found = averages_of(chart_of(after_plain_day([
    "Tue 5 Jan", "all nap 12-2pm", "all 7pm-7am", "Ada up 1-1:03am",
  ])))
  expect rows(found) == ["13h 59m, 11h 59m, 10h 01m", plain_row, plain_row] and found.day_count == 2
}

test "a day with any baby's unknown time is left out for all three" {
  // Tuesday's longer nap would show in a row that counted it.
  cleo = each("Cleo nap 12pm-?\nCleo 7pm-7am", "Cleo nap 12-3pm\nCleo 7pm-6:59am", "")
  chart =
    chart_of(after_plain_day(["Tue 5 Jan", "Ada and Ben nap 12-3pm", "Ada and Ben 7pm-7am", cleo]))
  found = averages_of(chart)
  expect rows(found) == [plain_row, plain_row, plain_row] and found.day_count == 1
  expect Averages.of(chart, Days.between(chart.days.last, chart.days.last)) is none
}

test "a day whose night is in doubt counts as its lanes show it" {
  chart = chart_noted(after_plain_day(["Ada up 2-2:30am and woke Ben"]))
  expect chart.nights_in_doubt.has(chart.days.first)
  expect rows(averages_of(chart)) == [plain_row, plain_row, plain_row]
}

test "a baby sleeps least only if she's 30 minutes or more below both of the others" {
  (lines, least): (Str, Least?) = each(
    ("", none),
    ("Ben up 1-1:30am", Least { baby: 1, minutes: 30 }),
    ("Ben up 1-1:29am", none),
    ("Ben up 1-2am\nCleo up 3-3:45am", none),
    ("Ada and Cleo up 1-2am", none),
    ("Ada up 1-2am\nCleo up 3-3:20am", Least { baby: 0, minutes: 40 }),
    ("Cleo up 12:30-1:30pm\nAda up 3-3:10am", Least { baby: 2, minutes: 50 }),
  )
  expect averages_of(chart_of(after_plain_day([lines]))).least() == least
}

test "who sleeps least goes by the figures as they're rounded" {
  // Ben is 30 and a half minutes below the others in one, and 29 and a half in the other.
  (waking, least): (Str, Least?) =
    each(("Ben up 1-2:01am", Least { baby: 1, minutes: 30 }), ("Ben up 1-1:59am", none))
  chart = chart_of(after_plain_day(["Tue 5 Jan", "all nap 12-2pm", "all 7pm-7am", waking]))
  expect averages_of(chart).least() == least
}

type Minutes = Int where 1 <= it <= 175
type Day = Int where -1 <= it <= 4

// A baby sleeps for a while in every three hours, which leaves her day known apart from
// the two sleeps from number `lost`, if she has that many.
fn sleeps_of(lengths: [Minutes], lost: u8) -> List<(Int, Int)> {
  var sleeps = List<(Int, Int)>()
  for i in 0..34 {
    if Int(lost) <= i <= Int(lost) + 1 { continue }
    from = at(5 + 3 * i, 20)
    sleeps.push((from, from + (lengths.get(i % max(1, lengths.size)) else 120)))
  }

  sleeps
}

test "the averages agree with a count of single minutes" (
  lengths: [List<Minutes>; 3],
  lost: [u8; 3],
  a: Day,
  b: Day,
) {
  chart = chart_of_sleeps([
    sleeps_of(lengths[0], lost[0]),
    sleeps_of(lengths[1], lost[1]),
    sleeps_of(lengths[2], lost[2]),
  ])
  var count = 0, asleep = [0, 0, 0], at_night = [0, 0, 0]
  for day in min(a, b)..=max(a, b) {
    minutes = List.filled_by(1440, i => at(24 * day + 7, i))
    if chart.babies.any(baby => minutes.any(it => baby.lane.state(it) == :unknown)) { continue }
    count += 1
    for i, baby in chart.babies {
      asleep[i] += minutes.count(it => baby.lane.state(it) == :asleep)
      at_night[i] += minutes[720..].count(it => baby.lane.state(it) == :asleep)
    }
  }

  found = Averages.of(chart, Days.between(a, b))
  expect (found?.day_count else 0) == count
  if found is some(averages) {
    for i, baby in averages.babies {
      expect F64(baby.asleep) == (F64(asleep[i]) / F64(count) + 0.5).floor()
      expect F64(baby.at_night) == (F64(at_night[i]) / F64(count) + 0.5).floor()
      expect baby.asleep + baby.awake() == 1440 and baby.at_night <= baby.asleep
    }
  }
}
