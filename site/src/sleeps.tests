// Where a sleep starts and ends: over midnight, in both parents' accounts, and at a waking's notes.
import sim
import ./helpers { pairs }
import ./note_helpers {
  chart_of, longest_sleeps, monday, on_monday, problems, shown, shown_all, sleeps,
}
import ./note_parts { Fives, Slip, lane_of_night, late, picture, seven_pm, shown_gaps, six_am }
import ./wording

test "a sleep over midnight is one stretch, however it's written" {
  lines: List<Str> = each(
    ["4 Jan", "Ada 10pm-2am"],
    ["4 Jan", "Ada asleep 10pm", "Ada woke 2"],
    ["4 Jan", "Ada asleep 22:00", "5 Jan", "Ada slept until 2am"],
    ["2027-01-04 Ada 22:00-24:00", "2027-01-05 Ada 00:00-02:00"],
    ["4/1", "Ada:", "10pm for 4h"],
  )

  expect sleeps(lines) == ["4/1 22:00 to 5/1 2:00"]
}

test "the parts of a sleep still join when both parents noted some of it" {
  parts: List<Str> = each(
    ["Ada 10pm-12am", "Ada 12-4am", "Dad: Ada 10:05-11:55pm"],
    ["Ada 10pm-12am, 12-4am", "Dad: Ada 12:05-4am"],
    ["Ada 10pm-12am, 12-4am", "Dad: Ada asleep 12:05am, woke 4am"],
    ["Ada 10pm-12am, 2-4am", "Dad: Ada 12-2am"],
    ["Ada asleep 10pm, woke 12am", "Dad: Ada asleep 12am, woke 4am"],
  )

  expect sleeps(on_monday(parts)) == ["4/1 22:00 to 5/1 4:00"]
}

test "ranges that join may run to over 14 hours" {
  expect sleeps(on_monday(["Ada 7pm-6am", "Dad: Ada 11pm-11am"])) == ["4/1 19:00 to 5/1 11:00"]
}

test "a range may last 14 hours, and no longer" {
  expect sleeps(["4 Jan", "Ada 18:00-08:00"]) == ["4/1 18:00 to 5/1 8:00"]
  expect problems(["4 Jan", "Ada 18:00-08:01"]) == [(2, :too_long)]
}

test "both parents' accounts of a date are one account" {
  lines = [
    "4 Jan",
    "Ada 9-10, 1-2:15, 7-6",
    "Dad's notes",
    "Ada 9:05-10",
    "Ada nap 1",
    "Ada woke 2:20",
  ]
  expect sleeps(lines)
    == ["4/1 9:00 to 4/1 10:00", "4/1 13:00 to 4/1 14:20", "4/1 19:00 to 5/1 6:00"]
}

test "a nap isn't lost to the other parent's account with an unknown end" {
  other = each("Dad: Ada 1pm-?", "Dad: Ada 1:05pm-?", "Dad: Ada ?-1:55pm")
  expect sleeps(["4 Jan", "Ada down 1pm, up 2pm", other]) == ["4/1 13:00 to 4/1 14:00"]
}

type NapTelling = as_range | with_length | by_its_ends | on_two_lines | without_end | without_start

// One parent's account of a nap of Ada's, and the ends of it that it gives.
fn nap_account(telling: NapTelling, from: Int, to: Int) -> (Text, Int?, Int?) {
  (down, up) = (wording.time_of_day(from), wording.time_of_day(to))
  match telling {
    :as_range => ("Ada nap {down}-{up}", from, to)
    :with_length => ("Ada nap {down} for {to - from} min", from, to)
    :by_its_ends => ("Ada down {down}, up {up}", from, to)
    :on_two_lines => ("Ada asleep {down}\nAda woke {up}", from, to)
    :without_end => ("Ada {down}-?", from, none)
    :without_start => ("Ada ?-{up}", none, to)
  }
}

test "a nap that both parents wrote is one stretch, however each wrote it" (
  start_slip: Slip,
  end_slip: Slip,
  is_dad_first: Bool,
  dads_way: NapTelling,
) {
  (from, to) = (monday * 1440 + 14 * 60, monday * 1440 + 15 * 60)
  mums_way = each(NapTelling.as_range, :with_length, :by_its_ends, :on_two_lines)
  mum = nap_account(mums_way, from, to).0
  (dad, dads_from, dads_to) = nap_account(dads_way, from + start_slip, to + end_slip)
  (first, second) = if is_dad_first { (dad, mum) } else { (mum, dad) }
  ada = chart_of(on_monday([first, "Mon 4 Jan 2027", second])).babies[0].lane
  ends = [(mums_way, to), (dads_way, dads_to else to)]
  by_itself = ends.filter(it => it.0 is :by_its_ends | :on_two_lines).map(it => it.1)
  end = by_itself.min() else max(to, dads_to else to)
  expect pairs(ada.asleep) == [(min(from, dads_from else from), end)]
  expect ada.gaps.is_empty()
}

test "a lone falling asleep between two ranges' starts leaves the time to the second unknown" {
  lines = on_monday(["Ada 1-3pm", "Dad: Ada 2-3pm", "Ada asleep 1pm"])
  expect sleeps(lines) == ["4/1 14:00 to 4/1 15:00"]
  expect chart_of(lines).babies[0].lane.gaps.map(gap => shown(gap.span.from)) == ["4/1 13:00"]
}

test "two parents' naps end at the first waking, unless both are ranges" {
  expect sleeps(on_monday(["Ada down 1pm, up 2pm", "Dad: Ada down 1:05pm, up 2:10pm"]))
    == ["4/1 13:00 to 4/1 14:00"]
  expect sleeps(on_monday(["Ada nap 1-2pm", "Dad: Ada nap 1:05-2:10pm"]))
    == ["4/1 13:00 to 4/1 14:10"]
}

test "a sleep runs through the ends of ranges to its first waking that's a time by itself" {
  lines = on_monday(["Ada nap 1-2pm", "Ada woke 2:10pm", "Dad: Ada nap 1-2:20pm"])
  expect sleeps(lines) == ["4/1 13:00 to 4/1 14:10"]
}

test "a baby only sleeps on after all woke if she's excepted" {
  (line, end): (Str, Str) =
    each(("all woke 6am, Ada 6:15", "6:00"), ("all woke 6am except Ada 6:15", "6:15"))
  expect sleeps(on_monday(["all down 7pm", line])) == ["4/1 19:00 to 5/1 {end}"]
}

test "a baby is awake between a waking's notes, if each is within 20 minutes of the one before" {
  (second, since): (Str, Str) = each(("1:15am", "1:00"), ("1:20am", "1:00"), ("1:21am", "1:21"))
  lines = on_monday(["Ada down 7pm", "Ada woke 1am", "Ada woke {second}", "Ada asleep 1:30am"])
  expect sleeps(lines) == ["4/1 19:00 to 5/1 1:00"]
  expect shown_all(chart_of(lines).babies[0].lane.awake) == ["5/1 {since} to 5/1 1:30"]
}

test "a baby who's noted awake again in the same line hasn't slept in between" {
  lines = on_monday(["Ada down 7pm", "Ada woke 1am, crying 1:15, awake 1:30, asleep 2, up 6"])
  expect sleeps(lines) == ["4/1 19:00 to 5/1 1:00", "5/1 2:00 to 5/1 6:00"]
}

type Steps = List<Fives> where 1 <= it.size <= 4

test "a line that goes on noting a waking has the baby awake from its first note" (
  steps: Steps,
  is_for_all: Bool,
  ends_in_range: Bool,
) {
  var line = "{if is_for_all { "all" } else { "Ada" }} woke {wording.time_of_day(late)}", at = late
  for step in steps {
    verb = sim.one_of(["up", "crying", "awake"])
    if verb == "up" { line.add(", fed {wording.time_of_day(at + 1)}") }
    at += 2 + 2 * step
    line.add(", {verb} {wording.time_of_day(at)}")
  }

  line.add("{if ends_in_range { "-" } else { ", asleep " }}{wording.time_of_day(at + 30)}")
  night = lane_of_night([line])
  expect pairs(night.asleep) == [(seven_pm, late), (at + 30, six_am)]
  expect pairs(night.awake) == [(late, at + 30)]
}

test "crying that's noted on several lines isn't sleep" {
  lines = on_monday([
    "all down 7pm",
    "Ada woke 1am",
    "Ada crying 1:15am",
    "Ada crying 1:30am",
    "Ada crying 1:50am",
    "Ada asleep 2:10am",
    "all up 6am",
  ])

  ada = chart_of(lines).babies[0].lane
  expect shown_all(ada.asleep) == ["4/1 19:00 to 5/1 1:00", "5/1 2:10 to 5/1 6:00"]
  expect shown_all(ada.awake) == ["5/1 1:00 to 5/1 2:10"] and ada.gaps.is_empty()
  expect longest_sleeps(lines) == ["4 Jan 6h 00m 19:00–01:00"]
}

// Ways to note at "#" that Ada is up. Each goes on from the note before it.
const later_notes: [Str] = [
  "\nAda crying #",
  "\nDad: Ada woke #",
  "\nAda still awake #",
  ", awake #",
  "\nAda 19:00-#",
  "\nAda ?-#",
]

type Soon = Int where 1 <= it <= 20

type LaterNotes = List<Soon> where it.size <= 5

test "a baby is awake from a waking through its later notes, however they're written" (
  later: LaterNotes,
  has_range: Bool,
) {
  var text = "Ada woke {wording.time_of_day(late)}", at = late
  for minutes in later {
    at += minutes
    text.add(sim.one_of(later_notes).replace("#", wording.time_of_day(at)))
  }

  night = if has_range { "Ada 19:00-06:00" } else { "Ada down 19:00\nAda up 06:00" }
  lines = on_monday([night, text, "Ada asleep {wording.time_of_day(at + 30)}"])
  expect picture(chart_of(lines).babies[0].lane)
    == [[(seven_pm, late), (at + 30, six_am)], [(late, at + 30)], []]
}

test "a range that ends long after a waking's last note leaves the time between unknown" {
  lines = on_monday(["Ada nap 1-2pm", "Dad: Ada nap 1:05-3pm", "Ada woke 1:55pm"])
  ada = chart_of(lines).babies[0].lane
  expect shown_all(ada.asleep) == ["4/1 13:00 to 4/1 13:55"]
  expect shown_all(ada.awake) == ["4/1 13:55 to 4/1 14:00"]
  expect shown_gaps(ada) == ["4/1 14:00 to 4/1 15:00"]
}
