// "Still asleep" and "still awake".
import sim
import ./lane
import ./nights
import ./note_helpers { chart_of, entries, longest_sleeps, on_monday, shown, shown_all, sleeps }
import ./note_parts { Fives, seven_pm, six_am }
import ./wording

test "still asleep isn't falling asleep" {
  lines = on_monday(["all asleep 7pm", "Cleo still asleep 3am", "all up 6am"])
  expect longest_sleeps(lines) == ["4 Jan 11h 00m 19:00–06:00"]
  expect chart_of(lines).babies.all(baby => baby.lane.gaps.is_empty())
}

test "still awake isn't waking" {
  chart = chart_of(on_monday([
    "all down 7pm",
    "Cleo still awake 8pm",
    "Cleo asleep 8:30pm",
    "all up 6am",
  ]))
  cleo = chart.babies[2].lane
  expect shown_all(cleo.asleep) == ["4/1 20:30 to 5/1 6:00"]
  expect shown_all(cleo.awake) == ["4/1 20:00 to 4/1 20:30"]
  expect cleo.gaps.map(gap => (shown(gap.span.from), shown(gap.span.to)))
    == [("4/1 19:00", "4/1 20:00")]
  expect nights.nights_of(chart).map(night => night.shared_minutes) == [9 * 60 + 30]
}

// Ada's night from 19:00, as lines that each note one end of a sleep, and the times of those ends.
fn noted_night(lengths: [Fives]) -> (List<Text>, List<Int>) {
  var times: List<Int> = [seven_pm]
  for length in lengths[..min(lengths.size, 12)] { times.push(times[times.size - 1] + 5 * length) }
  lines = List.filled_by(times.size, i => {
    "Ada {if i % 2 == 0 { "asleep" } else { "woke" }} {wording.time_of_day(times[i])}"
  })

  (lines, times)
}

// Ada's lane, with a look in on her after the line at `index`.
fn lane_with(lines: [Text], index: Int, look: Str) -> lane.Lane {
  chart_of(on_monday(lines[..index + 1] + ["{look}"] + lines[index + 1..])).babies[0].lane
}

const ways_to_look: [Str] = [
  "Ada still ? #",
  "# Ada still ?",
  "Ada # still ?",
  "Dad: Ada was still ? at #",
  "Ada ? still #",
  "Ada fed #, still ? #",
]

fn look(way: Str, state: Str, at: Int) -> Text {
  way.replace("?", state).replace("#", wording.time_of_day(at))
}

test "still asleep changes nothing, wherever it's noted" (lengths: List<Fives>) {
  way = sim.one_of(ways_to_look)
  (lines, times) = noted_night(lengths)
  index = Sim.below(times.size)
  at = times[index] + Sim.below((times.get(index + 1) else (times[index] + 60)) - times[index])
  state = each("asleep", "sleeping", "fast asleep")
  feed = if way.contains("fed") { "Ada fed {wording.time_of_day(at)}" } else { "" }
  expect lane_with(lines, index, look(way, state, at)) == lane_with(lines, index, feed)
}

test "still awake never adds sleep, and leaves the time since going to sleep unknown" (
  lengths: List<Fives>,
) {
  way = sim.one_of(ways_to_look)
  (lines, times) = noted_night(lengths)
  index = Sim.below(times.size)
  (from, to) = (times[index], times.get(index + 1) else (times[index] + 60))
  at = from + Sim.below(to - from)
  before = lane_with(lines, index, "")
  after = lane_with(lines, index, look(way, each("awake", "up"), at))
  expect every minute in seven_pm..six_am {
    after.state(minute)
      == if not (from <= minute < to) {
        before.state(minute)
      } else if index % 2 == 0 {
        :unknown
      } else if minute < at {
        :awake
      } else {
        before.state(minute)
      }
  }
}

test "still awake can have a range or an end" {
  (line, settled): (Str, Str) = each(
    ("Ada still awake 8-8:30pm", "20:30"),
    ("Ada still up 8pm for 30 min", "20:30"),
    ("Ada still awake until 7:15pm", "19:15"),
  )

  expect sleeps(on_monday(["Ada down 7pm", line, "Ada up 6am"])) == ["4/1 {settled} to 5/1 6:00"]
}

test "still is only about a state" {
  expect entries(["Ada still woke 2am", "Ada still went down 7pm", "Ada still hungry fed 8pm"])
    == entries(["Ada woke 2am", "Ada down 7pm", "Ada fed 8pm"])
  expect entries(["Still awake!", "Ada 1-2pm"]) == entries(["Ada 1-2pm"])
}

test "a line that goes on to say still awake isn't a sleep" {
  expect entries(["Ada in bed 8pm still awake"]) == ["Ada was still awake Mon 4 Jan 20:00"]
  expect entries([each("Ada down 7pm still awake", "Ada down 7pm, still awake")]) is none
  expect entries(["Ada down 7pm, Ben still awake"]) == entries(["Ada down 7pm"])
}

test "still asleep keeps the entries below it in their night" {
  expect sleeps(on_monday(["Ada down 7pm", "Ada still asleep 7:30am", "Ada up 8am"]))
    == ["4/1 19:00 to 5/1 8:00"]
  expect sleeps(on_monday(["Ada down 7pm", "Ada still asleep 7:30", "Ada up 7"]))
    == ["4/1 19:00 to 5/1 7:00"]
  expect sleeps(on_monday(["Ada down 7pm", "Dad's notes", "Ada still asleep 3am", "Ada up 7:30am"]))
    == ["4/1 19:00 to 5/1 7:30"]
}
