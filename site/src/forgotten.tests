// Time that's unknown: beside a question mark, or in a long gap at night.
import ./helpers { pairs }
import ./log
import ./nights
import ./note_helpers { baby_names, chart_of, longest_sleeps, monday, on_monday, shown, shown_all }
import ./note_parts {
  Fives, Slip, Telling, account, dated_line, late, picture, range_text, seven_pm, shown_gaps,
  six_am,
}
import ./stretches { Span }
import ./wakings
import ./wording

test "the time after or before a question mark is unknown, and never a sleep" {
  lines: List<Str> = each(
    ["Ada nap 1pm-?", "Ada woke 5pm"],
    ["Ada asleep 1pm", "Ada ?-5pm"],
    ["Ada nap 1pm-?", "Ada ?-5pm"],
  )

  ada = chart_of(on_monday(lines)).babies[0].lane
  expect ada.asleep.spans.is_empty() and ada.awake.spans.is_empty()
  expect ada.gaps.map(gap => (shown(gap.span.from), shown(gap.span.to)))
    == [("4/1 13:00", "4/1 17:00")]
}

test "ends that nobody knew aren't taken for a waking where they meet" {
  lines = on_monday(["Ada 1-2pm", "Ada ?-4pm", "Ada 4pm-?", "Ada 7pm-6am"])
  expect chart_of(lines).babies[0].lane.awake.spans.is_empty()
}

test "a night is unsure if its longest sleep has a half with an unknown end" {
  lines = on_monday(["all 7pm-12am", "all 12am-?", "all 2:30-6am"])
  expect longest_sleeps(lines) == ["4 Jan at least 5h 00m 19:00–00:00"]
}

test "a half with an unknown end doesn't begin with a waking" {
  lines = on_monday(["Ada 7pm-12am", "Ada 12am-?", "Ben 7pm-12:10am", "Cleo 7pm-6am"])
  expect wakings.tally_pair(wakings.wakings_of(chart_of(lines)), 0, 1, 15).chances == 0
}

test "a waking with an unknown end keeps the sleep before it, and leaves the time after it unknown" {
  night = each("Ada down 7pm", "Ada 7pm-2am")
  ada = chart_of(on_monday([night, "Ada up 2am-?", "Ada 6-7am"])).babies[0].lane
  expect shown_all(ada.asleep) == ["4/1 19:00 to 5/1 2:00", "5/1 6:00 to 5/1 7:00"]
  expect ada.awake.spans.is_empty()
  expect ada.gaps.map(gap => (shown(gap.span.from), shown(gap.span.to)))
    == [("5/1 2:00", "5/1 6:00")]
}

test "a question mark makes just its own part of a night unknown, unless the other parent knew it" (
  lengths: (Fives, Fives),
  is_waking: Bool,
  is_end_unknown: Bool,
  has_ranges: Bool,
  dads_way: Telling?,
  slip: Slip,
) {
  // Ada's night has two wakings, and a sleep between them.
  woke = late + 30 + 5 * lengths.0
  (settled, woke_again) = (woke + 45, woke + 90 + 5 * lengths.1)
  ends = [seven_pm, woke, settled, woke_again, woke_again + 45, six_am]
  (from, to) = if is_waking { (woke, settled) } else { (settled, woke_again) }
  known = wording.time_of_day(if is_end_unknown { from } else { to })
  range = if is_end_unknown { "{known}-?" } else { "?-{known}" }
  var lines = List<Text>()
  for i in 1..ends.size {
    (start, end) = (wording.time_of_day(ends[i - 1]), wording.time_of_day(ends[i]))
    if ends[i] == to {
      lines.push("Ada {if is_waking { "up" } else { "slept" }} {range}")
    } else if i % 2 == 1 and has_ranges {
      lines.push("Ada {start}-{end}")
    } else if i % 2 == 1 {
      if start != known { lines.push("Ada asleep {start}") }
      if end != known { lines.push("Ada woke {end}") }
    }
  }

  is_supplied = is_waking and dads_way is some(:as_range | :with_length | :by_its_ends)
  if is_supplied and dads_way is some(way) { lines.push(account(way, from + slip, to)) }
  ada = chart_of(on_monday(lines)).babies[0].lane
  unknown = ada.known().gaps_in(Span { from: seven_pm, to: six_am })
  if is_supplied {
    expect unknown.spans.is_empty() and ada.gaps.is_empty()
  } else if is_waking {
    expect pairs(unknown) == [(from, to)] and ada.gaps.map(gap => gap.span) == unknown.spans
  } else {
    // The waking on the sleep's unknown side has lost an end too.
    expect pairs(unknown) == [if is_end_unknown { (from, ends[4]) } else { (woke, to) }]
  }
}

test "a sleep whose other half is lost is no more sure, and has no more wakings, than the notes say" (
  baby: log.Baby,
  before_midnight: Fives,
  lost_for: Fives,
  is_end_lost: Bool,
  is_one_sleep: Bool,
) {
  // One baby's longest sleep has a known half and a lost one, or else a short waking parts them.
  seam = seven_pm + 6 * 60 - 5 * before_midnight
  pause = if is_one_sleep { 0 } else { 25 }
  lost = 25 + 5 * lost_for
  (first, second) = if is_end_lost {
    (
      "19:00-{wording.time_of_day(seam)}, {wording.time_of_day(seam + pause)}-?",
      "{wording.time_of_day(seam + pause + lost)}-04:00",
    )
  } else {
    (
      "21:00-{wording.time_of_day(seam - pause - lost)}, ?-{wording.time_of_day(seam - pause)}",
      "{wording.time_of_day(seam)}-07:00",
    )
  }

  others = baby_names.filter(name => name != baby_names[baby]).join(" and ")
  chart = chart_of(on_monday([
    "{others} 19:00-07:00",
    "{baby_names[baby]} slept {first}, slept {second}",
  ]))

  expect nights.nights_of(chart)[0].is_sure == not is_one_sleep
  woke = wakings.wakings_of(chart).filter(waking => waking.baby == baby).map(waking => waking.at)
  expect woke.has(seam) == (is_end_lost and not is_one_sleep)
}

test "a sleep that was forgotten at night is unknown, and not awake" {
  lines = on_monday(["all 7-11pm", "all 5-7am"])
  expect chart_of(lines).babies.all(baby => {
    baby.lane.awake.spans.is_empty() and shown_gaps(baby.lane) == ["4/1 23:00 to 5/1 5:00"]
  })

  expect longest_sleeps(lines) == ["4 Jan at least 4h 00m 19:00–23:00"]
}

test "a night is still sure if its gap is written as a waking, or has only 3 hours" {
  expect longest_sleeps(on_monday(["all 7-11pm", "all up 11pm-5am", "all 5-7am"]))
    == ["4 Jan 4h 00m 19:00–23:00"]
  expect longest_sleeps(on_monday(["all 7-11pm", "all 2-7am"])) == ["4 Jan 5h 00m 02:00–07:00"]
}

type GapStart = Int where 0 <= it < 24 * 12

type GapLength = Int where 1 <= it <= 6 * 12

test "a gap is awake unless over 3 hours of it are at night and it isn't written as a waking" (
  start: GapStart,
  length: GapLength,
  is_fed: Bool,
) {
  from = monday * 1440 + 5 * start
  to = from + 5 * length
  (woke, settled) = (wording.time_of_day(from), wording.time_of_day(to))
  at_night = List.filled_by(to - from, i => (from + i) % 1440 / 60).count(it => it >= 22 or it < 6)
  (waking, is_whole) = each(
    ("", false),
    ("Ada woke {woke}, asleep {settled}", false),
    ("Ada up {woke}-{settled}", true),
    ("Ada awake {woke} for {to - from} min", true),
  )

  ada = chart_of([
    dated_line(from - 60, false, "Ada {range_text(from - 60, from)}"),
    dated_line(from, false, waking),
    dated_line(
      from + 2,
      false,
      if is_fed { "Ada fed {wording.time_of_day(from + 2)}" } else { "" },
    ),
    dated_line(to, false, "Ada {range_text(to, to + 60)}"),
  ]).babies[0].lane
  slept = [(from - 60, from), (to, to + 60)].list()
  if at_night > 180 and not is_whole {
    expect picture(ada) == [slept, [], [(from, to)]]
  } else {
    expect picture(ada) == [slept, [(from, to)], []]
  }
}

test "each part of a gap at night is judged by itself, if a waking is noted in it" {
  (noted, gaps): (Str, List<Text>) = each(
    ("Ada still awake 2am", []),
    ("Ada still awake 11:30pm", ["4/1 23:30 to 5/1 5:00"]),
    ("Ada still asleep 2am", ["4/1 23:00 to 5/1 5:00"]),
    ("Ada woke 11pm, asleep 2am\nDad: Ada woke 2am, asleep 5am", []),
    ("Ada up 11pm-5am\nAda still awake 11:30pm", []),
  )

  ada = chart_of(on_monday(["Ada 7-11pm", noted, "Ada 5-7am"])).babies[0].lane
  expect shown_gaps(ada) == gaps
  expect ada.known().minutes_in(Span { from: seven_pm, to: seven_pm + 720 })
    == 720 - ada.gaps.sum(gap => gap.span.length())
}
