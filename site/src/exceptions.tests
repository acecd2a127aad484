// "All but Cleo", and when she has the sleep after all.
import sim
import ./note_helpers {
  asleep_a_day, baby_names, chart_of, daytime, entries, longest_sleeps, nights_noted, notes_of,
  on_monday, shown_all, sleeps,
}
import ./note_parts { Setting, clock_time, doings, excepting }
import ./wording

test "a baby who's left out of all gets no entry" {
  line: Str = each(
    "all but Cleo nap 1-2:30pm",
    "everyone except Cleo nap 1-2:30pm",
    "all napped apart from Cleo 1-2:30pm",
    "all nap 1-2:30pm except Cleo",
    "all nap 1-2:30pm, not Cleo",
    "1-2:30pm all three, but Cleo, asleep",
  )

  chart = chart_of(on_monday([line]))
  expect chart.babies.map(baby => shown_all(baby.lane.asleep))
    == [["4/1 13:00 to 4/1 14:30"], ["4/1 13:00 to 4/1 14:30"], []]
  expect chart.shared.spans.is_empty()
  expect notes_of(on_monday([line])).facts.map(fact => fact.baby) == [0, 1]
}

test "a baby who's left out of a waking sleeps on" {
  lines = on_monday(["all 7pm-6am", "all but Ben up 2-2:30am"])
  expect sleeps(lines, baby: 1) == ["4/1 19:00 to 5/1 6:00"]
  expect chart_of(lines).babies.map(baby => shown_all(baby.lane.awake))
    == [["5/1 2:00 to 5/1 2:30"], [], ["5/1 2:00 to 5/1 2:30"]]
  expect longest_sleeps(lines) == ["4 Jan 7h 00m 19:00–02:00"]
}

test "a line that has all, and a name with no time, isn't read" {
  notes = notes_of(on_monday(["all nap 1-2:30pm (Cleo awake)"]))
  expect notes.facts.is_empty() and notes.problems.map(problem => problem.line) == [3]
}

const words_for_all: [Str] = ["all", "Everyone", "everybody", "babies", "triplets", "all three"]

type Order = who_verb_time | who_time_verb | time_who_verb

type Part = Int where 0 <= it < 3

// Writes an entry for all, with `extra` after any of its three parts.
data Layout { order: Order, extra_after: Part, setting: Setting }

fn Layout.line(self, doing: (Str, Str), who: Str, extra: Str) -> Text {
  (verb, time) = doing
  var parts: List<Text> = match @order {
    :who_verb_time => [who, verb, time]
    :who_time_verb => [who, time, verb]
    :time_who_verb => [time, who, verb]
  }

  if not extra.is_empty() {
    parts[max(@extra_after, if @order == :time_who_verb { 1 } else { 0 })] += match @setting {
      :bare => " {extra}"
      :commas => ", {extra},"
      :brackets => " ({extra})"
    }
  }

  parts.join(" ")
}

test "leaving babies out of all is the same as naming the others" (
  layout: Layout,
  first: log.Baby,
  second: log.Baby,
) {
  // In "all 2-2:30am but Ben up" the verb could be Ben's, and after a comma it's an aside.
  if layout.order == :who_time_verb and layout.extra_after == 1 and layout.setting != :brackets {
    return
  }

  left_out = Set.of([first, second]).keys().map(baby => baby_names[baby])
  others = baby_names.filter(name => not left_out.has(name))
  doing = sim.one_of(doings)
  line = layout.line(
    doing,
    sim.one_of(words_for_all),
    "{sim.one_of(excepting)} {left_out.join(" and ")}",
  )
  expect entries([line]) is not none
  expect entries([line]) == entries([layout.line(doing, others.join(" and "), "")])
}

const mentions: [Str] = ["", "awake", "still up", "didn't", "was out with Dad", "skipped it"]

test "all with a name in any other way is listed as not read" (layout: Layout, baby: log.Baby) {
  mention = "{baby_names[baby]} {sim.one_of(mentions)}"
  line = layout.line(sim.one_of(doings), sim.one_of(words_for_all), mention)
  expect entries([line]) is none
}

test "a heading can be the all, and can leave a baby out" {
  lines: List<Str> = each(
    ["All but Cleo:", "nap 1-2pm"],
    ["All:", "nap 1-2pm except Cleo"],
    ["All:", "1-2pm (not Cleo)"],
  )

  expect entries(lines) == entries(["Ada and Ben nap 1-2pm"])
  expect entries(["All:", each("nap 1-2pm (Cleo awake)", "Naps except Cleo:")]) is none
}

test "with a baby called A, the word a isn't a name beside all" {
  line: Str = each("all had a nap 1-2pm except B", "all but b nap 1-2pm (a good one)")
  notes = notes_of(["Babies: A, B, C", line])
  expect notes.facts.map(fact => fact.baby) == [0, 2]
}

test "a baby who's excepted for a waking has the rest of the sleep" {
  lines = on_monday([
    each(
      "all 7pm-6am but Cleo up 2-2:30am",
      "all slept 7pm-6am except Cleo woke 2am, asleep 2:30am",
      "all slept 7pm-6am, except Cleo who woke 2-2:30am",
      "all slept 7pm-6am except Cleo, who woke 2-2:30am",
      "all slept 7pm-6am except Cleo, Cleo up 2-2:30am",
      "all 7pm for 11h (but Cleo up 2 for 30 min)",
      "19:00-06:00 all asleep but Cleo up 02:00-02:30",
    ),
  ])

  expect sleeps(lines, baby: 2) == ["4/1 19:00 to 5/1 2:00", "5/1 2:30 to 5/1 6:00"]
  expect longest_sleeps(lines) == ["4 Jan 7h 00m 19:00–02:00"]
}

expect sleeps(on_monday(["all nap 1-2:30pm except Cleo woke 1:45pm"]), baby: 2)
  == ["4/1 13:00 to 4/1 13:45"]

test "each exception to a sleep is judged by itself" {
  expect entries(["all 7pm-6am but Ben up 1-1:30am, not Cleo"])
    == entries(["Ada and Ben 7pm-6am", "Ben up 1-1:30am"])
  expect entries(["all 7pm-6am except Ben and Cleo, Ben up 1-1:30am, Cleo up 6:30am"])
    == entries(["Ada and Ben 7pm-6am, Ben up 1-1:30am, Cleo up 6:30am"])
  expect entries(["all nap 1-2pm but Ben woke 1:30, all 7pm-6am but Cleo up 2-2:30"])
    == entries(["all nap 1-2pm", "Ben woke 1:30", "all 7pm-6am", "Cleo up 2-2:30"])
}

test "any other exception leaves the baby without the sleep" {
  line: Str = each(
    "all nap 1-2:30pm except Cleo awake 1-2:30pm",
    "all 7pm-6am but Cleo still awake 8pm",
    "all but Cleo 7pm-6am, Cleo up 2-2:30am",
    "all but Cleo 7pm-6am, but Cleo up 2-2:30am",
    "all 7pm-6am but Cleo up until 8pm",
    "all 7pm-6am but Cleo fed 7pm, up 2-2:30am",
    "all 7pm-6am but Cleo fed until 8pm",
    "all 7pm-6am but Cleo fed and down 8pm",
    "all down 7pm but Cleo fed 2am",
    "all down 7pm but Cleo up 2-2:30am",
    "all nap 1-2pm but Cleo refused, Cleo crying 1:30pm",
    "all nap 1-2pm, but Cleo refused, Cleo crying 1:30pm",
    "all nap 1-2pm except Cleo, woke 1:30pm",
    "all nap 1-2pm except Cleo, all up 1:30pm",
  )

  expect sleeps(on_monday([line]), baby: 2).is_empty()
}

expect entries(["7pm-6am all asleep but Cleo up 6:30am"]) is none

// Sleeps for all, each as its start and its length in quarters of an hour.
const whole_sleeps: [(Int, Int)] = [
  (19 * 60, 44),
  (22 * 60, 40),
  (30, 20),
  (9 * 60, 3),
  (13 * 60, 6),
  (17 * 60, 2),
]

// What an excepted baby's own entry may say, and whether it begins with a waking or a feed.
const own_entries: [(Str, Bool)] = [
  ("up <->", true),
  ("who woke <, asleep >", true),
  ("awake < for 10 min", true),
  ("woke <", true),
  ("crying <-?", true),
  ("woke and fed <", true),
  ("still awake <", false),
  ("still up <->", false),
  ("up until <", false),
  ("up ?-<", false),
  ("fed <, up >", true),
  ("asleep <", false),
  ("slept <->", false),
  ("fed <", true),
  ("who fed <->", true),
  ("dream feed <", true),
  ("fed and down <", false),
  ("fed until <", false),
]

test "an exception costs a baby the sleep unless she woke or fed within it" (
  first: log.Baby,
  second: log.Baby,
  has_comma: Bool,
  has_half: Bool,
) {
  exception = sim.one_of(excepting)
  (from, quarters) = sim.one_of(whole_sleeps)
  to = from + 15 * quarters
  for woke in [from - 15, from, from + 1, from + 15 * Sim.below(quarters), to - 1, to, to + 15] {
    (entry, is_waking) = sim.one_of(own_entries)
    excepted = Set.of([first, second]).keys().map(baby => baby_names[baby])
    others = baby_names.filter(name => not excepted.has(name)).join(" and ")
    range = "{clock_time(from, has_half)}-{clock_time(to, true)}"
    own = "{excepted.join(" and ")} "
      + entry.replace("<", clock_time(woke, has_half)).replace(">", clock_time(woke + 10, has_half))
    found = entries(["all slept {range}{if has_comma { "," } else { "" }} {exception} {own}"])
    expect found is not none
    if is_waking and from < woke < to {
      expect found == entries(["all slept {range}", own])
    } else {
      expect found == entries(["{others} slept {range}, {own}"])
    }
  }
}

test "a baby who's excepted for a feed with an amount has the rest of the sleep" {
  lines = on_monday(daytime + ["all 7pm-7am but Cleo fed 2am {each("3-4oz", "- 120")}"])
  expect nights_noted(lines).map(wording.feeds_of) == ["1 feed in 1 round"]
  expect longest_sleeps(lines) == ["4 Jan 7h 00m 19:00–02:00"]
  expect asleep_a_day(lines) == ["14h 00m", "14h 00m", "13h 30m"]
}
