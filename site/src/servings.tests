// Each baby's amount after a feed of all.
import sim
import ./note_helpers { baby_names, entries, notes_of, on_monday, problems, shown }
import ./note_parts { Quantity, Setting, excepting }

test "a feed of all can give each baby's amount" {
  lines = on_monday([
    "all fed 6pm, Ada 90ml, Ben 120ml, Cleo 100ml",
    "all fed 2am (Ada 90, Ben 120)",
    "all fed 5am (Cleo refused)",
  ])

  expect problems(lines) == [(5, :all_and_name)]
  babies = notes_of(lines).log().babies
  expect babies.all(baby => baby.feeds.map(it => shown(it.at)) == ["4/1 18:00", "5/1 2:00"])
}

test "amounts can come first, or be compared" {
  line: Str = each(
    "all fed 6pm, 90ml Ada, 4oz for Ben and Cleo",
    "all fed 6pm, Ada 90ml, but Cleo only 30ml",
    "all fed 6pm, Ada 90ml but",
  )
  expect entries([line]) == entries(["all fed 6pm"])
}

test "an amount doesn't lend its baby to the next entry" {
  expect entries(["all fed 6pm, Ada 90ml, Ben down 7pm"]) == entries(["all fed 6pm, Ben down 7pm"])
  expect entries(["all fed 6pm Ada 90ml Ben down 7pm"]) == entries(["all fed 6pm, Ben down 7pm"])
  expect entries([
    each("all fed 6pm Ada 90ml all down 7pm", "18:00 all fed, Ada 90ml all down 7pm"),
  ]) == entries(["all fed 6pm, all down 7pm"])
  expect entries(["all fed 6pm, Ada 90ml, not Cleo"]) == entries(["Ada and Ben fed 6pm"])
  expect entries(["all fed and down 7pm - Ada 90ml", "all up 6am"])
    == entries(["all fed and down 7pm", "all up 6am"])
  expect entries(["All:", "Feeds:", "6pm (Ada 90)"]) == entries(["all fed 6pm"])
  expect entries(["all fed 6pm, down 7pm, Ada 90ml"]) == entries(["all fed 6pm, down 7pm"])
}

test "a name with an amount can still have a time of its own" {
  own: Str = each(
    ", Cleo 6:30 100ml",
    ", Cleo 100ml at 6:30",
    ", 6:30 Cleo 100ml",
    " (Cleo 6:30)",
    " (Cleo 6.30)",
    " (Cleo 1830)",
  )

  expect entries(["all fed 6pm{own}"]) == entries(["all fed 6pm, Cleo fed 6:30pm"])
  expect entries(["all fed 6pm Ada 90ml Ben 120ml down 7pm"])
    == entries(["all fed 6pm, Ada and Ben down 7pm"])
}

test "a number is still a time where it can't be an amount" {
  expect entries([each("all fed 6pm, Cleo 7", "all fed 6pm (Cleo at 7)", "all fed 6pm # Cleo 7")])
    == entries(["all fed 6pm, Cleo fed 7pm"])
  expect entries(["all fed 6pm, down 7pm (Cleo 8)"])
    == entries(["all fed 6pm, down 7pm, Cleo down 8pm"])
}

test "any other name after all is still refused" {
  line: Str = each(
    "all fed 6pm, Ada 90",
    "all fed 6pm # Ada 90",
    "all fed 6pm, Ada 90ml, Ben",
    "all fed 6pm, Ada 90ml and Ben",
    "all fed 6pm, Ada fussy Ben 90ml",
    "all fed 6pm (Ada 90, Cleo refused)",
    "all fed 6pm, Ada refused 90ml",
    "all fed 6pm, Ada 20 min",
    "all fed 6pm, down 7pm, Ada 90ml still awake",
    "all nap 1-2pm, Ada 90ml",
  )

  expect problems(on_monday([line])) == [(3, :all_and_name)]
}

const feeds_of_all: [Str] = [
  "all fed 6pm", "18:00 everyone fed", "all but Ben fed 2am", "all up 2am, fed 2:10",
  "all bottles 6-6:30pm", "triplets fed 2am, 5am",
]

const amounts_written: [Str] = [
  "? #ml", "?: # ml", "? took #.5oz", "? - # oz formula", "? (#ml)", "? (#)", "? and Ada #ml",
]

// These are only amounts in brackets.
const amounts_in_brackets: [Str] = ["? #", "?: #.5"]

const after_amounts: [Str] = [
  "",
  ", down 7pm",
  ", Ben down 7pm",
  ", all down 7pm",
  ", Cleo fed 6:30pm 90ml",
  ", all hungry",
]

// Each is a baby and her amount.
type Servings = List<(log.Baby, u8)> where 1 <= it.size <= 3

test "amounts after a feed of all only feed an excepted baby, and any other name is refused" (
  servings: Servings,
  setting: Setting,
) {
  (start, end) = (sim.one_of(feeds_of_all), sim.one_of(after_amounts))

  // In "all up 2am, fed 2:10 Ada 90ml", the feed is Ada's own.
  if setting == :bare and start.has(',') { return }
  ways = if setting == :brackets { amounts_written + amounts_in_brackets } else { amounts_written }
  var remarks = servings.map(((baby, number)) => {
    sim.one_of(ways).replace("?", baby_names[baby]).replace("#", "{number}")
  })

  // The feed that leaves Ben out is his too if he has an amount.
  is_ben_fed = any i, (baby, number) in servings {
    baby == 1 and (number > 0 or remarks[i].contains(".5"))
  }

  with_ben = entries([start.replace(" but Ben", "")]) else []
  for is_refused in [false, true] {
    if is_refused { remarks.push("Cleo asleep") }
    listed = match setting {
      :bare => " {remarks.join(" ")}"
      :commas => ", {remarks.join(", ")}"
      :brackets => " ({remarks.join(", ")})"
    }

    if is_refused {
      expect entries([start + listed]) is none
    } else {
      plain = entries([start + end]) else panic("the line isn't read without its amounts")
      rest = plain[entries([start])?.size else 0..]
      expect entries([start + listed + end]) == if is_ben_fed { with_ben + rest } else { plain }
    }
  }
}

test "a rough amount is one baby's amount after a feed of all" (low: Quantity, high: Quantity) {
  for form in [", Ada #, Ben #", " (Ada #)", " except Cleo #", " but Cleo (only #)"] {
    for amount in ["{low}-{high}oz", "{low} 1/2 oz"] {
      expect entries(["all fed 6pm" + form.replace("#", amount)]) == entries(["all fed 6pm"])
    }
  }
}

test "a rough amount from zero doesn't make the reader panic" {
  expect entries(["all fed 6pm (90) {each("0-4oz", "24-4oz")} Ada"]) == entries(["all fed 6pm"])
}

test "a baby who's excepted for her amount was fed with the rest" {
  expect entries([each("all fed 6pm except Cleo 60ml", "all fed 6pm but Cleo only 30ml")])
    == entries(["all fed 6pm"])
  expect entries([each("all fed 6pm except Cleo", "all fed 6pm except Cleo 0ml")])
    == entries(["Ada and Ben fed 6pm"])
}

const own_amounts: [Str] = ["#ml", "only # ml", "(#oz)", "who had #ml", "- #ml formula", "only (#)"]

const volumes: [(Str, Bool)] = [
  ("0", false), ("00", false), ("0.0", false), ("0.5", true), ("4", true), ("120", true),
]

test "an excepted baby is fed with the rest just when her amount is above zero" (
  first: log.Baby,
  second: log.Baby,
) {
  excepted = Set.of([first, second]).keys().map(baby => baby_names[baby]).join(" and ")
  (number, is_fed) = sim.one_of(volumes)
  (left_out, amount) =
    ("{sim.one_of(excepting)} {excepted}", sim.one_of(own_amounts).replace("#", number))
  for (line, meant) in [
    ("all fed 6pm {left_out} {amount}", "? fed 6pm"),
    ("all fed 6pm 90ml, {left_out} {amount}", "? fed 6pm"),
    ("all {left_out} fed 6pm, {excepted} {amount}", "? fed 6pm"),
    (
      "all fed 2pm, fed 6pm {left_out} {amount}, all down 7pm",
      "all fed 2pm, ? fed 6pm, all down 7pm",
    ),
  ] {
    found = entries([line])
    expect found is not none
    expect found == entries([meant.replace("?", if is_fed { "all" } else { "all {left_out}" })])
  }
}

test "an amount gives an excepted baby just the feed, and only if she has no time of her own" {
  (line, meant): (Str, Str) = each(
    ("all fed 6pm (except Cleo 60ml)", "all fed 6pm"),
    ("all fed 6pm (but Cleo only 30)", "all fed 6pm"),
    ("all fed 6pm except Cleo (only 30ml)", "all fed 6pm"),
    ("all fed 2pm, 6pm except Cleo 60ml", "all fed 2pm, 6pm"),
    ("Feeds:\nall 6pm but Cleo only 30ml", "all fed 6pm"),
    ("all fed 6pm except Cleo, 60ml", "Ada and Ben fed 6pm"),
    ("all fed 6pm except Ben and Cleo, Ben 0ml, Cleo 60ml", "Ada and Cleo fed 6pm"),
    ("all fed 6pm except Ben and Cleo, Ben 60ml Cleo 0ml", "Ada and Ben fed 6pm"),
    ("all fed 6pm except Cleo, 60ml Cleo", "all fed 6pm"),
    ("all fed 2pm except Cleo, 6pm, Ada 90ml", "Ada and Ben fed 2pm, 6pm"),
    ("all but Cleo fed 6pm 90ml", "Ada and Ben fed 6pm"),
    ("all fed 6pm except Cleo 60ml at 6:30", "Ada and Ben fed 6pm, Cleo fed 6:30pm"),
    ("all fed 6pm except Cleo 6:30, Cleo 60ml", "Ada and Ben fed 6pm, Cleo fed 6:30pm"),
    ("all fed and down 7pm except Cleo 60ml", "Ada and Ben fed and down 7pm, Cleo fed 7pm"),
    ("all fed 6pm except Cleo 60ml, down 7pm", "all fed 6pm, Ada and Ben down 7pm"),
    ("all down 7pm except Cleo 60ml", "Ada and Ben down 7pm"),
  )

  expect entries([line]) is not none and entries([line]) == entries([meant])
}
