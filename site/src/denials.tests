// A sleep that's said not to have happened.
import ./chart { Chart }
import ./note_helpers { entries, longest_sleeps, notes_of, on_monday, problems, sleeps }
import ./note_parts { doings }

test "a nap that didn't happen isn't counted" {
  line: Str = each(
    "Cleo nap 1-2pm, didn't sleep",
    "Cleo nap 1-2pm (no sleep)",
    "Cleo nap 1-2pm - refused",
    "Cleo down 1pm but wouldn't settle",
  )

  notes = notes_of(on_monday(["Ada and Ben nap 1-2pm", line]))
  expect notes.problems.map(problem => problem.line) == [4]
  expect notes.facts.map(fact => fact.baby) == [0, 1]
  expect Chart.of(notes.log())?.shared.spans == []
}

test "a remark that doesn't deny the sleep leaves its line alone" {
  lines = on_monday([
    "Ada nap 1-2pm, refused bottle",
    "Ada 7pm-6am, didn't wake",
    "Ben 7pm-6am, didn't sleep well",
    "Cleo down 7pm, woke 2am, wouldn't settle, asleep 3:30am, woke 6am",
  ])

  expect sleeps(lines)[0] == "4/1 13:00 to 4/1 14:00"
  expect longest_sleeps(lines) == ["4 Jan 7h 00m 19:00–02:00"]
}

test "a denial is heard among other remarks and entries" {
  line: Str = each(
    "Cleo nap 1-2pm in the cot, Didn’t sleep!",
    "Cleo nap 1-2pm (cot), didnt sleep - teething",
    "Cleo nap 1-2pm (no sleep, teething)",
    "Cleo nap 1-2pm, no nap, fed 2:30pm",
    "Ada nap 1-2pm (failed) Ben nap 2-3pm",
    "Cleo woke 2am (wouldn't settle) down 3am (refused)",
    "all nap 1-2pm, nobody slept but Cleo",
    "all nap 1-2pm (Cleo 1:30-2pm) # failed",
    "4 Jan 13:00 Cleo down failed",
    "Cleo down noon (wouldn't settle, 3 tries)",
  )

  expect entries([line]) is none
}

test "a denial of something else isn't one of the sleep" {
  line: Str = each(
    "Ada nap 1-2pm bottle refused",
    "Ada nap 1-2pm bottle, refused",
    "Ada nap 1-2pm, bottle - refused",
    "Ada nap 1-2pm, Ben didn't sleep",
    "Ada nap 1-2pm Ben didn't sleep",
    "Ada nap 1-2pm (Ben nap 1-2pm, refused)",
    "Ada nap 1-2pm then wouldn't settle",
    "all nap 1-2pm except Ben and Cleo - refused",
    "all nap 1-2pm (not Ben or Cleo) (no sleep)",
  )

  expect entries([line]) == entries(["Ada nap 1-2pm"])
}

const denying: [Str] = [
  "didn't sleep", "did not sleep", "didn't nap", "did not nap", "wouldn't sleep", "would not sleep",
  "wouldn't settle", "would not settle", "never slept", "nobody slept", "no sleep", "no nap",
  "refused", "failed",
]

const set_off_by: [Str] = [", ?", " - ?", " but ?", " (?)", " ?", " # ?"]

type Noted = whole_sleep | falling_asleep | other

const before_remarks: [(Str, Noted)] = [
  ("nap 1-2pm", :whole_sleep),
  ("slept 19:00-06:00", :whole_sleep),
  ("nap 1pm for 45 min", :whole_sleep),
  ("down 1pm", :falling_asleep),
  ("bed 7", :falling_asleep),
  ("nap 1pm-?", :falling_asleep),
  ("woke 2am, asleep 3am", :falling_asleep),
  ("down 7pm, woke 2am", :other),
  ("up 2-3am", :other),
  ("up until 9pm", :other),
  ("slept until 2am", :other),
  ("still asleep 3am", :other),
  ("nap 1-2pm, fed 2:30pm", :other),
]

test "a line is left out just when a remark denies its sleep" {
  (is_for_all, says_more, goes_on) = (each(false, true), each(false, true), each(false, true))
  (said, noted) = each(before_remarks)
  start = "{if is_for_all { "all" } else { "Cleo" }} {said}"
  remark = each(denying) + if says_more { " today" } else { "" }
  for setting in set_off_by {
    end = if goes_on and not setting.has('#') { ", Ada fed 4pm" } else { "" }
    is_denied =
      not says_more and (noted == :whole_sleep or (noted == :falling_asleep and end.is_empty()))
    found = entries([start + setting.replace("?", remark) + end])
    expect (found is none) == is_denied
    expect is_denied or found == entries([start + end])
  }
}

test "a sleep that's denied before its time isn't counted" {
  line: Str = each("Ada can't sleep 1-2am", "Ada wasn’t asleep 7pm", "Ada missed nap 1-2pm")
  expect problems(on_monday([line])) == [(3, :unclear)]
}

const auxiliaries: [Str] = [
  "is", "was", "are", "were", "do", "does", "did", "has", "have", "had", "ca", "could", "wo",
  "would",
]

test "no negative before a time makes a sleep, a waking or a feed" {
  who = each("all", "Ada")
  (verb, time) = each(doings)
  negatives = auxiliaries.flat_map(it => ["{it}n't", "{it}n’t", "{it}nt", "{it} not"])
    + ["cannot", "missed", "failed", "fought", "fighting", "refuses", "refusing", "trying to"]
  for negative in negatives { expect entries(["{who} {negative} {verb} {time}"]) is none }
}
