// A length after a time, rough or exact: whose it is, and when it's only a remark.
import sim
import ./note_helpers { after_plain_day, entries, figures_of, on_monday, problems, sleeps }
import ./note_parts { Quantity, feeds_told, rough_quantities }

test "the hours that a baby had slept aren't the length of her waking" {
  expect entries(["Ada down 7pm", "Ada woke 6am 11h sleep"])
    == ["Ada fell asleep Mon 4 Jan 19:00", "Ada woke Tue 5 Jan 06:00"]
  expect entries(["Ada down 1pm 45 min nap"]) == ["Ada slept Mon 4 Jan 13:00 to 13:45"]
}

const wakings_told: [Str] = [
  "Ada woke 6am",
  "all up at 06:00",
  "6am Ada woke",
  "Ada 6am awake",
  "Ada woke and fed 6am",
  "Ada down 7pm woke 6",
]

const lengths_told: [Str] = ["11h", "45 min", "1h30", "10.5 hours", "1h 20m", "for 2 hrs"]

const words_for_sleep: [Str] = ["sleep", "nap", "of sleep", "asleep", "Slept", "zzz"]

test "a length with a word for a sleep changes nothing after a waking, unlike a sleep" {
  (start, own) = (each(wakings_told), each(lengths_told))
  remark = "{own} {each(words_for_sleep)}"
  for end in ["", ", fed 7am", " fed 7am", " nap 9-10am", " (good)"] {
    // With no comma, a verb that follows its time would go with the next entry's.
    if start is "6am Ada woke" | "Ada 6am awake" and end.starts_with(" ") { continue }
    expect entries([start + end]) is not none
    expect entries(["{start} {remark}{end}"]) == entries([start + end])
  }

  nap = "Ada nap 9am {own}"
  expect entries(["Ada woke 6am {own}"])?.first()?.contains("was awake") == true
  for joint in [", ", " "] {
    expect entries(["Ada woke 6am{joint}9am {own} nap"]) == entries(["Ada woke 6am", nap])
  }
}

test "a word for a sleep after a waking's length can still begin the next entry" {
  next = each("asleep 2:30am", "down again at 2:30am")
  expect sleeps(on_monday(["Ada 7pm-6am", "Ada up 2am for 30 min {next}"]))
    == ["4/1 19:00 to 5/1 2:00", "5/1 2:30 to 5/1 6:00"]
}

test "a length with a word for a sleep changes nothing after a feed" {
  (length, word) = (each(lengths_told), each(words_for_sleep))
  for start in ["Ada fed 2am", "all DF 22:30", "2am Ada fed", "Ada down 7pm fed 2 120ml"] {
    for slept in [length, "3-4h"] {
      expect entries(["{start} {slept} {word}, up 7am"]) == entries(["{start}, up 7am"])
    }
  }
}

test "a rough length slept is a remark after a waking, and an exact one is still a sleep's own" {
  expect entries(["Ada woke 6am 10-11h sleep"]) == entries(["Ada woke 6am"])
  expect entries(["Ada fed and down 7pm 11h sleep"]) == entries(["Ada fed and slept 7pm-6am"])
}

test "a waking with a rough length is listed, and puts its night in doubt" {
  lines = after_plain_day(["Ada up 11pm for 1-2 hours"])
  expect problems(lines).map(problem => problem.0) == [6]
  expect figures_of(lines).0 == ["12h 00m (a waking wasn't read)"]
}

const sleeps_and_wakings: [Str] = [
  "Ada up 11pm#", "Ada nap 1pm#, fed 3pm", "Ada fed 6pm, down 7pm# fed 11pm", "Wakings:\nAda 2am#",
  "Ada 7pm-7am (up 2am#)", "Ada fed and down 7pm#",
]

test "a feed's rough length is skipped, and a sleep's or a waking's is listed" (
  low: Quantity,
  high: Quantity,
) {
  (form, other) = (sim.one_of(feeds_told), sim.one_of(sleeps_and_wakings))
  word = sim.one_of(["min", "h", "hours"])
  for length in rough_quantities(low, high, word) + [" for {low} - {high} {word}"] {
    for (written, is_feed) in [(form, true), (other, false)] {
      // After a comma, it's the length of whichever entry follows in its clause.
      if written.contains("# ") and length.has(',') { continue }
      line = written.replace("#", length)
      meant = if is_feed { entries([form.replace("#", "")]) } else { none }
      expect (line, entries([line])) == (line, meant)
    }
  }
}

test "a rough length belongs to the verb beside it, and a rough count isn't a time" {
  expect entries(["Ada up 2am, fed 10-15 min, asleep 2:30"]) == entries(["Ada up 2am, asleep 2:30"])
  expect entries(["Ada down 7pm, 10-15 min feed at 11pm"]) == entries(["Ada down 7pm, fed 11pm"])
  line = each(
    "Ada fed 2am, slept 3-4 hours",
    "Ada fed 11pm, 1-2 hours awake from 2am",
    "Ada up 1-2 hours from 11pm",
    "Ada 7pm-7am (up 1-2 hours)",
    "Ada 7pm-7am, woke 2-3 times",
  )
  expect entries([line]) is none
}
