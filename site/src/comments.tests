// Which comments are read, in brackets or after a "#".
import ./note_helpers { entries, longest_sleeps, on_monday }
import ./note_parts { sleeps_told }

test "a waking in brackets breaks the sleep" {
  line: Str = each("all 7pm-6am (up 2-3am)", "all down 7pm :( woke 2am, asleep 3am, up 6am")
  expect longest_sleeps(on_monday([line])) == ["4 Jan 7h 00m 19:00–02:00"]
}

const timed_wakings: [Str] = [
  "up 2-2:30am", "woke 2am, asleep 2:30am", "awake 02:00 for 30 min", "Ada up 2-2:30am",
  "crying 2am-?", "woke twice",
]

const not_wakings: [Str] = [
  "woke happy", "up for 20 min", "2 in the car", "fed 2am", "Ben nap 1-2pm", "didn't wake once",
]

test "a waking is read the same in a comment, and other comments are skipped" {
  (start, waking, other) = (each(sleeps_told), each(timed_wakings), each(not_wakings))
  for setting in [" (?)", " # ?", " (?", " :( ?", " :-( ?"] {
    expect entries([start + setting.replace("?", waking)]) == entries(["{start}, {waking}"])
  }

  if start.starts_with("all") and other.contains("Ben") { return }
  expect entries(["{start} ({other})"]) == entries([start])
  expect entries(["{start} :( fed 2am"]) == entries(["{start} fed 2am"])
}

test "a comment that only sounds like a baby's timed waking is skipped" {
  comment = each("didn't wake till 6", "Dad up at 5", "cried for 10", "woke after 40")
  expect entries(["Ada 7pm-6am ({comment})"]) == entries(["Ada 7pm-6am"])
}

test "a comment that names a baby is only read beside all, or if it's a waking" {
  expect entries(["all nap 1-2pm # not Cleo"]) == entries(["Ada and Ben nap 1-2pm"])
  expect entries(["all down 7pm (Cleo 7:30), up 6am"])
    == entries(["all down 7pm, Cleo 7:30, all up 6am"])
  expect entries(["all down 7pm (not Cleo) up 6am"]) == entries(["Ada and Ben down 7pm, up 6am"])
  expect entries(["all nap 1-2pm (not long, 2 in the car)"]) == entries(["all nap 1-2pm"])
  expect entries(["Ada nap 1-2pm (Ben down 3pm)"]) == entries(["Ada nap 1-2pm"])
  expect entries(["Ada nap 1-2pm (Ben woke 3pm)"]) == entries(["Ada nap 1-2pm", "Ben woke 3pm"])
  expect entries([each("all nap 1-2pm # Cleo awake", "all down 7pm (Cleo) up 6am")]) is none
}
