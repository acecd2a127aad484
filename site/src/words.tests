import sim
import ./note_helpers { baby_names, chart_of, entries, notes_of, on_monday, problems }
import ./note_parts { doings }
import ./pieces { pieces_of }

fn guess(lines: [Str]) -> List<Text> { guess_names(lines.map(pieces_of)) }

test "names are found wherever a line puts them" {
  expect guess(["Sam: Zoë asleep 7pm", "2am fed Ben 90ml", "Cleo: 1-2pm"]) == ["Zoë", "Ben", "Cleo"]
  expect guess(["all but Ada 1-2pm", "all 3-4pm except for Ben", "all 5-6pm, apart from Cleo"])
    == ["Ada", "Ben", "Cleo"]
  expect guess(["A, B & C down 7pm"]) == ["A", "B", "C"]
  expect guess(["Ada:", "1-2pm", "Ben down 7, Cleo 7:30"]) == ["Ada", "Ben", "Cleo"]
}

test "remarks and slips don't become names" {
  expect guess([
    "What a day",
    "Ada asleep 7pm easily",
    "all fed 2am hungrily",
    "all up 6 but cross",
  ]) == ["Ada"]
  expect guess(["Bne 1-2", "Ada, Ben and Cleo 3-4", "ada, ben and cleo 5-6"])
    == ["Ada", "Ben", "Cleo"]
}

expect declared_names(pieces_of("Babies: Ada, Ben and Cleo")) == ["Ada", "Ben", "Cleo"]
expect declared_names(pieces_of("Babies: fed 2am, Ada asleep")) is none

test "a remark doesn't take a baby's place" {
  lines: List<Str> = each(
    ["Ada, Ben and Cleo nap 1-2", "Triplets: very fussy today"],
    ["Ada up 1-2am, hungry", "Ben up 3-4am, hungry", "Cleo up 4-5am"],
  )

  expect chart_of(lines).babies.map(baby => baby.name) == ["Ada", "Ben", "Cleo"]
}

const common_remarks: [Str] = [
  "Ada up 1-2am, hungry", "all 7pm-6am, good night", "Ben woke 2am, teething, asleep 3am",
  "Triplets: very fussy today", "Babies: tired and so cross", "all nap 1-2pm, easy, lovely",
]

type RemarkCount = Int where 0 <= it <= 300

test "no remarks change who the babies are, however often they come" (
  count: RemarkCount,
  is_lower_case: Bool,
) {
  names = baby_names.map(name => if is_lower_case { name.lower_ascii() } else { "{name}" })
  lines = names.map(name => "{name} nap 9-10")
    + List.filled_by(count, _ => "{sim.one_of(common_remarks)}")
  notes = notes_of(lines)
  expect notes.names == names and notes.problems.is_empty()
}

expect notes_of(["babies: cleo, ben, ada", "ada nap 1-2"]).names == ["cleo", "ben", "ada"]

test "yesterday and today aren't babies, and are only dates on a line of their own" {
  text = "Yesterday:\nAda 7pm-6am\nToday:\nBen nap 1-2pm\nCleo nap 1-2pm"
  expect notes_of([text]).names == ["Ada", "Ben", "Cleo"]
  expect entries(["Ada fed 9am", each("Yesterday was better", "So tired today"), "Ada fed 1pm"])
    == entries(["Ada fed 9am, 1pm"])
}

test "a baby who's only remarked on doesn't get a sibling's sleep" {
  line: Str = each(
    "Ada out with Dad, Ben and Cleo nap 1-2pm",
    "Ben and Cleo except Ada nap 1-2pm",
    "Ada fine, Ben woke 3am",
  )

  expect entries([line]) is none
}

const joining_names: [Str] = [" and ", ", ", " & ", " + ", " ", ", and baby "]

const parting_names: [Str] = [
  " fussy, ", " awake, ", " fed, ", " in the car, ", " with Dad, ", " without ", " but ", " fine ",
  ", Bne, ",
]

test "two names share an entry just when they're a list" (first: log.Baby, is_time_first: Bool) {
  joint = sim.one_of(joining_names)
  (verb, time) = sim.one_of(doings)
  (one, other) = (baby_names[first], baby_names[(first + 1) % 3])
  if is_time_first and joint.has(',') { return }
  for (between, is_list) in [(joint, true), (sim.one_of(parting_names), false)] {
    who = "{one}{between}{other}"
    found = entries([if is_time_first { "{time} {who} {verb}" } else { "{who} {verb} {time}" }])
    if is_list {
      expect found == entries(["{one} {verb} {time}", "{other} {verb} {time}"])
    } else if not (is_time_first and between.has(',')) {
      expect found is none
    }
  }
}

expect entries(["Ada with Ben nap 1-2pm"]) == entries(["Ada and Ben nap 1-2pm"])

test "a sibling who's added after the time isn't dropped without a word" {
  line: Str = each("Ada woke 2am, Ben too", "nap 1-2pm Ada, Ben, Cleo", "2am Ada woke, Ben woke")
  expect problems(on_monday([line])) == [(3, :untimed_name)]
}

// In each, "?" is the sibling and "#" is the entry's verb.
const saying_the_same: [Str] = [
  ", ?", ", ? too", " and ? too", ", and ? as well", ", so did ?", " with ?", ", ? also", ", ? #",
  " ? too", ", same for ?", ", ? # too",
]

const saying_otherwise: [Str] = [", ? fussy", ", ? still asleep", ", ? didn't", ", ? out with Dad"]

test "a line is left out just when it says its entry of a sibling with no time" (
  first: log.Baby,
  goes_on: Bool,
) {
  (verb, time) = sim.one_of(doings)
  (entry, sibling) = ("{baby_names[first]} {verb} {time}", baby_names[(first + 1) % 3])
  for remark in saying_the_same {
    // A name by itself goes with the entry after it.
    end = if goes_on and remark.contains("too") { ", fed 6:30am" } else { "" }
    expect entries([entry + remark.replace("?", sibling).replace("#", verb) + end]) is none
  }

  for remark in saying_otherwise {
    expect entries([entry + remark.replace("?", sibling)]) == entries([entry])
  }
}
