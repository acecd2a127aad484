// Which "all" is the babies.
import ./note_helpers {
  after_plain_day, asleep_a_day, chart_of, daytime, entries, figures_of, longest_sleeps, on_monday,
  problems, shown_all,
}

test "all night, said of one baby, isn't a night for all three" {
  said: List<Str> = each(["Ada:", "slept all night 7pm-7am"], ["Ada slept all night 7pm-7am"])
  lines = on_monday(daytime + said)
  expect chart_of(lines).babies.map(baby => shown_all(baby.lane.asleep).last())
    == ["4/1 19:00 to 5/1 7:00", "4/1 12:00 to 4/1 14:00", "4/1 12:00 to 4/1 14:00"]
  expect figures_of(lines).0 == ["unknown"]
}

test "all night can still open an entry for all three" {
  line = each("all slept all night 7pm-7am", "all night 7pm-7am")
  expect longest_sleeps(on_monday(daytime + [line])) == ["4 Jan 12h 00m 19:00–07:00"]
}

test "a baby who drank it all, or was fussy all evening, doesn't wake her siblings" {
  (line, asleep): (Str, Str) = each(
    ("Ada fed 11pm, drank it all, up 2-3am", "12h 30m"),
    ("Ada fed 6pm, fussy all evening, awake 8-11pm", "11h 00m"),
  )

  expect asleep_a_day(after_plain_day([line])) == [asleep, "14h 00m", "14h 00m"]
}

const parts_of_day: [Str] = ["night", "day", "morning", "afternoon", "evening", "Night"]

// Whom a line may be about, as the heading above it and the words that it begins with.
const subjects: [(Str, Str)] = [
  ("", "Ada"), ("Ben:", ""), ("Ada:", "Dad: Ben and Cleo"), ("All but Cleo:", ""),
  ("", "all but Ada"), ("Cleo:", "all"),
]

// Each has a remark in square brackets, where "?" is a part of the day.
const with_idle_all: [Str] = [
  "slept[ all ?] 7pm-7am",
  "awake[ ALL ?] 8-11pm",
  "awake[ all-night] 8-11pm",
  "slept 7pm-7am[ all ?], fed 7:10am",
  "fed 6pm[, fussy all ?], awake 8-11pm",
  "fed 6pm[, all ? fussy], awake 8-11pm",
  "fed 6pm[, all ? crying], asleep 11pm",
  "fed 11pm[, drank it all], up 2-3am",
  "fed 11pm[, had it all but spat], up 2-3am",
  "fed 11pm 90ml[ drank it all], up 2-3am",
  "slept 7pm-7am (up[ all ?] 1-4am)",
  "nap 1-2pm[, cross all ?] (Cleo down 3pm)",
]

fn without_remark(line: Str) -> Text {
  (before, rest) = line.cut('[')
  before + (rest?.cut(']').1 else "")
}

test "an all that means no baby never changes whose entries they are" {
  part = each(parts_of_day)
  (heading, who) = each(subjects)
  for form in with_idle_all {
    line = "{who} {form}".replace("?", part)
    written = line.replace("[", "").replace("]", "")
    plain = entries([heading, without_remark(line)])
    expect plain is not none
    expect (written, entries([heading, written])) == (written, plain)
  }
}

test "an all that opens an entry is the babies, whatever part of the day follows" {
  part = each(parts_of_day)
  for start in [
    "",
    "Dad: ",
    "Dad - ",
    "Mon ",
    "- ",
    "Ada fed 11pm, ",
    "Ada fed 11pm 90ml and then ",
  ] {
    for entry in ["feed 2am", "nap 1-2pm except Ben"] {
      found = entries(["Cleo:", "{start}all {part} {entry}"])
      expect found is not none and found == entries(["Cleo:", "{start}all {entry}"])
    }
  }
}

test "all night in a line with no time makes no heading, unless it opens one of verbs" {
  expect problems(on_monday([each("Up all night", "Crying all evening"), "all 7pm-7am"]))
    == [(3, :no_time)]
  remark = each("All night:", "All day", "Ben all night", "Mum up all night", "Ben fussy all day")
  expect entries(["Ada:", remark, "7pm-7am"]) == entries(["Ada 7pm-7am"])
  expect entries(["Ada:", "All night feeds:", "2am"]) == entries(["all fed 2am"])
}

test "all night isn't all after a time that opens its entry, or among the amounts of a feed" {
  expect entries(["Ada:", "7pm-7am all night 7:10am fed"]) == entries(["Ada 7pm-7am, fed 7:10am"])
  expect entries(["all but Ben fed 6pm, Ada 90ml drank it all, down 7pm"])
    == entries(["all but Ben fed 6pm, down 7pm"])
}
