// Headings of babies, of verbs and of parents.
import sim
import ./clock { Days }
import ./note_helpers {
  after_plain_day, asleep_a_day, baby_names, chart_of, entries, longest_sleeps, monday, notes_of,
  on_monday, problems, shown_all, sleeps,
}
import ./notes { Notes }
import ./study { Study }
import ./verdict

test "a line is read under the heading that it's written under" {
  (lines, meant): (List<Str>, List<Str>) = each(
    (["Ada:", "1-2pm", "Ben today:", "3-4pm"], ["Ada 1-2pm", "Ben 3-4pm"]),
    (["Wakings:", "Ada:", "1-1:30am"], ["Ada up 1-1:30am"]),
    (["Naps:", "all 1-2", "Night:", "all 7-6"], ["all 1-2pm", "all 7pm-6am"]),
    (["Crying again", "all 7pm-6am"], ["all 7pm-6am"]),
  )

  expect entries(lines) == entries(meant)
}

expect problems(on_monday(["Ada:", "1-2pm", "Bne:", "3-4pm"])) == [(6, :nobody)]

test "ranges under a heading of feeds aren't sleeps" {
  lines = ["4 Jan", "Feeds:", "Ada 1-1:20pm", "5 Jan", "Ada 1-2pm"]
  expect sleeps(lines) == ["5/1 13:00 to 5/1 14:00"]
}

const baby_headings: [Str] = ["?:", "?", "? today:", "?'s day", "Baby ?:", "? (teething):"]

const verb_headings: [(Str, Str); 3] = [("Sleeps", "slept"), ("Wakings", "up"), ("Feeds", "fed")]

const passing_remarks: [Str] = [
  "", "Crying again", "Back to sleep", "Ben in the pram", "So tired", "Up at last",
]

type Nesting = babies_first | verbs_first | together

test "entries under headings read as if each had its baby and its verb, however they nest" (
  nesting: Nesting,
  has_colon: Bool,
) {
  (style, remark) = (sim.one_of(baby_headings), sim.one_of(passing_remarks))
  first_verb = Sim.below(3)
  var lines = List<Text>(), meant = List<Text>()
  colon = if has_colon { ":" } else { "" }
  for outer in 0..3 {
    for inner in 0..3 {
      (baby, verb) = if nesting == :verbs_first { (inner, outer) } else { (outer, inner) }
      (plural, said) = verb_headings[(verb + first_verb) % 3]
      (of_baby, of_verb) = (style.replace("?", baby_names[baby]), "{plural}{colon}")
      match nesting {
        :babies_first =>
          lines.extend(if inner == 0 { [of_baby, of_verb].list() } else { [of_verb] })
        :verbs_first => lines.extend(if inner == 0 { [of_verb, of_baby].list() } else { [of_baby] })
        :together => lines.push("{baby_names[baby]}'s {of_verb}")
      }

      range = "{13 + verb}:00-{13 + verb}:30"
      lines.extend([remark, range])
      meant.push("{baby_names[baby]} {said} {range}")
    }
  }

  expect entries(lines) == entries(meant)
}

test "a part of the day ends a heading of verbs, unless it comes straight under one" {
  part = each("Night:", "Daytime:", "Evening", "Afternoon:")
  expect entries(["Feeds:", "Ada 1-1:20pm", part, "Ada 7-8pm"])
    == entries(["Ada fed 1-1:20pm", "Ada 7-8pm"])
  expect entries(["Ada:", "Feeds:", "Morning:", "9-9:20am", part, "7-7:20pm"])
    == entries(["Ada fed 9-9:20am, 7-7:20pm"])
  expect entries(["Ada:", "Wakings:", "Ben:", part, "7-8pm"]) == entries(["Ben 7-8pm"])
}

test "a line with a count or an amount isn't a heading" {
  line = each("6 feeds", "2 wakings", "woke 2x", "fed 90ml")
  lines = on_monday([line, "Ada 7pm-6am"])
  expect problems(lines) == [(3, :no_time)]
  expect notes_of(lines).facts.map(fact => fact.event is :slept(_)) == [true]
}

// A week of broken nights, this line, and a week of whole ones. Only the first day has a date.
fn two_weeks_around(line: Str) -> Study {
  weekdays = ["Mon", "Tue", "Wed", "Thu", "Fri", "Sat", "Sun"]
  first = weekdays[1..].map(day => "{day}\nall 7pm-1am, 2-7am")
  second = weekdays.map(day => "{day}\nall 7pm-7am")
  lines = first + [line] + second
  Study.of(chart_of(on_monday(["all 7pm-1am, 2-7am"] + lines)))
}

test "a remark about a parent doesn't draw one week on top of another" {
  study = two_weeks_around("Grandma visited")
  expect study.chart.days == Days { first: monday, last: monday + 13 }
  expect verdict.verdict_on(study).headline == "Yes, it's getting better."
  expect two_weeks_around(each("Dad's notes", "Dad:")).chart.days.count() == 7
}

test "a remark about a parent doesn't put a waking in the night before" {
  lines = after_plain_day(["Mum's exhausted", "Ada up 2-3am", "Ben fed 11pm"])
  expect shown_all(chart_of(lines).babies[0].lane.awake).last() == "5/1 2:00 to 5/1 3:00"
  expect longest_sleeps(lines) == ["4 Jan 4h 00m 19:00–23:00"]
  expect asleep_a_day(lines) == ["13h 00m", "13h 30m", "14h 00m"]
}

// Lines whose day, baby or verb depends on the lines above them.
const leaning_lines: [Str] = [
  "Mon", "Tue", "Wed", "Sun", "Ada:", "Ben:", "Feeds:", "Wakings:", "Dad's notes", "all 7pm-7am",
  "Ada nap 1-2", "Ada up 2-3am", "Ben fed 11pm", "9-10am", "7:30-11", "up 6am",
]

type LeaningCount = Int where 0 <= it <= 12

// The entries and the unread lines, with `line` at `spot` among lines that lean on each other.
fn read_among(others: [Str], spot: Int, line: Str) -> Notes {
  notes_of(
    after_plain_day(others[..spot] + [line] + others[spot..] + ["2-3am", "Mon", "all nap 1-2"])
  )
}

const parents: [Str] = ["Mum", "dad", "Grandma", "Mommy", "Nanny", "Papa"]

const about_parents: [Str] = [
  "? visited", "?'s exhausted", "? is back", "? in the car", "? awake", "? napped", "?'s asleep",
  "? feeding", "? today", "? and Ben", "Ben and ?", "? with Ada", "?: so tired", "? - ill",
  "? slept 4 hours", "? was only up 3 times", "? did 2 feeds", "?'s night off", "? lost the notes",
  "The ? napped", "? at night",
]

test "a remark about a parent changes nothing, wherever it is" (count: LeaningCount) {
  others = List.filled_by(count, _ => sim.one_of(leaning_lines))
  (spot, parent) = (Sim.below(count + 1), sim.one_of(parents))
  without = read_among(others, spot, "")
  for remark in about_parents.map(it => it.replace("?", parent)) {
    expect (remark, read_among(others, spot, remark)) == (remark, without)
  }
}

const parents_headings: [Str] = [
  "?", "?:", "?'s notes", "?’s Night", "?'s night shift", "? - day shift", "?: notes", "?'s log",
  "?'s turn", "? and Grandpa's notes", "?'s side of the story:", "? (tired)",
]

test "a parent's heading starts that parent's notes, however it's worded" {
  parent = each(parents)
  for heading in parents_headings.map(it => it.replace("?", parent)) {
    expect (heading, two_weeks_around(heading).chart.days.count()) == (heading, 7)
  }
}

test "a parent can still head a list of feeds, or of a baby's entries" {
  (lines, meant): (List<Str>, Str) = each(
    (["Dad's feeds", "Ada 2-2:20pm"], "Ada fed 2-2:20pm"),
    (["Dad's dream feeds", "Ada 10pm"], "Ada DF 10pm"),
    (["Dad fed:", "Ada 2pm"], "Ada fed 2pm"),
    (["Dad: Wakings", "Ada 2-3pm"], "Ada up 2-3pm"),
    (["Dad's notes for Ada and Ben", "2-3pm"], "Ada and Ben 2-3pm"),
  )

  expect entries(lines) == entries([meant])
}
