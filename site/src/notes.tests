// Whole pages of notes, and input of any kind or size. Each rule's tests are under its subject.
import sim
import ./chart { Chart }
import ./guide
import ./note_helpers {
  baby_names, chart_of, entries, longest_sleeps, nights_noted, notes_of, on_monday, problems, shown,
  shown_all, today,
}
import ./note_parts { range_text, readme_example }
import ./wording

test "a night that's written in three styles gives its shared sleep" {
  chart = chart_of([
    "Mon 4 Jan",
    "Ada 19:30-02:10",
    "Ben down 7:45pm",
    "cleo 8pm-6am",
    "1:15am Ben woke, fed 1:20 90ml",
    "Ben back to sleep 1:40",
    "Ada asleep 2:30 (finally)",
    "Tue",
    "Ada and Ben up 6:15",
  ])

  expect chart.babies.map(baby => baby.name) == ["Ada", "Ben", "cleo"]
  expect shown_all(chart.shared)
    == ["4/1 20:00 to 5/1 1:15", "5/1 1:40 to 5/1 2:10", "5/1 2:30 to 5/1 6:00"]
  expect chart.babies[1].feeds.map(it => shown(it.at)) == ["5/1 1:20"]
}

test "a day in several styles gives its longest sleep and its rounds" {
  lines = on_monday(readme_example)
  expect longest_sleeps(lines).last() == "4 Jan 4h 05m 19:45–23:50"
  expect nights_noted(lines).map(wording.feeds_of) == ["3 feeds in 3 rounds"]
}

test "the page's example is read as two days in a row, whatever year it is" {
  later = today + 365 * each(0..7)
  chart = Chart.of(notes_of([guide.example], read_on: later).log())
  expect chart?.days.count() == 2
}

test "a line is left out whole if any of it can't be read" {
  lines = ["4 Jan", "Ada 9-10, 14:00-13:00", "Ada slept well", "So tired"]
  expect problems(lines) == [(2, :too_long), (3, :no_time)]
  expect notes_of(lines).facts.is_empty()
}

const vocabulary: List<Text> = [
  "Ada", "Ben", "all", "asleep", "woke", "nap", "fed", "Dad:", "7", "7:30", "19:45", "0", "24",
  "930", "am", "pm", "-", "?", ",", "for", "until", "h", "min", "\n", "\n", "Jan", "Mon", "4/1",
  "1/1/0000", "31/12/9999", "0000-01-01", "99999999999999999999", "(", "é", ")", "#", "but",
  "except", "not", "and", "Cleo", "90", "ml", "who", "refused", "no", "dream", "DF",
]

type JumbleSize = Int where 0 <= it <= 1000

test "no jumble of words makes the reader panic" (size: JumbleSize, noise: Text) {
  text = List.filled_by(size, _ => sim.one_of(vocabulary)).join(" ") + noise
  notes = notes_of([text])
  expect notes.problems.all(problem => not notes.facts.any(fact => fact.line == problem.line))
  _ = Chart.of(notes.log())
}

test "a line may have a whole busy day in it" {
  day = List.filled_by(72, i => "{baby_names[i % 3]} slept {range_text(20 * i, 20 * i + 15)}")
  expect entries([day.join(", ")])?.size == 72
}

// Each makes the reader go over its line again.
const costly_entries: [Str] = [
  "Ada Ada 930 but ", "all 7pm-6am but Cleo up 2-2:30am, ", "all fed 6pm, Ada 90ml, ",
  "Ada up 2am, refused, ", "all 1-2 (Ben up 1:30) ", "all 1-2 not Ada ",
]

test "a line of any length is soon read, or listed" {
  (entry, size) = (each(costly_entries), each(3000, 100_000))
  notes = notes_of(on_monday([entry.repeat(size / entry.size)]))
  expect notes.problems.size + Int(not notes.facts.is_empty()) == 1
}

test "a page of notes that has lost its line breaks is listed, and doesn't hang the reader" {
  notes = notes_of(["Ada Ada 930 but ".repeat(1250), "Ada nap 1-2"])
  expect notes.problems.map(problem => problem.line) == [1] and notes.facts.size == 1
}

test "a page of numbers that has lost its line breaks doesn't hang the reader" {
  expect problems([each("1-", "1 1+", "1 or ").repeat(50_000)]) == [(1, :long_line)]
}
