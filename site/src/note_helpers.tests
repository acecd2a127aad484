// Reads lines of notes for the tests, and words what comes of them. A line may be several lines.
import ./averages { Averages }
import ./chart { Chart }
import ./dates { Calendar }
import ./feeds { FeedWaking }
import ./misread { Misread }
import ./nights
import ./notes { Notes }
import ./stretches { Stretches }
import ./wording

// The notes are read on Friday 8 January 2027, and most are about Monday 4 January.
pub const today = 20_826
pub const monday = 20_822

pub const baby_names: [Str; 3] = ["Ada", "Ben", "Cleo"]

pub fn with_names(lines: [Str]) -> List<Str> { ["Babies: Ada, Ben, Cleo"] + lines }

// Puts the lines under Monday 4 January, for Ada, Ben and Cleo.
pub fn on_monday(lines: [Str]) -> List<Str> { with_names(["Mon 4 Jan 2027"] + lines) }

pub const daytime: [Str] = ["all up 7am", "all nap 12-2pm"]

// The plain day is known from 7 am to 7 am, and each baby sleeps 14 hours, 12 of them at night.
pub fn after_plain_day(lines: [Str]) -> List<Str> { on_monday(daytime + ["all 7pm-7am"] + lines) }

pub fn notes_of(lines: [Str], read_on: Int = today, is_month_first: Bool = false) -> Notes {
  notes.read(lines.join("\n"), Calendar { today: read_on, is_month_first })
}

// The chart of notes whose every line has to be read.
pub fn chart_of(lines: [Str], choice: FeedWaking = :half_hour) -> Chart {
  read = notes_of(lines)
  expect read.problems.is_empty()
  Chart.of(read.log(), choice: choice) else panic("nothing was read")
}

// The chart of notes that may have lines which aren't read.
pub fn chart_noted(lines: [Str]) -> Chart {
  Chart.of(notes_of(lines).log()) else panic("nothing was read")
}

// "4/1 19:05"
pub fn shown(minute: Int) -> Text {
  date = dates.date_of(minute / 1440)
  "{date.day}/{date.month} {minute % 1440 / 60}:{(minute % 60).zero_pad(2)}"
}

pub fn shown_all(stretches: Stretches) -> List<Text> {
  stretches.spans.map(span => "{shown(span.from)} to {shown(span.to)}")
}

// One baby's stretches of sleep.
pub fn sleeps(lines: [Str], baby: Int = 0) -> List<Text> {
  shown_all(chart_of(lines).babies[baby].lane.asleep)
}

// The number of each line under "Not read", and why it's there.
pub fn problems(lines: [Str]) -> List<(Int, Misread)> {
  notes_of(lines).problems.map(problem => (problem.line, problem.why))
}

// Each night's longest shared sleep, as the table of nights gives it.
pub fn longest_sleeps(lines: [Str]) -> List<Text> {
  nights.nights_of(chart_of(lines)).map(night => {
    "{wording.date(night.day)} {wording.night(night)} {night.longest.map(wording.times) else ""}"
  })
}

// The entries of lines under Monday, as "As read" words them. It's none if any line isn't read.
pub fn entries(lines: [Str]) -> List<Text>? {
  read = notes_of(on_monday(lines))
  if not read.problems.is_empty() { return none }
  read.facts.map(fact => "{read.name_of(fact.baby)} {wording.event(fact.event)}")
}

// The nights of notes that may have lines which aren't read.
pub fn nights_noted(lines: [Str]) -> List<nights.Night> { nights.nights_of(chart_noted(lines)) }

// Each night's figure, and then the typical night's and the best's.
pub fn figures_of(lines: [Str]) -> (List<Text>, Text?, Text?) {
  all = nights_noted(lines)
  (
    all.map(wording.night),
    nights.typical_minutes(all).map(wording.length),
    nights.best(all).map(wording.night),
  )
}

// Each baby's "Asleep", as the table of their days gives it.
pub fn asleep_a_day(lines: [Str]) -> List<Text> {
  chart = chart_of(lines)
  found = Averages.of(chart, chart.days) else panic("no day is known throughout")
  found.babies.map(baby => wording.length(baby.asleep))
}

// When Ada's feeds start.
pub fn feed_times(lines: [Str]) -> List<Text> {
  chart_of(lines).babies[0].feeds.map(feed => shown(feed.at))
}
