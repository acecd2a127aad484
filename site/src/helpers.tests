// Builds charts for the tests of the rules, and opens the page for the tests of its views.
import test_tabs { BrowserTab, open_tab }
import ./chart { Chart }
import ./lane { Mark }
import ./log { Log }
import ./stretches { Stretches }

// A time on the chart's first date. Hours from 24 up are on the dates after it.
pub fn at(hours: Int, minutes: Int = 0) -> Int { hours * 60 + minutes }

pub fn log_of(sleeps: [List<(Int, Int)>; 3]) -> Log {
  var log = Log(["Ada", "Ben", "Cleo"])
  for baby in 0..3 {
    for (from, to) in sleeps[baby] {
      log.babies[baby].marks.push(Mark { at: from, change: :fell_asleep, source: :range, line: 0 })
      log.babies[baby].marks.push(Mark { at: to, change: :woke, source: :range, line: 0 })
    }
  }

  log
}

pub fn chart_of_sleeps(sleeps: [List<(Int, Int)>; 3]) -> Chart {
  Chart.of(log_of(sleeps)) else panic("the test has no sleeps")
}

pub fn pairs(stretches: Stretches) -> List<(Int, Int)> {
  stretches.spans.map(span => (span.from, span.to))
}

// Opens the page, and draws these notes in it.
pub fn open_with(notes: Str) -> BrowserTab {
  tab = open_tab("/")
  paste_in(tab, notes)
  tab
}

pub fn open_with_lines(lines: [Str]) -> BrowserTab { open_with(lines.join("\n")) }

pub fn paste_in(tab: BrowserTab, notes: Str) {
  tab.click("Paste your notes")
  tab.paste("Notes", notes)
  tab.click("Draw the chart")
}

pub fn brush_nights(tab: BrowserTab, first: Int, last: Int) {
  tab.click("All")
  tab.type("First night", "{first}")
  tab.type("Last night", "{last + 1}")
}

// Five nights, whose figures the page's tests have worked out by hand.
//
//   Mon  All three sleep 20:00-22:00 and 23:00-02:00. Ada wakes first, Ben 10 minutes later and Cleo
//        20, and all are down again at 02:30 until 04:00, and from 05:00 to 07:00.
//   Tue  They sleep 19:00-23:00, 00:00-03:00 and 04:00-07:00. Dad notes Ben's nap a second time.
//   Wed  Cleo's waking is forgotten, so only 04:00-07:00 is known to be shared.
//   Thu  They sleep 19:00-03:00, when Cleo wakes and Ben follows in 5 minutes, and 03:30-07:00.
//   Fri  They sleep 19:00-05:00 and 06:00-07:00.
pub const five_nights = """
  Mon 4 Jan 2027
  all 13:00-14:00
  Ada 19:00-22:00, 23:00-02:00
  Ben 19:30-22:00, 23:00-02:10
  Cleo 20:00-22:00, 23:00-02:20
  all 02:30-04:00, 05:00-07:00
  Tue
  all 13:00-14:00
  Dad: Ben nap 1:05-1:55
  Ada fed 14:10
  Dad: Ada fed 2:15pm
  all 19:00-23:00, 00:00-03:00, 04:00-07:00
  Wed
  all 13:00-14:00
  Ada and Ben 19:00-07:00
  Cleo asleep 19:00
  Cleo 04:00-07:00
  Thu
  all 13:00-14:00
  Ada 19:00-07:00
  Ben 19:00-03:05, 03:30-07:00
  Cleo 19:00-03:00, 03:30-07:00
  Fri
  all 13:00-14:00
  all 19:00-05:00, 06:00-07:00
  """
