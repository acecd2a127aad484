// Builds charts for the tests of the rules, and opens the page for the tests of its views.
import test_tabs { BrowserTab, open_tab }
import ./chart { Chart }
import ./lane { Mark }
import ./log { Log }

// A time on the chart's first date. Hours from 24 up are on the dates after it.
pub fn at(hours: Int, minutes: Int = 0) -> Int { hours * 60 + minutes }

pub fn log_of(sleeps: [List<(Int, Int)>; 3]) -> Log {
  var log = Log(["Ada", "Ben", "Cleo"])
  for baby in 0..3 {
    for (from, to) in sleeps[baby] {
      log.babies[baby].marks.push(Mark { at: from, change: :fell_asleep, source: :range, line: 0 })
      log.babies[baby].marks.push(Mark { at: to, change: :woke, source: :range, line: 0 })
    }
  }

  log
}

pub fn chart_of(sleeps: [List<(Int, Int)>; 3]) -> Chart {
  Chart.of(log_of(sleeps)) else panic("the test has no sleeps")
}

// Opens the page, and draws these notes in it.
pub fn open_with(notes: Str) -> BrowserTab {
  tab = open_tab("/")
  tab.click("Paste your notes")
  tab.paste("Notes", notes)
  tab.click("Draw the chart")
  tab
}
