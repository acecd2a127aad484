// Builds charts for the rules' tests, without going through the reader of notes.
import ./chart { Chart }
import ./lane { Mark }
import ./log { Log }

// A time on the chart's first date. Hours from 24 up are on the dates after it.
pub fn at(hours: Int, minutes: Int = 0) -> Int { hours * 60 + minutes }

pub fn log_of(sleeps: [List<(Int, Int)>; 3]) -> Log {
  var log = Log(["Ada", "Ben", "Cleo"])
  for baby in 0..3 {
    for (from, to) in sleeps[baby] {
      log.babies[baby].marks.push(Mark { at: from, change: :fell_asleep, source: :range, line: 0 })
      log.babies[baby].marks.push(Mark { at: to, change: :woke, source: :range, line: 0 })
    }
  }

  log
}

pub fn chart_of(sleeps: [List<(Int, Int)>; 3]) -> Chart {
  Chart.of(log_of(sleeps)) else panic("the test has no sleeps")
}
