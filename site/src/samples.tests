import ./chart { Chart }
import ./feeds { FeedWaking }
import ./nights
import ./notes
import ./study { Study }

fn chart_of(sample: Sample, choice: FeedWaking = :half_hour) -> Chart {
  read = notes.read(sample.notes(), dates.Calendar { today: 20_826, is_month_first: false })
  expect read.problems.is_empty()
  Chart.of(read.log(), choice: choice) else panic("the sample is empty")
}

test "a sample's notes read back as the sleeps that they were written from" {
  sample = each(Sample.settling, Sample.night_owl, Sample.rough_patch)
  chart = chart_of(sample)
  expect chart.days.count() == 7 * sample.weeks
  for baby, slept in sample.sleeps() {
    lane = chart.babies[baby].lane
    expect lane.asleep.spans
      == slept.spans.filter(span => not lane.gaps.any(gap => gap.span.has(span.from)))
    expect lane.gaps.size < 12
  }
}

test "two samples get better, and the rough patch gets worse" {
  directions = Sample.all.map(sample => {
    study = Study.of(chart_of(sample))
    (study.sleep_trend(study.chart.days)?.direction, study.step_trend(study.chart.days)?.direction)
  })

  expect directions == [(:up, :up), (:up, :up), (:down, :down)]
}

test "a sample's feeds change none of its lanes, and come in rounds" {
  sample = each(Sample.settling, Sample.night_owl, Sample.rough_patch)
  expect chart_of(sample) == chart_of(sample, choice: :not_at_all)
  expect (nights.average_rounds(nights.nights_of(chart_of(sample))) else 0) > 0
}
