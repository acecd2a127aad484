import ./nights
import ./note_helpers { chart_of }
import ./study { Study }

test "a sample's notes read back as the sleeps that they were written from" {
  sample = each(Sample.settling, Sample.night_owl, Sample.rough_patch)
  chart = chart_of([sample.notes()])
  expect chart.days.count() == 7 * sample.weeks
  for baby, slept in sample.sleeps() {
    lane = chart.babies[baby].lane
    expect lane.asleep.spans
      == slept.spans.filter(span => not lane.gaps.any(gap => gap.span.has(span.from)))
    expect lane.gaps.size < 12
  }
}

test "two samples get better, and the rough patch gets worse" {
  directions = Sample.all.map(sample => {
    study = Study.of(chart_of([sample.notes()]))
    (study.sleep_trend(study.chart.days)?.direction, study.step_trend(study.chart.days)?.direction)
  })

  expect directions == [(:up, :up), (:up, :up), (:down, :down)]
}

test "a sample's feeds change none of its lanes, and come in rounds" {
  sample = each(Sample.settling, Sample.night_owl, Sample.rough_patch)
  expect chart_of([sample.notes()]) == chart_of([sample.notes()], choice: :not_at_all)
  expect (nights.average_rounds(nights.nights_of(chart_of([sample.notes()]))) else 0) > 0
}
