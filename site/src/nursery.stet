// Whose notes are on show, and all that follows from them.
import ./chart { Chart }
import ./dates { Calendar }
import ./notes
import ./samples { Sample }
import ./study { Study }

pub var sample = Sample.settling

pub live study = study_of_sample(@sample)
pub live days = @study.chart.days

fn study_of_sample(chosen: Sample) -> Study {
  read = notes.read(chosen.notes(), Calendar { today: chosen.first_day, is_month_first: false })
  Study.of(Chart.of(read.log()) else panic("every sample has sleeps"))
}

pub fn show_sample(chosen: Sample) { @sample = chosen }

pub fn name_of(lane: Int) -> Text { @study.chart.babies.get(lane)?.name else "All three" }
