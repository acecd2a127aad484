// Each baby's average day, over the brushed days.
import fields
import extra/data_table
import ./averages { Averages }
import ./brush
import ./log { baby_count }
import ./nursery
import ./wording

pub data Row { lane: Int, name: Text, asleep: Text, at_night: Text, awake: Text }

pub Row is fields.Fields

live found = Averages.of(nursery.study.chart, brush.days)

fn row_of(lane: Int) -> Row {
  day = @found.map(it => it.babies[lane])
  Row {
    lane,
    name: nursery.name_of(lane),
    asleep: day.map(it => wording.length(it.asleep)) else "Unknown",
    at_night: day.map(it => wording.length(it.at_night)) else "Unknown",
    awake: day.map(it => wording.length(it.awake())) else "Unknown",
  }
}

pub view DayTable() {
  live columns = [
    data_table.column("name", "Baby", sortable: false, cell_class: "wrap"),
    data_table.column("asleep", "Asleep", sortable: false, numeric: true),
    data_table.column("at_night", "At night", sortable: false, numeric: true),
    data_table.column("awake", "Awake", sortable: false, numeric: true),
  ]
  live table = data_table.table(List.filled_by(baby_count, row_of), row => "{row.lane}", @columns)

  <section class="panel" id="day-table">
    <hgroup>
      <h2>"Each baby's day"</h2>
      <p>"{wording.dates_of(brush.days)}. A day is from 7 am to 7 am, and its night from 7 pm."</p>
      <p id="day-count"><DayCount/></p>
    </hgroup>
    <div>
      <data_table.Table table={@table} label="Each baby's day" cards={false}>
        view cell(row, field) {
          if field == "name" {
            <b class="lane-{row.lane}">{row.name}</b>
          } else {
            "{@table.cell_text(row, field)}"
          }
        }
      </data_table.Table>
      if @found?.least() is some(least) {
        <p id="least">
          <b class="lane-{least.baby}">{nursery.name_of(least.baby)}</b>
          " sleeps least, by {wording.length(least.minutes)} a day."
        </p>
      }
    </div>
  </section>
}

view DayCount() {
  if @found is some(it) {
    left_out = brush.days.count() - it.day_count
    "Average of {it.day_count.with_noun("day", "days")}"
    if left_out > 0 { ", leaving out {left_out} with unknown time" }
  } else {
    "An average needs a day with no unknown time for any baby."
  }
}
