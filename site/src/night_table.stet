// The brushed nights, newest first, as a table that turns into cards where it wouldn't fit.
import fields
import extra/data_table
import ./brush
import ./camera
import ./clock
import ./nights { Night }
import ./nursery
import ./wording

// The table sorts by the numbers, and each cell words its own.
pub data Row {
  day: Int,
  longest: Int,
  shared: Int,
  unknown: Int,
  length: Text,
  is_in_doubt: Bool,
  times: Text,
  rounds: Int,
  feeds: Text,
}

pub Row is fields.Fields

fn row_of(night: Night) -> Row {
  Row {
    day: night.day,
    longest: night.minutes(),
    shared: night.shared_minutes,
    unknown: night.unknown_minutes,
    length: wording.figure(night),
    is_in_doubt: night.is_in_doubt,
    times: night.longest.map(wording.times) else "",
    rounds: night.fed.rounds,
    feeds: wording.feeds_of(night),
  }
}

pub view NightTable() {
  live rows = nursery.study.nights_in(brush.days).map(row_of)
  live has_feeds = nursery.study.chart.has_feeds()
  live columns = [
    data_table.column("day", "Night", width: 110),
    data_table.column("longest", "Longest", width: 150, numeric: true),
    data_table.column("times", "When", sortable: false, width: 150),
    data_table.column("shared", "In all", width: 90, numeric: true),
    data_table.column("unknown", "Unknown", width: 100, numeric: true),
    data_table.column("rounds", "Feeds", width: 160),
  ].filter(column => column.field != "rounds" or @has_feeds)

  live table =
    data_table.table(@rows, row => "{row.day}", @columns, default_sort: "-day", is_paged: false)

  <section class="panel" id="night-table">
    <hgroup>
      <h2>"Night by night, {wording.dates_of(brush.days)}"</h2>
      <p>
        "Shared sleep from 7 pm to 7 am. The longest stretch counts in full if it runs over."
        if @has_feeds { " Feeds are from 10 pm to 6 am." }
      </p>
    </hgroup>
    <data_table.Table table={@table} label="Nights" class="scrolling in-pane">
      view cell(row, field) {
        match field {
          "day" => <button
            class="link"
            on.click={camera.show(clock.start_of(row.day) + 18 * clock.hour)}
          >
            {wording.full_date(row.day)}
          </button>
          "longest" => {
            <strong>{row.length}</strong>
            if row.is_in_doubt { <small class="doubt">" {wording.doubt}"</small> }
          }
          "times" => "{row.times}"
          "rounds" => "{row.feeds}"
          "shared" => "{wording.length(row.shared)}"
          else => if row.unknown == 0 { "–" } else { "{wording.length(row.unknown)}" }
        }
      }
    </data_table.Table>
  </section>
}
