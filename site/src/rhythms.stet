// Two small charts of whether the babies' rhythms are converging.
import ./brush
import ./clock { Days, hour }
import ./habits { slot_count }
import ./log { baby_count }
import ./measured { Measured }
import ./nursery
import ./wording

const height = 190.0
const left = 40.0
const floor = 168.0
const ceiling = 22.0

fn y_of(share: F64) -> F64 { floor - share * (floor - ceiling) }

// A line through evenly spaced shares, which breaks wherever one isn't known.
fn line_through(shares: [F64?], width: F64) -> Text {
  var path = "", is_joined = false
  for i, share in shares {
    if share is some(known) {
      path.add(
        "{if is_joined { "L" } else { "M" }}{x_of(i, shares.size, width).to_fixed(1)} {y_of(known).to_fixed(1)}"
      )
    }

    is_joined = share is not none
  }

  path
}

fn x_of(index: Int, count: Int, width: F64) -> F64 {
  left + (width - left) * (F64(index) + 0.5) / F64(count)
}

view Scale(width: F64) {
  for percent in [0, 50, 100] {
    y = y_of(F64(percent) / 100.0)
    <line x1={left} x2={width} y1={y} y2={y}/>
    <text class="scale" x={left - 7.0} y={y}>"{percent}%"</text>
  }
}

pub view InStep() {
  var width = 500.0
  live weeks = nursery.study.weeks()
  live percents = @weeks.map(week => nursery.study.in_step(week))
  live label_every = (F64(@weeks.size) * 32.0 / (@width - left)).ceil().to_int_clamped(1, 1000)

  <section class="panel" id="weeks">
    <hgroup>
      <h2>"Are their rhythms converging?"</h2>
      <p>"Of the time that any of them slept each week, how much all three did."</p>
    </hgroup>
    <Measured width={edit @width}>
      <svg
        viewBox="0 0 {@width} {height}"
        role="img"
        aria-label="How far in step they were, week by week"
      >
        <Scale width={@width}/>
        <path
          class="curve lane-3"
          d={line_through(@percents.map(it => it.map(percent => F64(percent) / 100.0)), @width)}
        />
        for i, week in @weeks key i {
          x = x_of(i, @weeks.size, @width)
          if @percents[i] is some(percent) {
            <Week
              week={week}
              x={x}
              percent={percent}
              is_labeled={(@weeks.size - 1 - i) % @label_every == 0}
            />
          }
          if i % (2 * @label_every) == 0 {
            <text x={x} y={floor + 16.0}>{wording.date(week.first)}</text>
          }
        }
      </svg>
    </Measured>
  </section>
}

view Week(week: Days, x: F64, percent: Int, is_labeled: Bool) {
  live y = y_of(F64(percent) / 100.0)

  <g class="week" class.outside={brush.days.within(week) is none}>
    <circle cx={x} cy={@y} r="3.5"/>
    if is_labeled { <text x={x} y={@y - 9.0}>"{percent}%"</text> }
  </g>
}

pub view UsualDay() {
  var width = 500.0

  <section class="panel" id="usual-day">
    <hgroup>
      <h2>"A usual day, {wording.dates_of(brush.days)}"</h2>
      <p>
        "How often "
        <b class="lane-0">{nursery.name_of(0)}</b>", "
        <b class="lane-1">{nursery.name_of(1)}</b>" and "
        <b class="lane-2">{nursery.name_of(2)}</b>
        " were asleep at each time. The lines are set a little apart."
      </p>
    </hgroup>
    <Measured width={edit @width}>
      <svg viewBox="0 0 {@width} {height}" role="img" aria-label="Each baby's usual day">
        <Scale width={@width}/>
        for hours in 9..30 if hours % (if @width < 420.0 { 6 } else { 3 }) == 0 {
          slot = (hours * hour - clock.morning) / habits.slot_minutes
          <text x={left + (@width - left) * F64(slot) / F64(slot_count)} y={floor + 16.0}>
            {wording.time_of_day(hours * hour)}
          </text>
        }
        for baby in 0..baby_count {
          usual = habits.usual_day(nursery.study.chart.babies[baby].lane, brush.days)
          <path class="curve usual lane-{baby}" d={line_through(usual, @width)}/>
        }
      </svg>
    </Measured>
  </section>
}
