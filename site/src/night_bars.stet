// A bar for each night's longest shared sleep, which is also the place to brush.
import widgets/range_slider { Range }
import ./brush
import ./camera
import ./clock { Days, hour }
import ./measured { Measured }
import ./nights { Night }
import ./nursery
import ./wording

const height = 132.0
const floor = 112.0
const tallest_bar = 104.0

// The bars are set in by one of the slider's thumbs, so that the two line up.
const margin = 16.0

var width = 800.0
var pointed: Int? = none

live all_nights = nursery.study.nights_in(nursery.days)
live pitch = (@width - 2.0 * margin) / F64(nursery.days.count())

// The top of the scale is an even number of hours.
live most_hours =
  2 * max(1, (@all_nights.map(night => night.minutes()).max() else 0).ceil_div(2 * hour))

fn x_of(day: Int) -> F64 { margin + F64(day - nursery.days.first) * @pitch }

fn y_of(minutes: Int) -> F64 { floor - tallest_bar * F64(minutes) / F64(@most_hours * hour) }

fn day_at(x: F64) -> Int {
  nursery.days.first + ((x - margin) / @pitch).floor().to_int_clamped(0, nursery.days.count() - 1)
}

fn press(event: PointerEvent) {
  if event.button != 0 { return }
  brush.begin(day_at(event.x))
  brush.extend(day_at(event.x))
}

fn release() {
  if brush.is_dragging { camera.keep_in_view(brush.days) }
  brush.finish()
}

pub view NightBars() {
  <section class="panel" aria-label="Nights">
    <header>
      <hgroup>
        <h2>"Longest shared sleep each night"</h2>
        <p id="night-readout">
          if @all_nights.first_where(night => @pointed == night.day) is some(night) {
            "{wording.full_date(night.day)}: {wording.night(night)}"
          } else {
            "Drag across some weeks to look at just those."
          }
        </p>
      </hgroup>
      <div class="row">
        <Shortcut
          label="First week"
          days={Days.between(nursery.days.first, nursery.days.first + 6)}
        />
        <Shortcut
          label="Latest week"
          days={Days.between(nursery.days.last - 6, nursery.days.last)}
        />
        <Shortcut label="All" days={nursery.days}/>
      </div>
    </header>
    <Measured width={edit @width}><Picture/></Measured>
    <Handles/>
  </section>
}

view Shortcut(label: Str, days: Days) {
  <button
    class="ghost small"
    aria-pressed={brush.days == days}
    on.click={
      brush.select(days)
      camera.keep_in_view(brush.days)
    }
  >
    {label}
  </button>
}

view Picture() {
  <svg
    id="nights"
    viewBox="0 0 {@width} {height}"
    role="img"
    aria-label="The longest shared sleep of each night"
    on.pointerdown={press(event)}
    on.pointermove={
      @pointed = day_at(event.x)
      brush.extend(day_at(event.x))
    }
    on.pointerup={release()}
    on.pointercancel={brush.cancel()}
    on.pointerleave={@pointed = none}
  >
    if not brush.is_everything {
      <rect
        class="brushed"
        x={x_of(brush.days.first)}
        width={@pitch * F64(brush.days.count())}
        height={floor}
      />
    }
    for hours in [@most_hours / 2, @most_hours] {
      <line x1={margin} x2={@width - margin} y1={y_of(hours * hour)} y2={y_of(hours * hour)}/>
      <text class="scale" x={margin - 4.0} y={y_of(hours * hour)}>"{hours}h"</text>
    }
    for night in @all_nights { <Bar night={night}/> }
    for day in nursery.days.spaced(56.0 / @pitch) {
      <text class="day" x={x_of(day) + @pitch / 2.0} y={floor + 16.0}>{wording.date(day)}</text>
    }
    if camera.layout == :strip { <StripMarker/> }
  </svg>
}

// An unsure night has a hatched cap, since its sleep may have been longer. A night in doubt is
// hatched all the way down, since it may have been shorter.
view Bar(night: Night) {
  live bar_width = min(@pitch * 0.8, 56.0)
  live x = x_of(night.day) + (@pitch - @bar_width) / 2.0
  live y = y_of(night.minutes())

  <g
    class="bar"
    class.doubted={night.is_in_doubt}
    class.outside={not brush.days.has(night.day)}
    class.pointed={@pointed == night.day}
  >
    if not night.is_sure {
      <rect class="cap" x={@x} y={@y - 14.0} width={@bar_width} height="14"/>
    }
    <rect class="slept" x={@x} y={@y} width={@bar_width} height={floor - @y} rx="1.5"/>
  </g>
}

// Shows where in all the days the strip is.
view StripMarker() {
  live pixels_a_minute = @pitch / F64(clock.day)
  live start = camera.viewport.start() - F64(nursery.days.span().from)

  <rect
    class="marker"
    x={margin + @start * @pixels_a_minute}
    y={floor + 1.0}
    width={max(camera.viewport.minutes * @pixels_a_minute, 3.0)}
    height="3"
  />
}

// The slider's values are the edges between days, counted from the first.
view Handles() {
  live edges = Range {
    low: brush.days.first - nursery.days.first,
    high: brush.days.last + 1 - nursery.days.first,
  }

  var range = @edges

  task follow_brush {
    restart on @edges

    @range = @edges
  }

  fn select() {
    first = nursery.days.first + min(@range.low, nursery.days.count() - 1)
    brush.select(Days.between(first, max(first, nursery.days.first + @range.high - 1)))
    @range = @edges
    camera.keep_in_view(brush.days)
  }

  <range_slider.Slider
    aria-label="Nights to look at"
    low_label="First night"
    high_label="Last night"
    max={nursery.days.count()}
    value={edit @range}
    on.input={select()}
  />
}
