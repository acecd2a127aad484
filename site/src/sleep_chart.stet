// The chart's card, and what the pointer and the keys do to it.
import extra/gestures { Motion }
import extra/zoomable/buttons
import ./brush
import ./camera { Layout }
import ./drawing
import ./feeds { FeedWaking }
import ./frame { Frame, Spot, height, lane_count }
import ./measured { Measured }
import ./nursery
import ./readout

var width = 800.0
var pointers = gestures.Pointers.new()
var pointed: Spot? = none

// Whether the keys chose that spot. Left and right then go from stretch to stretch.
var is_stepping = false

live shown = Frame {
  width: @width,
  days: nursery.days,
  viewport: camera.viewport,
  fold: camera.fold,
}

live reading = @pointed.map(spot => readout.read_at(nursery.study.chart, spot)) else none

fn follow(motion: Motion) {
  @pointed = none
  if camera.layout == :strip { camera.pan(motion.dx / @width) }
  if motion.scale != 1.0 {
    camera.zoom(motion.scale, motion.x / @width, @shown.day_at(motion.y))
  }
}

// In the stack a mouse brushes rows. A finger's drag there is left to scroll the page.
fn press_pointer(event: PointerEvent) {
  if event.button != 0 { return }
  @pointers.press(event)
  if @shown.fold == 1.0 and not event.touch { brush.begin(@shown.day_at(event.y)) }
}

fn move_pointer(event: PointerEvent) {
  if @pointers.move(event) is some(motion) {
    brush.extend(@shown.day_at(event.y))
    follow(motion)
  } else if @pointers.count() == 0 {
    (@pointed, @is_stepping) = (@shown.spot_at(event.x, event.y), false)
  }
}

fn lift_pointer(event: PointerEvent) {
  if brush.is_dragging { camera.keep_in_view(brush.days) }
  brush.finish()
  if not @pointers.lift(event) { return }
  @pointed = @shown.spot_at(event.x, event.y)
  if camera.layout == :stack and @pointed is some(spot) { camera.go_to(spot.minute) }
}

// A plain turn of the wheel is left to scroll the page.
fn turn_wheel(event: PointerEvent) {
  motion = gestures.wheel(event)
  if motion.scale == 1.0 and motion.dx.abs() <= motion.dy.abs() { return }
  event.prevent_default()
  follow(motion)
}

// The zoom buttons have no place of their own, so they aim at the brushed days.
fn middle_of_brush() -> F64 {
  (@shown.row_y(brush.days.first) + @shown.row_y(brush.days.last + 1)) / 2.0
}

fn press_key(event: KeyEvent) {
  if event.key == "Escape" { @pointed = none }
  motion = gestures.key(event, @width, height) else return
  if motion.dy != 0.0 and camera.layout == :stack { return }
  event.prevent_default()
  if motion.dy != 0.0 {
    step_to_lane(if event.key == "ArrowUp" { -1 } else { 1 })
  } else if motion.dx != 0.0 and @is_stepping and @reading is some(reading) {
    minute = if event.key == "ArrowLeft" { reading.span.from - 1 } else { reading.span.to }
    if nursery.days.span().has(minute) { step_to(Spot { lane: reading.lane, minute }) }
  } else {
    follow(motion)
  }
}

// The first press starts at the top lane, in the middle of the strip.
fn step_to_lane(step: Int) {
  start = @pointed else Spot { lane: -1, minute: @shown.minute_at(@width / 2.0) }
  step_to(Spot { ..start, lane: (start.lane + step).clamp(0, lane_count - 1) })
}

fn step_to(spot: Spot) {
  (@pointed, @is_stepping) = (spot, true)
  camera.bring_into_view(spot.minute)
}

pub view SleepChart() {
  <section class="panel" aria-label="Sleep chart">
    <header>
      <div class="segmented" role="group" aria-label="Layout">
        for layout in Layout.all {
          <button
            aria-pressed={camera.layout == layout}
            on.click={
              @pointed = none
              camera.set_layout(layout)
            }
          >
            {layout.label}
          </button>
        }
      </div>
      <Legend/>
    </header>
    <FeedChoice/>
    <Measured width={edit @width}><Picture/></Measured>
    <footer>
      <p class="readout">
        if @reading is some(reading) {
          <strong class="lane-{reading.lane}">{reading.title}</strong>
          " {reading.detail}"
        } else {
          {camera.layout.hint}
        }
      </p>
      <buttons.Buttons
        can_zoom_in={camera.layout == :stack or camera.viewport.can_zoom_in()}
        can_zoom_out={camera.layout == :strip}
        on.zoom={follow(Motion { x: @width / 2.0, y: middle_of_brush(), scale: value })}
      />
    </footer>
  </section>
}

view FeedChoice() {
  <label>
    "A feed wakes them for"
    <select value={nursery.feed_waking} on.change={nursery.choose_feed_waking(value)}>
      for choice in FeedWaking.all { <option value={choice.name}>{choice.label}</option> }
    </select>
  </label>
}

view Legend() {
  <ul class="legend">
    <li><span class="swatch sleep"></span>"Asleep"</li>
    <li><span class="swatch"></span>"Awake"</li>
    <li><span class="swatch hatched"></span>"Unknown"</li>
    if camera.layout == :strip {
      <li><span class="swatch dot"></span>"Feed"</li>
      <li><span class="swatch ring"></span>"Dream feed"</li>
    }
  </ul>
}

view Picture() {
  <svg
    id="chart"
    class={if camera.layout == :strip { "as-strip" } else { "as-stack" }}
    viewBox="0 0 {@width} {height}"
    role="img"
    aria-label="The three babies' sleep, and when they all slept"
    tabindex="0"
    on.pointerdown={press_pointer(event)}
    on.pointermove={move_pointer(event)}
    on.pointerup={lift_pointer(event)}
    on.pointercancel={
      @pointers.cancel(event)
      brush.cancel()
    }
    on.pointerleave={if not event.touch { @pointed = none }}
    on.wheel={turn_wheel(event)}
    on.keydown={press_key(event)}
  >
    <defs><drawing.Hatching/></defs>
    if @shown.fold < 1.0 { <drawing.StripAxis frame={@shown}/> }
    if @shown.fold > 0.0 { <drawing.StackAxis frame={@shown}/> }
    for lane in 0..lane_count { <drawing.Lane frame={@shown} lane={lane}/> }
    <drawing.Veil frame={@shown} brushed={brush.days}/>
    if @reading is some(reading) {
      <drawing.Highlight frame={@shown} lane={reading.lane} span={reading.span}/>
    }
  </svg>
}
