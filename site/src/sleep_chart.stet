// The chart's card, and what the pointer and the keys do to it.
import browser
import extra/gestures { Motion }
import ./camera
import ./drawing
import ./frame { Frame, Spot, height, lane_count }
import ./nursery
import ./readout

var width = 800.0
var pointers = gestures.Pointers.new()
var pointed: Spot? = none

live layout = Frame { width: @width, days: nursery.days, viewport: camera.viewport }
live reading = @pointed.map(spot => readout.read_at(nursery.study.chart, spot)) else none

fn follow_width(element: HTMLElement) {
  ResizeObserver(_ => @width = max(element.get_bounding_client_rect().width, 200.0))
    .observe(element)
}

fn follow(motion: Motion) {
  @pointed = none
  camera.pan(motion.dx / @width)
  if motion.scale != 1.0 { camera.zoom(motion.scale, motion.x / @width) }
}

fn move_pointer(event: PointerEvent) {
  if @pointers.move(event) is some(motion) {
    follow(motion)
  } else if @pointers.count() == 0 {
    @pointed = @layout.spot_at(event.x, event.y)
  }
}

fn lift_pointer(event: PointerEvent) {
  if @pointers.lift(event) { @pointed = @layout.spot_at(event.x, event.y) }
}

// A plain turn of the wheel is left to scroll the page.
fn turn_wheel(event: PointerEvent) {
  motion = gestures.wheel(event)
  if motion.scale == 1.0 and motion.dx.abs() <= motion.dy.abs() { return }
  event.prevent_default()
  follow(motion)
}

fn press_key(event: KeyEvent) {
  motion = gestures.key(event, @width, height) else return
  if motion.dy != 0.0 { return }
  event.prevent_default()
  follow(motion)
}

pub view SleepChart() {
  <section class="panel" aria-label="Sleep chart">
    <div on.mount={follow_width(element)}>
      <svg
        id="chart"
        viewBox="0 0 {@width} {height}"
        role="img"
        aria-label="The three babies' sleep, and when they all slept"
        tabindex="0"
        on.pointerdown={if event.button == 0 { @pointers.press(event) }}
        on.pointermove={move_pointer(event)}
        on.pointerup={lift_pointer(event)}
        on.pointercancel={@pointers.cancel(event)}
        on.pointerleave={if not event.touch { @pointed = none }}
        on.wheel={turn_wheel(event)}
        on.keydown={press_key(event)}
      >
        <defs><drawing.Hatching/></defs>
        <drawing.StripAxis frame={@layout}/>
        for lane in 0..lane_count { <drawing.Lane frame={@layout} lane={lane}/> }
        if @reading is some(reading) {
          <drawing.Highlight frame={@layout} lane={reading.lane} span={reading.span}/>
        }
      </svg>
    </div>
    <p class="readout">
      if @reading is some(reading) {
        <strong class="lane-{reading.lane}">{reading.title}</strong>
        " {reading.detail}"
      } else {
        "Drag to move through time, and pinch to zoom."
      }
    </p>
  </section>
}
