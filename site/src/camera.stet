// How the person is looking at the chart: as a strip or a stack, and how far in.
import ./clock { Days }
import ./nursery
import ./viewport { Viewport }

pub table Layout | label: Str     | hint: Str {
  strip          | "One strip"    | "Drag to move through time, or press ↓ to read a lane. Pinch or zoom out to stack the days."
  stack          | "Stacked days" | "Each row is a day, from 7 am to 7 am. Pick one for a closer look."
}

const fold_milliseconds = 800.0

// A pinch changes the layout once it has gone this many times past what the layout can show.
const pinch_to_switch = 1.2

// These are none until the person chooses a layout, or moves the strip.
var chosen: Layout? = none
var moved: Viewport? = none

// How far a pinch has gone without anything to show for it.
var strain = 1.0

// A few days have no habits to show, so they open as a strip.
pub live layout = @chosen else if nursery.days.count() >= 7 { Layout.stack } else { Layout.strip }

pub live viewport = @moved?.kept_in(nursery.days) else Viewport.opening(nursery.days)

// `progress` follows `goal` at a steady pace, and `fold` eases its start and its end.
live goal = if @layout == :stack { 1.0 } else { 0.0 }
var progress = @goal
pub live fold = @progress * @progress * (3.0 - 2.0 * @progress)

task animate_fold {
  run while @progress != @goal

  is_instant = Window.matches_media("(prefers-reduced-motion: reduce)")
  var last_frame = await Window.next_frame()
  while @progress != @goal {
    now = await Window.next_frame()
    step = if is_instant { 1.0 } else { (now - last_frame) / fold_milliseconds }
    @progress = @goal.clamp(@progress - step, @progress + step)
    last_frame = now
  }
}

pub fn reset() {
  (@chosen, @moved, @strain) = (none, none, 1.0)
  @progress = @goal
}

pub fn set_layout(next: Layout) { (@chosen, @strain) = (next, 1.0) }

pub fn go_to(minute: Int) {
  @moved = Viewport.around(minute, nursery.days)
  set_layout(:strip)
}

// The same from further down the page, where the chart may be out of sight.
pub fn show(minute: Int) {
  go_to(minute)
  Window.scroll_into_view("chart")
}

// Brings the strip to these days, unless its middle is already among them.
pub fn keep_in_view(days: Days) {
  span = days.span()
  if F64(span.from) <= @viewport.middle < F64(span.to) { return }
  @moved = Viewport.around(clock.night_of(days.first).from, nursery.days)
}

// Moves the strip, at the same zoom, if this minute is off either end of it.
pub fn bring_into_view(minute: Int) {
  distance = (@viewport.middle - F64(minute)) / @viewport.minutes
  if distance.abs() >= 0.5 { pan(distance) }
}

pub fn pan(distance: F64) {
  var next = @viewport
  next.pan(distance, nursery.days)
  @moved = next
}

// `position` is how far across the strip the pinch is, and `day` is the stack's row under it.
pub fn zoom(scale: F64, position: F64, day: Int) {
  if @layout == :stack {
    @strain = max(@strain * scale, 1.0)
    if @strain >= pinch_to_switch { go_to(clock.night_of(day).from) }
    return
  }

  var next = @viewport
  next.zoom(scale, position, nursery.days)
  unused_scale = scale * next.minutes / @viewport.minutes
  @moved = next
  @strain = min(@strain * unused_scale, 1.0)
  if @strain <= 1.0 / pinch_to_switch { set_layout(:stack) }
}
