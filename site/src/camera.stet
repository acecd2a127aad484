// How the person is looking at the chart.
import ./nursery
import ./viewport { Viewport }

// This is none until they move the strip.
var moved: Viewport? = none

pub live viewport = @moved else Viewport.on_day(nursery.days.last, nursery.days)

pub fn reset() { @moved = none }

pub fn pan(distance: F64) {
  var next = @viewport
  next.pan(distance, nursery.days)
  @moved = next
}

pub fn zoom(scale: F64, position: F64) {
  var next = @viewport
  next.zoom(scale, position, nursery.days)
  @moved = next
}
