// The days that the figures are about, which the person picks by dragging.
import ./clock { Days }
import ./nursery

// Where a drag began, and what to go back to if it's interrupted.
data Drag { anchor: Int, before: Days? }

var brushed: Days? = none
var drag: Drag? = none

pub live days = @brushed?.within(nursery.days) else nursery.days
pub live is_everything = @days == nursery.days
pub live is_dragging = @drag is not none

pub fn select(chosen: Days) { @brushed = chosen }

pub fn clear() { (@brushed, @drag) = (none, none) }

pub fn begin(day: Int) { @drag = Drag { anchor: day, before: @brushed } }

pub fn extend(day: Int) {
  if @drag is some(drag) { @brushed = Days.between(drag.anchor, day) }
}

pub fn finish() { @drag = none }

pub fn cancel() {
  if @drag is some(drag) { @brushed = drag.before }
  @drag = none
}
