// Which part of the strip is in view.
import ./clock { Days }

const narrowest = F64(6 * clock.hour)
const widest = F64(3 * clock.day)

pub type Viewport { pub readonly middle: F64, pub readonly minutes: F64 }

// Shows a day and a bit, around a minute.
pub fn Viewport.around(minute: Int, days: Days) -> Viewport {
  Viewport { middle: F64(minute), minutes: F64(30 * clock.hour) }.kept_in(days)
}

// Shows all of a few days, or else the last of many.
pub fn Viewport.opening(days: Days) -> Viewport {
  latest = Viewport.around(days.span().to, days)
  if F64(days.span().length()) > widest { return latest }
  Viewport { ..latest, minutes: widest }.kept_in(days)
}

pub fn Viewport.start(self) -> F64 { @middle - @minutes / 2.0 }

// Positions and distances are fractions of the strip's width.
pub fn Viewport.minute_at(self, position: F64) -> F64 { @start() + position * @minutes }

pub fn Viewport.pan(edit self, distance: F64, days: Days) {
  self = Viewport { ..self, middle: @middle - distance * @minutes }.kept_in(days)
}

// The minute at `position` stays there, unless an end of the notes stops it.
pub fn Viewport.zoom(edit self, scale: F64, position: F64, days: Days) {
  minutes = (@minutes / scale).clamp(narrowest, widest_for(days))
  middle = @minute_at(position) + (0.5 - position) * minutes
  self = Viewport { middle, minutes }.kept_in(days)
}

pub fn Viewport.can_zoom_in(self) -> Bool { @minutes > narrowest }

fn widest_for(days: Days) -> F64 { min(widest, F64(days.span().length())) }

pub fn Viewport.kept_in(self, days: Days) -> Viewport {
  (whole, minutes) = (days.span(), min(@minutes, widest_for(days)))
  middle = max(min(@middle, F64(whole.to) - minutes / 2.0), F64(whole.from) + minutes / 2.0)
  Viewport { middle, minutes }
}
