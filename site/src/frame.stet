// Where each minute of each lane is drawn, in pixels.
import ./clock { Days }
import ./stretches { Span }
import ./viewport { Viewport }

pub const height = 432.0
pub const lane_count = 4
pub const shared_lane = 3

// The dates and the hours are above this.
pub const top = 46.0

const lane_pitch = 96.0
const label_height = 26.0
const bar_height = 52.0

pub data Box { x: F64, y: F64, width: F64, height: F64 }

pub data Spot { lane: Int, minute: Int }

pub data Frame { width: F64, days: Days, viewport: Viewport }

pub fn Frame.strip_x(self, minute: Int) -> F64 {
  (F64(minute) - @viewport.start()) * @width / @viewport.minutes
}

pub fn Frame.strip_box(self, lane: Int, span: Span) -> Box {
  x = @strip_x(span.from)
  y = top + F64(lane) * lane_pitch + label_height
  Box { x, y, width: @strip_x(span.to) - x, height: bar_height }
}

fn Frame.shows(self, box: Box) -> Bool { box.x < @width and box.x + box.width > 0.0 }

// The boxes that draw these spans in a lane, leaving out any that are off the frame.
pub fn Frame.boxes(self, lane: Int, spans: [Span]) -> List<Box> {
  spans.map(span => @strip_box(lane, span)).filter(box => @shows(box))
}

// The days that are at least partly in the strip's view.
pub fn Frame.days_in_view(self) -> Days {
  Days.between(clock.day_of(@minute_at(0.0)), clock.day_of(@minute_at(@width) - 1))
}

// The same for the calendar's dates, which change at midnight.
pub fn Frame.dates_in_view(self) -> Days {
  Days.between(@minute_at(0.0).floor_div(clock.day), (@minute_at(@width) - 1).floor_div(clock.day))
}

fn Frame.minute_at(self, x: F64) -> Int {
  whole = @days.span()
  @viewport.minute_at(x / @width).floor().to_int_clamped(whole.from, whole.to)
}

pub fn Frame.spot_at(self, x: F64, y: F64) -> Spot? {
  if not (0.0 <= x < @width and top <= y < height) { return none }
  Spot {
    lane: ((y - top) / lane_pitch).floor().to_int_clamped(0, lane_count - 1),
    minute: @minute_at(x),
  }
}

// The hours to label in the strip, which are far enough apart to read.
pub fn Frame.hour_ticks(self) -> List<Int> {
  hour_width = F64(clock.hour) * @width / @viewport.minutes
  step =
    clock.hour * ([1, 2, 3, 6, 12].first_where(hours => F64(hours) * hour_width >= 52.0) else 24)
  var ticks = List<Int>(), tick = @minute_at(0.0).ceil_div(step) * step
  while tick <= @minute_at(@width) {
    ticks.push(tick)
    tick += step
  }

  ticks
}
