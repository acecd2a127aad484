// Where each minute of each lane is drawn, in pixels.
//
// Each lane is a run of tiles, one to a day. In the strip they lie end to end, and in the stack
// they lie one under another. Folding slides each tile from the one place to the other.
import ./clock { Days }
import ./stretches { Span }
import ./viewport { Viewport }

pub const height = 406.0
pub const lane_count = 4
pub const shared_lane = 3

// The dates and the hours are above this.
pub const top = 46.0

const lane_pitch = 90.0
const label_height = 24.0
const bar_height = 52.0

// In the stack, the dates are to the left of this.
pub const gutter = 46.0

const tallest_row = 40.0

pub data Box { x: F64, y: F64, width: F64, height: F64 }

pub data Spot { lane: Int, minute: Int }

// `fold` runs from 0 for the strip to 1 for the stack.
pub data Frame { width: F64, days: Days, viewport: Viewport, fold: F64 }

pub fn Frame.strip_x(self, minute: Int) -> F64 {
  (F64(minute) - @viewport.start()) * @width / @viewport.minutes
}

pub fn Frame.strip_box(self, lane: Int, span: Span) -> Box {
  x = @strip_x(span.from)
  y = top + F64(lane) * lane_pitch + label_height
  Box { x, y, width: @strip_x(span.to) - x, height: bar_height }
}

// How many pixels of a span are in the strip's view.
pub fn Frame.room_for(self, span: Span) -> F64 {
  min(@strip_x(span.to), @width) - max(@strip_x(span.from), 0.0)
}

pub fn Frame.row_height(self) -> F64 { min((height - top) / F64(@days.count()), tallest_row) }

pub fn Frame.row_y(self, day: Int) -> F64 { top + F64(day - @days.first) * @row_height() }

// All of a lane's rows in the stack.
pub fn Frame.column(self, lane: Int) -> Box {
  gap = (@width / 70.0).clamp(5.0, 14.0)
  pitch = (@width - gutter + gap) / F64(lane_count)
  Box {
    x: gutter + F64(lane) * pitch,
    y: top,
    width: pitch - gap,
    height: @row_y(@days.last + 1) - top,
  }
}

fn Frame.tile(self, lane: Int, day: Int) -> Box {
  (flat, column) = (@strip_box(lane, Days.between(day, day).span()), @column(lane))
  row_gap = if @row_height() >= 6.0 { @row_height() / 8.0 } else { 0.0 }

  // Far days have a long way to come, so they set off sideways early.
  gathered = 1.0 - (1.0 - @fold).pow(7.0)
  Box {
    x: mix(flat.x, column.x, gathered),
    y: mix(flat.y, @row_y(day), @fold),
    width: mix(flat.width, column.width, gathered),
    height: mix(flat.height, @row_height() - row_gap, gathered),
  }
}

fn mix(from: F64, to: F64, share: F64) -> F64 { from * (1.0 - share) + to * share }

// The boxes that draw these spans in a lane, leaving out any that are off the frame. In the strip
// each span is one box, and once it folds, a span has a box in each day's row.
pub fn Frame.boxes(self, lane: Int, spans: [Span]) -> List<Box> {
  all = if @fold == 0.0 { spans.map(span => @strip_box(lane, span)) } else { @folded(lane, spans) }
  all.filter(box => box.x < @width and box.x + box.width > 0.0)
}

fn Frame.folded(self, lane: Int, spans: [Span]) -> List<Box> {
  tiles = List.filled_by(@days.count(), index => @tile(lane, @days.first + index))
  var boxes = List<Box>()
  for span in spans {
    for day in clock.day_of(span.from)..=clock.day_of(span.to - 1) {
      tile = tiles.get(day - @days.first) else continue
      (start, scale) = (clock.start_of(day), tile.width / F64(clock.day))
      (from, to) = (max(span.from - start, 0), min(span.to - start, clock.day))
      boxes.push(Box { ..tile, x: tile.x + F64(from) * scale, width: F64(to - from) * scale })
    }
  }

  boxes
}

// Where a lane's name begins.
pub fn Frame.label_at(self, lane: Int) -> (F64, F64) {
  strip_y = top + F64(lane) * lane_pitch + label_height - 7.0
  (mix(2.0, @column(lane).x, @fold), mix(strip_y, 16.0, @fold))
}

// The days that are at least partly in the strip's view.
pub fn Frame.days_in_view(self) -> Days {
  Days.between(clock.day_of(@minute_at(0.0)), clock.day_of(@minute_at(@width) - 1))
}

// The same for the calendar's dates, which change at midnight.
pub fn Frame.dates_in_view(self) -> Days {
  Days.between(@minute_at(0.0).floor_div(clock.day), (@minute_at(@width) - 1).floor_div(clock.day))
}

pub fn Frame.minute_at(self, x: F64) -> Int {
  whole = @days.span()
  @viewport.minute_at(x / @width).floor().to_int_clamped(whole.from, whole.to)
}

// The stack's row at this height, or the nearest one.
pub fn Frame.day_at(self, y: F64) -> Int {
  @days.first + ((y - top) / @row_height()).floor().to_int_clamped(0, @days.count() - 1)
}

pub fn Frame.spot_at(self, x: F64, y: F64) -> Spot? {
  if not (0.0 <= x < @width and top <= y < height) { return none }
  if @fold == 1.0 { return @spot_in_stack(x, y) }
  if @fold > 0.0 { return none }
  lane = ((y - top) / lane_pitch).floor().to_int_clamped(0, lane_count - 1)
  Spot { lane, minute: @minute_at(x) }
}

fn Frame.spot_in_stack(self, x: F64, y: F64) -> Spot? {
  for lane in 0..lane_count {
    column = @column(lane)
    share = (x - column.x) / column.width
    if 0.0 <= share < 1.0 and y < column.y + column.height {
      into_day = (share * F64(clock.day)).floor().to_int_clamped(0, clock.day - 1)
      return Spot { lane, minute: clock.start_of(@day_at(y)) + into_day }
    }
  }

  none
}

// The hours to label in the strip, which are far enough apart to read.
pub fn Frame.hour_ticks(self) -> List<Int> {
  hour_width = F64(clock.hour) * @width / @viewport.minutes
  step =
    clock.hour * ([1, 2, 3, 6, 12].first_where(hours => F64(hours) * hour_width >= 52.0) else 24)
  var ticks = List<Int>(), tick = @minute_at(0.0).ceil_div(step) * step
  while tick <= @minute_at(@width) {
    ticks.push(tick)
    tick += step
  }

  ticks
}

// Thousands of boxes draw far faster as one path than as an element each.
pub fn path_of(boxes: [Box]) -> Text {
  var path = ""
  for box in boxes {
    width = rounded(box.width)
    path.add("M{rounded(box.x)} {rounded(box.y)}h{width}v{rounded(box.height)}h{-width}z")
  }

  path
}

fn rounded(pixels: F64) -> F64 { (pixels * 100.0).round() / 100.0 }
