// The shapes inside the chart's picture. Their colors are in drawing.css.
import ./clock
import ./frame { Box, Frame, height, top }
import ./nursery
import ./readout
import ./stretches { Span }
import ./wording

pub view Lane(frame: Frame, lane: Int) {
  live asleep = readout.asleep_in(nursery.study.chart, lane)
  live unknown = readout.unknown_in(nursery.study.chart, lane)
  live feeds =
    nursery.study.chart.babies.get(lane)?.feeds.map(at => Span { from: at, to: at + 1 }) else []

  <g class="lane lane-{lane}">
    track = frame.strip_box(lane, frame.days.span())
    <rect class="track" y={track.y} width={frame.width} height={track.height}/>
    <g class="unknown"><Bars boxes={frame.boxes(lane, @unknown.spans)}/></g>
    <g class="asleep"><Bars boxes={frame.boxes(lane, @asleep.spans)}/></g>
    for i, feed in frame.boxes(lane, @feeds) key i {
      <circle class="feed" cx={feed.x} cy={feed.y + feed.height + 8.0} r="3"/>
    }
    <text class="name" x="2" y={track.y - 7.0}>{nursery.name_of(lane)}</text>
  </g>
}

view Bars(boxes: [Box]) {
  for i, box in boxes key i {
    <rect x={box.x} y={box.y} width={box.width} height={box.height} rx="5"/>
  }
}

// The nights, the dates and the hours behind the strip.
pub view StripAxis(frame: Frame) {
  live days = frame.days_in_view()
  live dates = frame.dates_in_view()

  <g class="axis">
    for day in @days.first..=@days.last {
      night = clock.night_of(day)
      (from, to) = (frame.strip_x(night.from), frame.strip_x(night.to))
      <rect class="night" x={from} y={top - 4.0} width={to - from} height={height}/>
    }
    for date in @dates.first..=@dates.last {
      // A date's label stays in view until the next one pushes it out.
      (from, to) = (frame.strip_x(date * clock.day), frame.strip_x((date + 1) * clock.day))
      <text class="date" x={min(max(from, 0.0) + 4.0, to - 84.0)} y="14">
        {wording.full_date(date)}
      </text>
      <line class="midnight" x1={from} x2={from} y2="20"/>
    }
    for tick in frame.hour_ticks() {
      x = frame.strip_x(tick)
      <line x1={x} x2={x} y1={top - 4.0} y2={height}/>
      if 18.0 < x < frame.width - 18.0 {
        <text class="hour" x={x} y={top - 11.0}>{wording.time_of_day(tick)}</text>
      }
    }
  </g>
}

pub view Highlight(frame: Frame, lane: Int, span: Span) {
  <g class="highlight"><Bars boxes={frame.boxes(lane, [span])}/></g>
}

pub view Hatching() {
  <pattern
    id="hatching"
    width="5"
    height="5"
    patternUnits="userSpaceOnUse"
    patternTransform="rotate(45)"
  >
    <rect class="hatch-ground" width="5" height="5"/>
    <rect class="hatch" width="1.8" height="5"/>
  </pattern>
}
