// The shapes inside the chart's picture. Their colors are in drawing.css.
import ./clock { Days }
import ./frame { Frame, gutter, height, lane_count, path_of, top }
import ./nursery
import ./readout
import ./stretches { Span, Stretches }
import ./wording

pub view Lane(frame: Frame, lane: Int) {
  live asleep = readout.asleep_in(nursery.study.chart, lane)
  live unknown = readout.unknown_in(nursery.study.chart, lane)

  <g class="lane lane-{lane}">
    <path class="track" d={path_of(frame.boxes(lane, [frame.days.span()]))}/>
    <g class="unknown"><Bars frame={frame} lane={lane} spans={@unknown.spans}/></g>
    <g class="asleep"><Bars frame={frame} lane={lane} spans={@asleep.spans}/></g>
    if frame.fold == 0.0 {
      <Lengths frame={frame} lane={lane} spans={@asleep.spans}/>
      <Feeds frame={frame} lane={lane} are_dreams={false}/>
      <Feeds frame={frame} lane={lane} are_dreams={true}/>
    }
    (x, y) = frame.label_at(lane)
    <text class="name" x={x} y={y}>{nursery.name_of(lane)}</text>
  </g>
}

// Each feed is a dot under its lane, and each dream feed a ring.
view Feeds(frame: Frame, lane: Int, are_dreams: Bool) {
  live feeds = nursery.study.chart.babies.get(lane)?.feeds else []
  live starts =
    @feeds.filter(it => it.is_dream == are_dreams).map(it => Span { from: it.at, to: it.at + 1 })

  for i, box in frame.boxes(lane, @starts) key i {
    <circle class="feed" class.dream={are_dreams} cx={box.x} cy={box.y + box.height + 8.0} r="3"/>
  }
}

view Bars(frame: Frame, lane: Int, spans: [Span]) {
  if frame.fold == 0.0 {
    for i, box in frame.boxes(lane, spans) key i {
      <rect x={box.x} y={box.y} width={box.width} height={box.height} rx="5"/>
    }
  } else {
    <path d={path_of(frame.boxes(lane, spans))}/>
  }
}

// Writes its length on each sleep in the strip that has room.
view Lengths(frame: Frame, lane: Int, spans: [Span]) {
  for span in spans.filter(it => frame.room_for(it) >= 50.0) key span.from {
    box = frame.strip_box(lane, span)
    <text
      class="length"
      x={max(box.x, 0.0) + frame.room_for(span) / 2.0}
      y={box.y + box.height / 2.0}
    >
      {wording.length(span.length())}
    </text>
  }
}

// The nights, the dates and the hours behind the strip.
pub view StripAxis(frame: Frame) {
  live days = frame.days_in_view()
  live dates = frame.dates_in_view()

  <g class="axis" opacity={1.0 - frame.fold * 3.0}>
    for day in @days.first..=@days.last {
      night = clock.night_of(day)
      (from, to) = (frame.strip_x(night.from), frame.strip_x(night.to))
      <rect class="night" x={from} y={top - 4.0} width={to - from} height={height}/>
    }
    for date in @dates.first..=@dates.last {
      // A date's label stays in view until the next one pushes it out.
      (from, to) = (frame.strip_x(date * clock.day), frame.strip_x((date + 1) * clock.day))
      <text class="date" x={min(max(from, 0.0) + 4.0, to - 84.0)} y="14">
        {wording.full_date(date)}
      </text>
      <line class="midnight" x1={from} x2={from} y2="20"/>
    }
    for tick in frame.hour_ticks() {
      x = frame.strip_x(tick)
      <line x1={x} x2={x} y1={top - 4.0} y2={height}/>
      if 18.0 < x < frame.width - 18.0 {
        <text class="hour" x={x} y={top - 11.0}>{wording.time_of_day(tick)}</text>
      }
    }
  </g>
}

// The dates down the side of the stack, and the hours over each of its columns.
pub view StackAxis(frame: Frame) {
  <g class="axis" opacity={frame.fold * 3.0 - 2.0}>
    for day in frame.days.spaced(18.0 / frame.row_height()) {
      <text class="row" x={gutter - 7.0} y={frame.row_y(day) + max(frame.row_height() / 2.0, 5.0)}>
        {wording.date(day)}
      </text>
    }
    for lane in 0..lane_count {
      column = frame.column(lane)
      for hours in column_hours(column.width) {
        x = column.x + column.width * F64(hours * clock.hour - clock.morning) / F64(clock.day)
        <line class="tick" x1={x} x2={x} y1={top - 6.0} y2={top - 1.0}/>
        <text class="hour" x={x} y={top - 11.0}>{wording.time_of_day(hours * clock.hour)}</text>
      }
    }
  </g>
}

fn column_hours(width: F64) -> List<Int> {
  if width >= 150.0 { [12, 18, 24] } else { [12, 24] }
}

// Dims the days on either side of those that are brushed.
pub view Veil(frame: Frame, brushed: Days) {
  live outside = Stretches.of([brushed.span()]).gaps_in(frame.days.span())

  for lane in 0..lane_count {
    <path class="veil" d={path_of(frame.boxes(lane, @outside.spans))}/>
  }
}

pub view Highlight(frame: Frame, lane: Int, span: Span) {
  <g class="highlight"><Bars frame={frame} lane={lane} spans={[span]}/></g>
}

pub view Hatching() {
  <pattern
    id="hatching"
    width="5"
    height="5"
    patternUnits="userSpaceOnUse"
    patternTransform="rotate(45)"
  >
    <rect class="hatch-ground" width="5" height="5"/>
    <rect class="hatch" width="1.8" height="5"/>
  </pattern>
}
