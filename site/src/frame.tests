// Ten days, with the second of them in the middle of the strip at half a pixel to the minute.
fn frame_at(fold: F64) -> Frame {
  days = Days.between(0, 9)
  Frame { width: 900.0, days, viewport: Viewport.around(2400, days), fold }
}

// From 22:00 on the second day to 08:00 on the third.
const long_night = Span { from: 2760, to: 3360 }

test "the strip draws a sleep as one box, over midnight and into the next day" {
  expect frame_at(0.0).boxes(1, [long_night])
    == [Box { x: 630.0, y: 160.0, width: 300.0, height: 52.0 }]
  expect frame_at(0.0).boxes(1, [Span { from: 9000, to: 9100 }]).is_empty()
}

test "the stack carries a sleep on to the next row only at 7 am" {
  stack = frame_at(1.0)
  column = stack.column(2)
  boxes = stack.boxes(2, [long_night])
  expect boxes.map(box => box.y) == [stack.row_y(1), stack.row_y(2)]
  expect boxes.map(box => ((box.x - column.x) / column.width * 24.0).round()) == [15.0, 0.0]
  expect boxes.map(box => (box.width / column.width * 24.0).round()) == [9.0, 1.0]
}

type Lane = Int where 0 <= it < 4
type Minute = Int where 420 <= it < 14_820

test "pointing at where a minute is drawn finds that minute" (lane: Lane, minute: Minute) {
  frame = frame_at(each(0.0, 1.0))
  for box in frame.boxes(lane, [Span { from: minute, to: minute + 1 }]) {
    expect frame.spot_at(box.x + box.width / 2.0, box.y + box.height / 2.0) == Spot { lane, minute }
  }
}

expect path_of([Box { x: 1.004, y: 2.0, width: 3.5, height: 4.0 }]) == "M1 2h3.5v4h-3.5z"
