import test_tabs { BrowserTab, css }
import ./helpers { five_nights, open_with }

with test_tabs

// The percentage that a baby's curve has at each quarter of an hour from 7 am.
fn curve(tab: BrowserTab, baby: Int) -> List<Int> {
  path = tab.attribute(css("#usual-day .curve.lane-{baby}"), "d") else ""
  path.replace("M", "L").split('L').list().filter_map(point => {
    y = try (try point.cut(' ').1).to_float()
    ((168.0 - y) / 1.46).round().to_int()
  })
}

test "each week has its own figure, and a week with no notes has none" {
  tab = open_with(
    "4 Jan\nall 9-10, 13:00-14:00\nAda 11:00-12:00\n18 Jan\nall 9-10, 14:00-15:00\nBen 11:00-13:00"
  )
  expect tab.texts(css(".week text")) == ["67%", "50%"]

  // The scale runs from 168 pixels for 0% up to 22 for 100%.
  expect tab.attribute(css(".week:last-of-type circle"), "cy") == "95"
  expect (tab.attribute(css("#weeks .curve"), "d") else "").ends_with(" 95.0")
  expect not (tab.attribute(css("#weeks .curve"), "d") else "L").contains("L")
}

test "each baby's usual day comes from its own sleeps on the brushed days" {
  tab = open_with(five_nights)

  // At 19:15 on Monday only Ada slept, and Wednesday's is unknown for Cleo.
  expect [0, 1, 2].map(baby => curve(tab, baby)[49]) == [100, 80, 75]
  tab.type("First night", "1")
  expect [0, 1, 2].map(baby => curve(tab, baby)[49]) == [100, 100, 100]
}

test "babies with the same usual day don't hide each other" {
  tab = open_with("4 Jan\nall 9-10, 1-2pm, 7pm-6am")
  expect curve(tab, 0) == curve(tab, 1) and curve(tab, 1) == curve(tab, 2)
  boxes = tab.bounding_boxes(css("#usual-day .curve"))

  // Each line is 2 pixels wide.
  expect every i in 1..3 {
    boxes[i].x - boxes[i - 1].x > 2.0 and boxes[i].y - boxes[i - 1].y > 2.0
  }
}
