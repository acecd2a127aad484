import test_tabs { css, open_tab }

with test_tabs

test "the page opens on a sample, with a lane for each baby and one for all three" {
  tab = open_tab("/")
  expect tab.texts(css(".lane .name")) == ["Ada", "Ben", "Cleo", "All three"]
  tab.type("Notes to show", "Sample: One night owl")
  expect tab.texts(css(".lane .name")) == ["Ivy", "Leo", "Milo", "All three"]
}

test "dragging the strip to the right goes back in time" {
  tab = open_tab("/")
  expect tab.texts(css(".date")) == ["Sun 27 Dec", "Mon 28 Dec"]
  tab.point_at(css("#chart"), 10.0, 100.0)
  tab.pointer_down()
  tab.point_at(css("#chart"), 950.0, 100.0)
  tab.pointer_up()
  expect tab.texts(css(".date")) == ["Sat 26 Dec", "Sun 27 Dec"]
}
