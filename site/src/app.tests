import test_tabs { css, open_tab }

with test_tabs

test "the page opens on a sample, with a lane for each baby and one for all three" {
  tab = open_tab("/")
  expect tab.texts(css(".lane .name")) == ["Ada", "Ben", "Cleo", "All three"]
  tab.type("Notes to show", "Sample: One night owl")
  expect tab.texts(css(".lane .name")) == ["Ivy", "Leo", "Milo", "All three"]
}
