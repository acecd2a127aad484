test "a feed that both parents noted counts once" {
  expect once_each([300, 100, 110, 100, 121].map(at => Feed { at }))
    == [100, 121, 300].map(at => Feed { at })
}

test "it runs from the earlier start to the later written end" {
  (first, second, minutes): (Length?, Length?, Length) =
    each((none, 40, 50), (5, none, 5), (60, 40, 60), (15, 10, 20))
  expect once_each([Feed { at: 110, minutes: second }, Feed { at: 100, minutes: first }])
    == [Feed { at: 100, minutes }]
}

test "it's a dream feed if either account says so" (first: Bool, second: Bool) {
  expect once_each([Feed { at: 100, is_dream: first }, Feed { at: 120, is_dream: second }])
    == [Feed { at: 100, is_dream: first or second }]
}
