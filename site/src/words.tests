import ./pieces { pieces_of }

fn guess(lines: [Str]) -> List<Text> { guess_names(lines.map(pieces_of)) }

test "names are found wherever a line puts them" {
  expect guess(["Sam: Zoë asleep 7pm", "2am fed Ben 90ml", "Cleo: 1-2pm"]) == ["Zoë", "Ben", "Cleo"]
  expect guess(["all but Ada 1-2pm", "all 3-4pm except for Ben", "all 5-6pm, apart from Cleo"])
    == ["Ada", "Ben", "Cleo"]
  expect guess(["A, B & C down 7pm"]) == ["A", "B", "C"]
  expect guess(["Ada:", "1-2pm", "Ben down 7, Cleo 7:30"]) == ["Ada", "Ben", "Cleo"]
}

test "remarks and slips don't become names" {
  expect guess([
    "What a day",
    "Ada asleep 7pm easily",
    "all fed 2am hungrily",
    "all up 6 but cross",
  ]) == ["Ada"]
  expect guess(["Bne 1-2", "Ada, Ben and Cleo 3-4", "ada, ben and cleo 5-6"])
    == ["Ada", "Ben", "Cleo"]
}

expect declared_names(pieces_of("Babies: Ada, Ben and Cleo")) == ["Ada", "Ben", "Cleo"]
expect declared_names(pieces_of("Babies: fed 2am, Ada asleep")) is none
