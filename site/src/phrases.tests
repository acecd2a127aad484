import ./pieces { pieces_of }

const names: List<Text> = ["ada", "ben", "cleo"]

// Each phrase as its babies' numbers and its verbs.
fn read(line: Str, heading: Words = Words {}) -> List<Text> {
  :entries(phrases) = read_line(pieces_of(line), names, heading) else return []
  phrases.map(phrase => {
    "{phrase.babies.map(baby => "{baby}").join("")} {phrase.verbs.map(verb => verb.name).join("+")}"
  })
}

test "the words of an entry can come in any order" {
  line = each("Ben woke 2am", "2am Ben woke", "Ben 2am woke", "Mum: woke 2am ben", "Ben, woke, 2am")
  expect read(line) == ["1 wake"]
}

test "an entry can be for several babies" {
  expect read("Ada, Ben & Cleo asleep 7pm") == ["012 sleep"]
  expect read("all fed 2am 120") == ["012 feed"]
}

test "a line carries its baby and its verb along" {
  expect read("Ada down 7:30, Ben 7:45") == ["0 sleep", "1 sleep"]
  expect read("Ada asleep 7pm woke 2am fed 2:10 90ml") == ["0 sleep", "0 wake", "0 feed"]
  expect read("7pm Ada asleep 2am woke") == ["0 sleep", "0 wake"]
  expect read("Ada up 1-1:30, 3-3:30") == ["0 wake", "0 wake"]
  expect read("Ada woke 2am, 2:30-6") == ["0 wake", "0 sleep"]
}

test "an aside isn't an entry" {
  expect read("Ada woke 2am, Ben still asleep, Cleo woke 3am") == ["0 wake", "2 wake"]
  expect read("Ada woke 2am, Ben fussy, fed 3am") == ["0 wake", "1 feed"]
  expect read("What a night").is_empty()
}

test "a heading supplies what a line leaves out" {
  expect read("1-2pm", heading: Words { babies: [2] }) == ["2 sleep"]
  expect read("Ada 1-1:20pm", heading: Words { verbs: [:feed] }) == ["0 feed"]
}

test "a line that may not be a sleep is refused" {
  line = each(
    "Ada bath 6-6:30pm",
    "Ada 6-6:30pm bath",
    "Ada didn’t sleep 1-2pm",
    "Ada no nap 1pm",
    "Ada 7pm-6am woke twice",
    "Ada woke and slept 2-4am",
    "Ada 7pm",
    "Ada asleep at half 1",
  )

  expect read(line) fails Misread.unclear
}

expect read("Ada asleep 7pm, Bne asleep 7:30") fails Misread.stranger("Bne")
expect read("Ada & Bne nap 5-5:30") fails Misread.stranger("Bne")
expect read("Ada’s nap 4-4:30") == ["0 nap"]
expect read("asleep 7pm") fails Misread.nobody
expect read("Ada asleep 27:00") fails Misread.bad_time("27:00")
