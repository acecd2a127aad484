import ./pieces { pieces_of }

const names: List<Text> = ["ada", "ben", "cleo"]

// Each phrase as its babies' numbers and its verbs.
fn read(line: Str, heading: Words = Words {}) -> List<Text> {
  :entries(phrases) = read_line(pieces_of(line), names, heading) else return []
  phrases.map(phrase => {
    "{phrase.babies.map(baby => "{baby}").join("")} {phrase.verbs.map(verb => verb.name).join("+")}"
  })
}

test "the words of an entry can come in any order" {
  line = each("Ben woke 2am", "2am Ben woke", "Ben 2am woke", "Mum: woke 2am ben", "Ben, woke, 2am")
  expect read(line) == ["1 wake"]
}

test "an entry can be for several babies" {
  expect read("Ada, Ben & Cleo asleep 7pm") == ["012 sleep"]
  expect read("all fed 2am 120") == ["012 feed"]
}

test "a line carries its baby and its verb along" {
  expect read("Ada down 7:30, Ben 7:45") == ["0 sleep", "1 sleep"]
  expect read("Ada asleep 7pm woke 2am fed 2:10 90ml") == ["0 sleep", "0 wake", "0 feed"]
  expect read("7pm Ada asleep 2am woke") == ["0 sleep", "0 wake"]
  expect read("Ada up 1-1:30, 3-3:30") == ["0 wake", "0 wake"]
  expect read("Ada woke 2am, 2:30-6") == ["0 wake", "0 sleep"]
}

test "an aside isn't an entry" {
  expect read("Ada woke 2am, Ben still asleep, Cleo woke 3am") == ["0 wake", "2 wake"]
  expect read("Ada woke 2am, Ben fussy, fed 3am") == ["0 wake", "1 feed"]
  expect read("What a night").is_empty()
}

test "a heading supplies what a line leaves out" {
  expect read("1-2pm", heading: Words { babies: [2] }) == ["2 sleep"]
  expect read("Ada 1-1:20pm", heading: Words { verbs: [:feed] }) == ["0 feed"]
}

test "an exception belongs to the entry that it's written beside" {
  expect read("all down 7pm, up 6am except Cleo") == ["012 sleep", "01 wake"]
  expect read("all but Cleo down 7pm, up 6am") == ["01 sleep", "01 wake"]
  expect read("all down 7pm, except Cleo, up 6am") == ["01 sleep", "01 wake"]
  expect read("all fed 6pm, down except Cleo 7pm") == ["012 feed", "01 sleep"]
  expect read("all down 7pm not Cleo all up 6am") == ["01 sleep", "012 wake"]
  expect read("all nap 1-2pm, slept well except Cleo") == ["01 nap"]
  expect read("all down 7pm, Ada woke 2am, all but Ada slept on") == ["012 sleep", "0 wake"]
}

test "an exception can list two babies" {
  line = each(
    "all but Ben, Cleo nap 1-2",
    "all nap 1-2 except Ben, Cleo",
    "all nap 1-2, not Ben or Cleo",
  )
  expect read(line) == ["0 nap"]
  expect read("all nap 1-2 except Ben, Cleo fed 3") == ["02 nap", "2 feed"]
}

test "a name beside all can have a time of its own" {
  expect read("all down 7pm, Cleo 7:30") == ["012 sleep", "2 sleep"]
  line = each("all down 7pm except Cleo 7:30", "all down 7pm, but Cleo asleep 7:30")
  expect read(line) == ["01 sleep", "2 sleep"]
}

test "still is about the baby that it's written beside" {
  expect read("Cleo still awake, Ben woke 3am") == ["1 wake"]
  expect read("Ben still asleep, Cleo asleep 3am") == ["2 sleep"]
  expect read("Ben still asleep, fed 3am") == ["1 still+sleep+feed"]
  line = each("all asleep 7pm but Cleo still awake", "all asleep 7pm, but Cleo still awake")
  expect read(line) == ["01 sleep"]
}

test "all can come with all three names" {
  expect read("Ada, Ben and Cleo all asleep 7pm") == ["012 sleep"]
  expect read("Ada and Ben all asleep 7pm") fails Misread.all_and_name
}

test "but is just a word where it leaves nobody out of all" {
  expect read("Ada down 7pm but Ben down 7:30") == ["0 sleep", "1 sleep"]
  line = each("all down 7pm but fussy", "all down 7pm, not easily", "all down 7pm but I wasn't")
  expect read(line) == ["012 sleep"]
}

test "an exception that can't be followed is refused" {
  expect read(
    each("all but Cloe nap 1-2", "all nap 1-2, not Cloe", "all nap 1-2 except Ben and Cloe")
  ) fails Misread.stranger("Cloe")
  expect read("all but one nap 1-2") fails Misread.stranger("one")
  expect read(
    each("all but Ada, Ben and Cleo nap 1-2", "kids except Cleo nap 1-2", "not Cleo")
  ) fails Misread.unclear_exception
  expect read(
    each("all 7pm-6am but Cleo woke", "2am all fed except Cleo who was asleep")
  ) fails Misread.unclear
  expect read(
    each("Cleo slept all 7pm-6am", "all nap 1-2, Cleo awake, fed 3")
  ) fails Misread.all_and_name
}

test "a line that may not be a sleep is refused" {
  line = each(
    "Ada bath 6-6:30pm",
    "Ada 6-6:30pm bath",
    "Ada didn’t sleep 1-2pm",
    "Ada no nap 1pm",
    "Ada 7pm-6am woke twice",
    "Ada woke and slept 2-4am",
    "Ada 7pm",
    "Ada asleep at half 1",
  )

  expect read(line) fails Misread.unclear
}

expect read("Ada asleep 7pm, Bne asleep 7:30") fails Misread.stranger("Bne")
expect read("Ada & Bne nap 5-5:30") fails Misread.stranger("Bne")
expect read("Cleo slept all night 7pm-6am") == ["2 sleep+night"]
expect read("Ada’s nap 4-4:30") == ["0 nap"]
expect read("asleep 7pm") fails Misread.nobody
expect read("Ada asleep 27:00") fails Misread.bad_time("27:00")
