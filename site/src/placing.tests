import ./pieces { pieces_of }
import ./times

fn shown(minutes: Int) -> Text { "{minutes / 60}:{(minutes % 60).zero_pad(2)}" }

// Places one baby's entries in turn. Hours from 24 up are on the next morning.
fn placed(entries: [(Str, Clue)]) -> List<Text> {
  var cursor = Cursor(), found = List<Text>()
  for (text, clue) in entries {
    var at = 0
    match times.take_when(pieces_of(text), edit at) {
      some(:at(time)) => found.push(shown(cursor.place(time, clue)))
      some(:between(start, end)) => {
        span = cursor.place_range(start, end, clue)
        found.push("{shown(span.from)}-{shown(span.to)}")
      }
      else => panic("the test has another kind of time")
    }
  }

  found
}

fn plain(entries: [Str]) -> List<Text> { placed(entries.map(text => (text, Clue.nothing))) }

test "a range runs forward, over midnight if it has to" {
  expect plain(["19:30-7:45"]) == ["19:30-31:45"]
  expect plain(["7pm-6"]) == ["19:00-30:00"] and plain(["7-6am"]) == ["19:00-30:00"]
  expect plain(["11-1pm"]) == ["11:00-13:00"] and plain(["12:30-1:15"]) == ["12:30-13:15"]
}

test "the small hours follow the evening that's written above them" {
  expect plain(["19:30-02:10", "02:40-06:30", "07:15"]) == ["19:30-26:10", "26:40-30:30", "31:15"]
  expect plain(["02:40-06:30", "19:30-02:10"]) == ["2:40-6:30", "19:30-26:10"]
  expect placed([("19:30", :nothing), ("7:45", :waking)]) == ["19:30", "31:45"]
}

test "a second parent's daytime entries stay on their date" {
  expect plain(["9:00-10:00", "19:30-6:30", "9:05-10:00"])[2] == "9:05-10:00"
  expect plain(["9-10", "1:30-3", "1:25-3:05"])[2] == "13:25-15:05"
}

test "tomorrow's early nap isn't a repeat of today's" {
  expect plain(["07:04-09:13", "19:00-05:00", "06:54-09:13"])[2] == "30:54-33:13"
}

test "times with no am or pm are taken in order through the day" {
  expect plain(["9:30-10:45", "1-2:30", "7:30-11", "11:30-3", "3:20-6"])
    == ["9:30-10:45", "13:00-14:30", "19:30-23:00", "23:30-27:00", "27:20-30:00"]
  expect placed([("7pm", :nothing), ("6:30", :waking)]) == ["19:00", "30:30"]
}

test "a nap is in the daytime, and bedtime is in the evening" {
  expect placed([("1-2", :nap), ("9-10", :nap), ("7", :bedtime)])
    == ["13:00-14:00", "9:00-10:00", "19:00"]
}
