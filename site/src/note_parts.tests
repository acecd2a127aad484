// What tests of several subjects write their notes from, and compare the lanes by.
import ./dates
import ./helpers { pairs }
import ./lane
import ./note_helpers { chart_of, monday, on_monday, shown }
import ./wording

// Most tests count in fives of minutes, so that times often meet.
pub type Fives = Int where 1 <= it <= 9

pub type MinuteOfDay = Int where 0 <= it < 1440
pub type DayOfMonth = Int where 5 <= it <= 28
pub type Quantity = Int where 1 <= it <= 250

// How far one parent's time is from the other's.
pub type Slip = Int where -20 <= it <= 20

// How two parents' notes are put together.
pub type Pasting = one_after_the_other | date_by_date | under_headings

// How a remark is set off from its entry.
pub type Setting = bare | commas | brackets

// "7:05pm" or "19:05"
pub fn clock_time(minute: Int, has_half: Bool) -> Text {
  if not has_half { return wording.time_of_day(minute) }
  hour = minute % 1440 / 60
  "{(hour + 11) % 12 + 1}:{(minute % 60).zero_pad(2)}{if hour < 12 { "am" } else { "pm" }}"
}

// "19:05-02:10"
pub fn range_text(from: Int, to: Int) -> Text {
  "{wording.time_of_day(from)}-{wording.time_of_day(to)}"
}

pub fn dated_line(minute: Int, is_in_words: Bool, entry: Str) -> Text {
  day = minute / 1440
  if is_in_words {
    "{wording.full_date(day)} 2027: {entry}"
  } else {
    "{dates.date_of(day)} {entry}"
  }
}

// The words that leave a baby out of "all".
pub const excepting: [Str] = ["but", "except", "except for", "apart from", "not", "but not"]

// Each kind of entry, as its verb and its time.
pub const doings: [(Str, Str)] = [
  ("nap", "1-2:30pm"), ("", "19:00-06:00"), ("asleep", "7pm"), ("up", "2-2:30am"), ("woke", "6am"),
  ("fed", "2am"),
]

// Lines with a sleep, for a remark to follow.
pub const sleeps_told: [Str] = [
  "Ada 7pm-6am", "all slept 19:00-06:00", "Ada nap 1pm for 2h", "Ada down 7pm, up 6am",
  "all but Ben 7pm-6am", "Ada and Ben bed 7-6",
]

pub const readme_example: [Str] = [
  "all nap 1-2:30",
  "Dad: Ben nap 1:05-2:30",
  "Ada down 7pm, Ben 7:20, Cleo 7:45",
  "Ada dream feed 10:30pm",
  "Cleo woke 11:50, fed 11:55 120ml, asleep 12:20",
  "Ben up 12-12:40am",
  "Ada fed 2am",
  "all up 6:30",
]

// A night with a feed of each kind: with no length, with a range and with a length.
pub const three_feeds: [Str] = [
  "all down 7pm",
  "Ada fed 11pm",
  "Ben fed 11:10-11:50pm",
  "Cleo fed 3am for 20 min",
  "all up 6am",
]

// Lines with a feed, where "#" may have its amount or its length.
pub const feeds_told: [Str] = [
  "Ada fed 11pm#", "Ada fed 23:00#, up 2-3am", "Ada fed 11# up 2-3am", "all fed 11pm#, 3am#",
  "Ada woke 2am, fed 2:05#, asleep 2:30", "Feeds:\nAda 11pm#", "Ada DF 10:30pm#, Ben 10:45#",
  "11pm# Ada fed", "Ada fed 11-11:20pm#",
]

// The first two only stand for one quantity straight after a time.
const quantities: [Str] = [
  "< - >", "< + >", "<-># ", "<–> #", "<.5->#", "< to > #", "< or >#", "< 1/2 #", "< and 3/4#",
  "< 1/2->#", "<-> 1/2 #",
]

// Each way to write a rough quantity, with what comes between it and the time before it.
pub fn rough_quantities(low: Int, high: Int, unit: Str) -> List<Text> {
  (
    quantities[..2].map(it => " {it}#")
      + quantities[2..].flat_map(it => [" {it}", ", {it}", " - {it}"])
  ).map(it => it.replace("<", "{low}").replace(">", "{high}").replace("#", unit))
}

// Times in a night from 19:00 to 06:00 on Monday.
pub const seven_pm = monday * 1440 + 19 * 60
pub const late = seven_pm + 4 * 60 + 40
pub const six_am = seven_pm + 11 * 60

pub type Telling = as_range | with_length | by_its_ends | between_sleeps

// One parent's line for a waking of Ada's in that night.
pub fn account(telling: Telling, from: Int, to: Int) -> Text {
  (woke, settled) = (wording.time_of_day(from), wording.time_of_day(to))
  match telling {
    :as_range => "Ada up {woke}-{settled}"
    :with_length => "Ada awake {woke} for {to - from} min"
    :by_its_ends => "Ada woke {woke}, asleep {settled}"
    :between_sleeps => "Ada 19:00-{woke}, {settled}-06:00"
  }
}

pub fn lane_of_night(accounts: [Str]) -> lane.Lane {
  chart_of(on_monday(["Ada 19:00-06:00"] + accounts)).babies[0].lane
}

// A lane's sleep, its time awake and its forgotten entries.
pub fn picture(ada: lane.Lane) -> List<List<(Int, Int)>> {
  [pairs(ada.asleep), pairs(ada.awake), ada.gaps.map(gap => (gap.span.from, gap.span.to))]
}

pub fn shown_gaps(of_baby: lane.Lane) -> List<Text> {
  of_baby.gaps.map(gap => "{shown(gap.span.from)} to {shown(gap.span.to)}")
}
