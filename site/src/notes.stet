// Reads a whole page of rough notes. Each line is taken whole, or else is reported and left out.
import ./dates { Calendar, Written }
import ./facts { Fact }
import ./groups { Words }
import ./headings { Heading }
import ./lines { Line }
import ./lists { Lists }
import ./log { Log }
import ./misread { Misread }
import ./pieces
import ./senses { Context, Sense }
import ./words

// A mistyped year would otherwise stretch the chart over decades.
const farthest_days = 731

pub data Problem { key line: Int, text: Text, why: Misread }

pub data Notes {
  names: List<Text>,
  facts: List<Fact>,
  problems: List<Problem>,
  // The days whose nights may have a waking that wasn't read.
  doubted_nights: Set<Int>,
}

// A baby who's never named gets a number.
pub fn Notes.name_of(self, baby: Int) -> Text { @names.get(baby) else "Baby {baby + 1}" }

pub fn Notes.log(self) -> Log {
  names = [@name_of(0), @name_of(1), @name_of(2)]
  Log { ..facts.log_of(names, @facts), doubted_nights: @doubted_nights }
}

pub fn read(text: Str, calendar: Calendar) -> Notes {
  texts = text.lines()
  lines = List.filled_by(texts.size, index => Line(index + 1, texts[index]))
  names =
    words.names_of(lines.map(line => line.rest).filter(rest => dates.relative_day(rest) is none))
  var reader = Reader(lines, names, calendar)
  var problems = List<Problem>(), doubted_nights = Set<Int>()
  for line in lines {
    reader.read_line(line) catch why {
      if line.looks_like_entry(reader.keys) { reader.pass_entry(line) }
      problems.push(Problem { line: line.number, text: line.text, why })
      if line.has_word_for_waking() and reader.date is some(date) {
        for night in reader.lists.nights_of_line(date) { doubted_nights.add(night) }
      }
    }
  }

  Notes { names, facts: reader.lists.into_facts(), problems, doubted_nights }
}

// A date's day of the week, and whether the notes went back a day to get there.
data Step { weekday: Int, is_backward: Bool }

type Reader {
  keys: List<Text>,
  calendar: Calendar,
  // This is none under a date that couldn't be read, so that its entries don't land on another.
  date: Int?,
  first_date: Int? = none,
  last_date: Int? = none,
  // The date above, read or not. It's none if there's no telling which day that was.
  above: Step? = none,
  is_below_entry: Bool = false,
  // Whether a date, or an entry that makes sense, is above. A title such as "Sleep log 2027" isn't.
  has_opened: Bool = false,
  // The parent whose heading has just been passed, and those whose headings have had a date next.
  new_parent: Text? = none,
  dating_parents: Set<Text> = Set(),
  heading: Heading = Heading(),
  lists: Lists = Lists(),
}

// Notes that have no dates at all are taken to be today's.
fn Reader.new(lines: [Line], names: [Text], calendar: Calendar) -> Reader {
  reader = Reader { keys: names.map(name => words.key_of(name)), calendar, date: calendar.today }
  settling = first_sure_date(reader, lines, date => date.shows_month_first() is not none)
  is_month_first = settling?.shows_month_first() else calendar.is_month_first
  is_dated = first_sure_date(reader, lines, _ => true) is not none
  Reader {
    ..reader,
    calendar: Calendar { ..calendar, is_month_first },
    date: if is_dated { none } else { reader.date },
  }
}

// The first date that `is_wanted` picks, and that doesn't run into a remark. Only the headings
// above a line can show whether it has an entry, so the lines above are read if it comes to that.
fn first_sure_date(take reader: Reader, lines: [Line], is_wanted: fn(Written) -> Bool) -> Written? {
  var unread = 0
  for index, line in lines {
    date = line.date else continue
    if not is_wanted(date) { continue }
    if not line.runs_on { return date }
    for above in unread..index {
      reader.read_line(lines[above]) catch _ {}
    }

    unread = index
    reader.leave_date()
    if not reader.runs_into_remark(date, line) { return date }
  }

  none
}

fn Reader.read_line(edit self, line: Line) {
  if line.date is some(written) {
    @start_date(written, line)
  } else if @may_start_date(line) {
    (@date, @above) = (none, none)
    fail Misread.unclear_date
  }

  if line.declares_names() { return }
  match @sense_of(line) {
    :entries(found) => {
      @pass_entry(line)
      @has_opened = true
      @lists.add(found, @date else fail Misread.no_date, line.number)
      @new_parent = none
      @heading.pass_entry()
    }
    :denied => {
      @pass_entry(line)
      @has_opened = true
      fail Misread.denied
    }
    :timeless(said) => @read_heading(said, line)
    :refused(why) => fail why
  }
}

fn Reader.sense_of(self, line: Line) -> Sense {
  Context { names: @keys, heading: @heading.words, lists: @lists }.sense_of(line)
}

// Whether a line's date runs straight into a remark, or into an entry that can't be read.
fn Reader.runs_into_remark(self, date: Written, line: Line) -> Bool {
  line.runs_on and match @sense_of(line) {
    :entries(found) => {
      _ = @lists.try_out(found) catch _ { return true }
      false
    }
    :timeless(said) => not headings.is_heading_beside(date, said, line.rest)
    :denied | :refused(_) => true
  }
}

// An entry counts here even if it isn't read.
fn Reader.pass_entry(edit self, line: Line) {
  @is_below_entry = true
  if line.date is not none { @lists.pass_entry_beside_date() }
}

// Straight under a date, a line such as "Day 42" is that date's title. So is "Today", above the
// first entry.
fn Reader.may_start_date(self, line: Line) -> Bool {
  if dates.relative_day(line.rest) is some(day) { return day == :yesterday or @is_below_entry }
  is_title = @last_date is not none and @date == @last_date and @lists.last_date() != @date
  not is_title and not line.looks_like_entry(@keys) and dates.ends_in_date(line.rest)
}

fn Reader.start_date(edit self, written: Written, line: Line) {
  @leave_date()
  (above, is_new_parent) = (@above.take(), @opens_parents_notes())
  found = @day_of(written, is_new_parent)
  is_backward =
    written is :weekday(named) and not is_new_parent and above?.leads_back_to(named) == true

  // "Sat outside" is only a date where one is expected. One that goes back a day is refused below.
  is_next = (found, @last_date) is (some(day), some(last)) and 0 <= day - last <= 1
  is_expected = is_next or is_new_parent or not @has_opened
  if not is_expected and not is_backward and @runs_into_remark(written, line) {
    @above = above
    fail Misread.unclear_date
  }

  date = found else fail Misread.bad_date
  @above = Step { weekday: dates.date_of(date).weekday(), is_backward }

  // "Tuesday was rough" is only a heading if that day comes next, even in a parent's notes.
  is_sentence = written is :weekday(_) and pieces.word_at(line.rest, 0) is "was" | "is" | "will"
  if is_sentence and date - (@last_date else date) > 1 { fail Misread.unclear_date }
  if is_backward { fail Misread.backward_date }
  first = @first_date else date
  if (date - first).abs() > farthest_days { fail Misread.far_date }
  (@date, @first_date, @last_date, @has_opened) = (date, first, date, true)
}

fn Reader.leave_date(edit self) {
  @date = none
  @heading.start_date()
  @lists.start_another()
}

// A weekday that went back can't be read any better when it's written again.
fn Step.leads_back_to(self, weekday: Int) -> Bool {
  (@weekday - weekday).floor_mod(7) == 1 or (@is_backward and @weekday == weekday)
}

// Whether a date is the first under a parent's heading.
fn Reader.opens_parents_notes(edit self) -> Bool {
  parent = @new_parent.take() else return false
  is_new = not @dating_parents.has(parent)
  @dating_parents.add(parent)
  is_new
}

// A date that leaves something out is read from the one above it, unless a second parent's notes
// are starting again from the first.
fn Reader.day_of(self, written: Written, is_new_parent: Bool) -> Int? {
  next = try @calendar.day_of(written, @last_date)
  (some(first), some(last)) = (@first_date, @last_date) else return next
  again = @calendar.day_of(written, first) else return next
  starts_again = if written is :weekday(_) {
    is_new_parent and (again == first or next > last + 1)
  } else {
    last <= @calendar.today and next > @calendar.today + 7 and (again - first).abs() < next - last
  }

  if starts_again { again } else { next }
}

// A line with no time may be a heading such as "Ada:", "Feeds:" or "Dad's notes", or just a remark.
fn Reader.read_heading(edit self, said: Words, line: Line) {
  if headings.parent_of(said, line.rest) is some(parent) {
    // The other parent's account of the date starts again from its morning.
    (@heading, @new_parent) = (Heading(), parent)
    @lists.start_another()
  } else {
    @heading.read(said, line.rest)
  }
}
