// Reads a whole page of rough notes. Each line is taken whole, or else is reported and left out.
//
// The lines are read once, from the top. Only `dating_for` may try some of them before that.
import ./dates { Calendar, Written }
import ./dating { Dating }
import ./facts { Fact }
import ./groups { Words }
import ./headings { Heading, Parents }
import ./lines { Line }
import ./lists { Lists }
import ./log { Log }
import ./misread { Misread }
import ./senses { Context, Sense }
import ./words

pub data Problem { key line: Int, text: Text, why: Misread }

pub data Notes {
  names: List<Text>,
  facts: List<Fact>,
  problems: List<Problem>,
  // The days whose nights may have a waking that wasn't read.
  nights_in_doubt: Set<Int>,
}

// A baby who's never named gets a number.
pub fn Notes.name_of(self, baby: Int) -> Text { @names.get(baby) else "Baby {baby + 1}" }

pub fn Notes.log(self) -> Log {
  names = [@name_of(0), @name_of(1), @name_of(2)]
  Log { ..facts.log_of(names, @facts), nights_in_doubt: @nights_in_doubt }
}

pub fn read(text: Str, calendar: Calendar) -> Notes {
  texts = text.lines()
  lines = List.filled_by(texts.size, index => Line(index + 1, texts[index]))
  names =
    words.names_of(lines.map(line => line.rest).filter(rest => dates.relative_day(rest) is none))
  keys = names.map(name => words.key_of(name))
  var reader = Reader { names: keys, dating: dating_for(lines, keys, calendar) }
  var problems = List<Problem>(), nights_in_doubt = Set<Int>()
  for line in lines {
    reader.read_line(line) catch why {
      if line.looks_like_entry(keys) { reader.pass_entry(line, makes_sense: false) }
      problems.push(Problem { line: line.number, text: line.text, why })
      if line.has_word_for_waking() and reader.dating.date is some(date) {
        for night in reader.lists.nights_of_line(date) { nights_in_doubt.add(night) }
      }
    }
  }

  Notes { names, facts: reader.lists.into_facts(), problems, nights_in_doubt }
}

// Looks ahead for whether the notes have any date, and for one that settles the order of day and
// month. Most dates show that by themselves. But "13/1 nap 1-2pm" is a remark unless a heading says
// whose nap it is, so the lines above such a date are tried out, once each, for their headings.
fn dating_for(lines: [Line], names: [Text], calendar: Calendar) -> Dating {
  var trial = Reader { names, dating: Dating(calendar, is_dated: false) }
  var tried = 0
  var is_dated = false
  for index, line in lines {
    date = line.date else continue
    order = date.shows_month_first()
    if is_dated and order is none { continue }
    if line.runs_on {
      for above in lines[tried..index] {
        trial.read_line(above) catch _ {}
      }

      tried = index
      trial.leave_date()
      if trial.runs_into_remark(trial.sense_of(line), date, line) { continue }
    }

    is_dated = true
    if order is some(is_month_first) { return Dating(Calendar { ..calendar, is_month_first }) }
  }

  Dating(calendar, is_dated: is_dated)
}

// What the lines so far say about the next. `names` are the babies' keys.
type Reader {
  names: [Text],
  dating: Dating,
  parents: Parents = Parents(),
  heading: Heading = Heading(),
  lists: Lists = Lists(),
}

fn Reader.read_line(edit self, line: Line) {
  sense = @read_date(line)
  if line.declares_names() { return }
  match sense else @sense_of(line) {
    :entries(phrases) => {
      @pass_entry(line)
      @lists.add(phrases, @dating.date else fail Misread.no_date, line.number)
      @parents.pass_entry()
      @heading.pass_entry()
    }
    :denied => {
      @pass_entry(line)
      fail Misread.denied
    }
    :timeless(said) => @read_heading(said, line)
    :refused(why) => fail why
  }
}

// Returns the sense of the rest of the line, if that was needed to tell a date from a remark.
fn Reader.read_date(edit self, line: Line) -> Sense? {
  written = line.date else {
    @dating.pass_undated(line, @names, @lists.last_date())
    return none
  }

  @leave_date()
  turn = @dating.turn_to(written, @parents.pass_date())
  sense = if turn.may_start_remark(line) { some(@sense_of(line)) } else { none }
  @dating.take_turn(turn, line, sense is some(it) and @runs_into_remark(it, written, line))
  sense
}

fn Reader.leave_date(edit self) {
  @heading.start_date()
  @lists.start_another()
}

fn Reader.sense_of(self, line: Line) -> Sense {
  Context { names: @names, heading: @heading.words, lists: @lists }.sense_of(line)
}

// Whether what follows a date is a remark, or an entry that can't be read.
fn Reader.runs_into_remark(self, sense: Sense, date: Written, line: Line) -> Bool {
  match sense {
    :entries(phrases) => not @lists.can_place(phrases)
    :timeless(said) => not headings.is_heading_beside(date, said, line.rest)
    :denied | :refused(_) => true
  }
}

// An entry counts here even if it isn't read.
fn Reader.pass_entry(edit self, line: Line, makes_sense: Bool = true) {
  @dating.pass_entry(makes_sense)
  if line.date is not none { @lists.pass_entry_beside_date() }
}

// A line with no time may be a heading such as "Ada:", "Feeds:" or "Dad's notes", or just a remark.
fn Reader.read_heading(edit self, said: Words, line: Line) {
  if headings.parent_of(said, line.rest) is some(parent) {
    // The other parent's account of the date starts again from its morning.
    @parents.pass_heading(parent)
    @heading = Heading()
    @lists.start_another()
  } else {
    @heading.read(said, line.rest)
  }
}
