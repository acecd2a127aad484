// Splits a line into phrases, each of which says who did what and when.
//
// A line that could mean two things is refused. A guess could add sleep that never happened.
import ./log { Baby }
import ./pieces { Piece, word_at }
import ./times { When }
import ./words { Meaning }

pub type Misread =
  | bad_time(Text)
  | no_time
  | nobody
  | stranger(Text)
  | unclear
  | too_long
  | bad_date
  | far_date
  | no_date

pub fn Misread.explanation(self) -> Text {
  match self {
    :bad_time(text) => "“{text}” isn't a time of day."
    :no_time => "It has no time."
    :nobody => "It doesn't say which baby."
    :stranger(word) => "“{word}” isn't one of the three babies."
    :unclear => "It isn't clear whether this is a sleep, a waking or a feed."
    :too_long => "That would last over 14 hours, or no time at all."
    :bad_date => "There's no such date."
    :far_date => "That's over two years from the first date in the notes."
    :no_date => "There's no date above it that could be read."
  }
}

// The words around one time. A heading such as "Ada:" or "Feeds:" has words and no time.
pub data Words { babies: List<Baby> = [], verbs: List<Meaning> = [], remarks: List<Text> = [] }

pub data Phrase { babies: List<Baby>, verbs: List<Meaning>, when: When }

pub type Line = entries(List<Phrase>) | timeless(Words)

type Token = word(Text) | when(When)

// `names` are the babies' keys, and `heading` supplies whatever the line leaves out.
pub fn read_line(pieces: [Piece], names: [Text], heading: Words) -> Line {
  is_by_baby = names.has(word_at(pieces, 0))
  clauses = clauses_of(if is_by_baby { pieces } else { words.without_author(pieces) })
  var phrases = List<Phrase>(), carried = heading, pending = Words {}
  for clause in clauses {
    for group in groups_of(clause) {
      (before, when, after) = split_at_time(group, names)
      pending.add(before)
      if when is some(time) {
        phrases.push(phrase_of(pending, time, after, carried, phrases.last()?.when))
        last = phrases[phrases.size - 1]
        (carried, pending) = (Words { babies: last.babies, verbs: last.verbs }, Words {})
      } else if not phrases.is_empty() and not pending.is_only_names() {
        // An aside such as "Ben still asleep" notes nothing, but the line may go on about Ben.
        if not pending.babies.is_empty() { carried = Words { babies: pending.babies } }
        pending = Words {}
      }
    }
  }

  if phrases.is_empty() { :timeless(pending) } else { :entries(phrases) }
}

fn clauses_of(pieces: [Piece]) -> List<List<Token>> {
  var clauses: List<List<Token>> = [[]], at = 0
  while at < pieces.size {
    when = if is_amount(pieces, at) {
      none
    } else {
      times.take_when(pieces, edit at) catch e { fail Misread.bad_time(e.text) }
    }

    if when is some(time) {
      clauses[clauses.size - 1].push(:when(time))
      continue
    }

    if pieces[at] is :word(word) { clauses[clauses.size - 1].push(:word(word)) }
    if pieces[at] == :comma { clauses.push([]) }
    at += 1
  }

  clauses
}

// In "fed 2am 120", the 120 is milliliters.
fn is_amount(pieces: [Piece], at: Int) -> Bool {
  :number(text) = pieces[at] else return false
  text.size <= 3
    and (text.to_int() else 0) > 24
    and word_at(pieces, at + 1) is not ("am" | "pm")
    and pieces[..at].any(it => it is :word(word) and words.meaning_of(words.key_of(word)) == :feed)
}

// Gives each time its own words. They follow it in "7pm asleep 2am woke", and otherwise lead it.
fn groups_of(clause: [Token]) -> List<List<Token>> {
  is_time_first = clause.first() is some(:when(_))
  last_time = clause.find_last_where(token => token is :when(_))
  var groups: List<List<Token>> = [[]]
  for i, token in clause {
    is_time = token is :when(_)
    if is_time and is_time_first and i > 0 { groups.push([]) }
    groups[groups.size - 1].push(token)
    if is_time and not is_time_first and last_time != i { groups.push([]) }
  }

  groups
}

fn split_at_time(group: [Token], names: [Text]) -> (Words, When?, Words) {
  var before = Words {}, when: When? = none, after = Words {}
  for i, token in group {
    edit side = if when is none { before } else { after }
    match token {
      :word(word) => side.add_word(word, names)
      :when(time) => when = time
    }

    // In "Ada and Bne", a baby would otherwise be dropped without a word.
    is_listed = i > 0
      and group[i - 1] == :word("and")
      and not side.babies.is_empty()
      and side.verbs.is_empty()
    if is_listed and token is :word(word) and side.remarks.has(word) { fail Misread.stranger(word) }
  }

  (before, when, after)
}

fn Words.add_word(edit self, word: Str, names: [Text]) {
  key = words.key_of(word)

  // In "B had a nap", the "a" isn't baby A.
  is_article = word == "a" and not @babies.is_empty()
  if not is_article and names.find(key) is some(index) and Baby.of(index) is some(baby) {
    @babies.push(baby)
    return
  }

  match words.meaning_of(key) {
    some(:everyone) => @babies.extend([0, 1, 2])
    some(:filler) => {}
    some(meaning) => @verbs.push(meaning)
    none => if not times.is_unit(key) { @remarks.push(word) }
  }
}

fn Words.add(edit self, more: Words) {
  @babies.extend(more.babies)
  @verbs.extend(more.verbs)
  @remarks.extend(more.remarks)
}

pub fn Words.is_only_names(self) -> Bool { @verbs.is_empty() and @remarks.is_empty() }

pub fn has_action(verbs: [Meaning]) -> Bool {
  verbs.any(verb => verb is :sleep | :nap | :bed | :wake | :feed)
}

fn is_range(when: When) -> Bool { when is not :at(_) }

fn babies_of(before: Words, after: Words, carried: Words) -> List<Baby> {
  if not before.babies.is_empty() { return before.babies }
  if not after.babies.is_empty() { return after.babies }
  if before.remarks.first() is some(word) { fail Misread.stranger(word) }
  if not carried.babies.is_empty() { return carried.babies }
  if after.remarks.first() is some(word) { fail Misread.stranger(word) }
  fail Misread.nobody
}

// `previous` is the time before this one in the line.
fn phrase_of(before: Words, when: When, after: Words, carried: Words, previous: When?) -> Phrase {
  babies = babies_of(before, after, carried)
  var verbs = copy before.verbs
  if not has_action(verbs) {
    // "7pm-6am woke twice" isn't a night awake, and "6-6:30 bath" isn't a sleep.
    if is_range(when) and not after.remarks.is_empty() { fail Misread.unclear }
    verbs.extend(after.verbs)
  }

  if not has_action(verbs) {
    if not (before.remarks.is_empty() and after.remarks.is_empty()) { fail Misread.unclear }
    if previous.map(it => is_range(it) == is_range(when)) else true { verbs.extend(carried.verbs) }
    if not has_action(verbs) and is_range(when) { verbs.push(:sleep) }
  }

  is_muddled = verbs.has(:hedge) or (verbs.has(:sleep) and verbs.has(:wake))
  if is_muddled or not has_action(verbs) { fail Misread.unclear }
  Phrase { babies: Set.of(babies).keys(), verbs, when }
}
