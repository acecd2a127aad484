// Keeps track of headings such as "Ada:" and "Feeds:", which supply what the lines below leave out.
import ./dates { Written }
import ./groups { Words }
import ./misread { Misread }
import ./pieces { Piece, has_number, word_at }
import ./words { has_action, heads_part_of_day }

pub type Heading {
  pub readonly words: Words = Words {},
  // Whether a heading of verbs has had nothing under it yet.
  is_waiting: Bool = false,
  // Whether "Ada:", or "Morning:", came straight under a heading of verbs. Others like it are then
  // within that heading, and don't end it.
  spans_babies: Bool = false,
  spans_day: Bool = false,
}

pub fn Heading.new() -> Heading { Heading {} }

pub fn Heading.start_date(edit self) { (@words.verbs, @is_waiting) = ([], false) }

pub fn Heading.pass_entry(edit self) { @is_waiting = false }

// Takes a line that has no time, which may be a heading or just a remark.
pub fn Heading.read(edit self, said: Words, line: [Piece]) {
  ends_in_colon = line.last() == :colon
  if not ends_in_colon and is_about_parent(said, line) { return }
  keys = said.keys.filter_map(key => key)
  unknown = said.remarks.filter(word => not heads_part_of_day(words.key_of(word)))
  has_idle_all = not said.is_all and keys.has("all")
  is_sentence = keys.any(key => makes_sentence(key)) or has_idle_all or has_parent_in_list(line)
  is_heading = not said.verbs.any(verb => verb is :hedge | :still)
    and (ends_in_colon or (unknown.is_empty() and not is_sentence))
  (has_babies, has_verbs) = (not said.babies.is_empty(), has_action(said.verbs))
  if has_verbs and not ends_in_colon and (has_idle_all or has_number(line)) {
    // "6 feeds" and "Up all night" are entries.
    fail Misread.no_time
  } else if has_babies and has_verbs {
    // "Ben woke" is an entry, and "Ben's naps" isn't.
    if not (is_heading and (ends_in_colon or keys.any(key => is_plural(key)))) {
      fail Misread.no_time
    }

    (@words, @is_waiting) =
      (Words { babies: said.babies, verbs: said.verbs, is_all: said.is_all }, false)
  } else if not is_heading {
    return
  } else if has_verbs {
    (@words.verbs, @is_waiting, @spans_day) = (said.verbs, true, false)
  } else if has_babies {
    if @is_waiting and @words.babies.is_empty() { @spans_babies = true }
    if not @spans_babies { @words.verbs.clear() }
    (@words.babies, @words.is_all, @is_waiting) = (said.babies, said.is_all, false)
  } else if keys.any(key => heads_part_of_day(key)) {
    if @is_waiting { @spans_day = true }
    if not @spans_day { @words.verbs.clear() }
  } else if unknown is [word] and words.is_capitalized(word) {
    // It may be a name with a slip in it, so what's under it isn't the last baby's.
    (@words.babies, @words.is_all) = ([], false)
  }
}

// Keeps track of whose notes a date opens.
pub type Parents {
  // The parent whose heading has just been passed, and those whose headings have had a date next.
  waiting: Text? = none,
  dated: Set<Text> = Set(),
}

pub fn Parents.new() -> Parents { Parents {} }

pub fn Parents.pass_heading(edit self, parent: Str) { @waiting = parent }

pub fn Parents.pass_entry(edit self) { @waiting = none }

// Returns whether this date is the first under a parent's heading.
pub fn Parents.pass_date(edit self) -> Bool {
  parent = @waiting.take() else return false
  is_new = not @dated.has(parent)
  @dated.add(parent)
  is_new
}

// The parent whose notes begin at this line, as Dad's do at "Dad:" or "Dad's night shift".
pub fn parent_of(said: Words, line: [Piece]) -> Text? {
  is_of_verbs = has_action(said.verbs) and said.remarks.is_empty()
  if not is_parent(word_at(line, 0)) or not said.babies.is_empty() or is_of_verbs { return none }
  is_heading = line.last() == :colon
    or line.all(piece => piece is not :word(word) or may_head_notes(words.key_of(word)))
  if is_heading { words.key_of(word_at(line, 0)) } else { none }
}

// Whether the words after a date are a heading, as in "Fri night" or "Fri feeds", and no remark.
// After two numbers, some of those words are being counted or scored, as in "2/3 feeds".
pub fn is_heading_beside(date: Written, said: Words, rest: [Piece]) -> Bool {
  if rest.last() == :colon { return true }
  first = word_at(rest, 0)
  if date is :numbers(_, _, _) and (is_plural(first) or first is "day" | "nights" | "babies") {
    return false
  }

  said.keys.filter_map(key => key).all(key => {
    may_head_notes(key)
      or is_plural(key)
      or words.is_dream_feed(key)
      or key is "am" | "pm"
      or (said.is_all and words.meaning_of(key) == :everyone)
  }) and not has_number(rest)
}

// "Dad today" is a remark, where "Ben today" is a heading.
fn may_head_notes(key: Str) -> Bool {
  key is "notes" | "note" | "log" | "list" | "diary" | "entries" | "version" | "and"
    or key is "shift" | "shifts" | "turn" | "nights"
    or (heads_part_of_day(key) and key != "today")
    or is_parent(key)
}

fn is_parent(word: Str) -> Bool { words.meaning_of(words.key_of(word)) == :parent }

// As "Mum awake" is, and "Dad's feeds" isn't.
fn is_about_parent(said: Words, line: [Piece]) -> Bool {
  said.verbs.first() == :parent
    and said.babies.is_empty()
    and not (said.remarks.is_empty() and any at in 0..line.size { is_plural(word_at(line, at)) })
}

// As in "Grandma and Ben".
fn has_parent_in_list(line: [Piece]) -> Bool {
  any at in 0..line.size {
    word_at(line, at) == "and"
      and (is_parent(word_at(line, at - 1)) or is_parent(word_at(line, at + 1)))
  }
}

fn is_plural(key: Str) -> Bool { key is "naps" | "sleeps" | "wakings" | "feeds" | "bottles" }

// As "again" does in "Crying again", and "and" doesn't in "Ada and Ben".
fn makes_sentence(key: Str) -> Bool {
  words.meaning_of(key) == :filler
    and key is not ("and" | "the" | "baby" | "three" | "notes" | "for")
}
