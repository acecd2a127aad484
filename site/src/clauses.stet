// Cuts a line's pieces into clauses of words, times and exceptions, and gives each time its words.
import ./amounts { Dashed }
import ./everyone
import ./exceptions
import ./log { Baby }
import ./misread { Misread }
import ./pieces { Piece, word_at }
import ./rough
import ./times { When }
import ./words { Meaning }

// A word is looked up once, since that's the slow part of reading a line.
pub data Word { text: Text, key: Text, meaning: Meaning? }

fn Word.new(text: Str) -> Word {
  key = words.key_of(text)
  Word { text, meaning: words.meaning_of(key), key }
}

// What a dashed time means is only known once its entry's verb is.
pub type Timing = plain(When) | dashed(Dashed)

// An exception is set off by brackets or commas, or else the words after it may be about its
// babies.
pub type Token =
  | word(Word)
  | when(Timing)
  | exception(List<Baby>, is_set_off: Bool)
  | bracket
  | dream_remark
  | rough_length

fn Token.key(self) -> Str {
  if self is :word(word) { word.key } else { "" }
}

fn Token.meaning(self) -> Meaning? {
  if self is :word(word) { word.meaning } else { none }
}

pub fn Token.is_action(self) -> Bool { words.is_action(@meaning()) }

// Who the words so far are about. "But Cleo" only leaves her out when it's all.
type Subject = nobody | named | all | all_with_time

// A comment's brackets are each a clause by themselves.
pub fn clauses_of(pieces: [Piece], names: [Text], is_under_all: Bool) -> List<List<Token>> {
  var clauses: List<List<Token>> = [[]], at = 0
  var subject: Subject = if is_under_all { :all } else { :nobody }, outside: Subject? = none
  while at < pieces.size {
    last = clauses.size - 1
    if take_exception(pieces, edit at, names, subject, clauses[last]) is some(exception) {
      clauses[last].push(exception)
      continue
    }

    if take_time_slept(pieces, edit at, clauses[last]) { continue }
    if take_when(pieces, edit at, clauses[last]) is some(when) {
      if subject == :all { subject = :all_with_time }
      clauses[last].push(:when(when))
      continue
    }

    if rough.end_of_length(pieces, at) is some(end) {
      clauses[last].push(:rough_length)
      at = end
      continue
    }

    if words.end_of_dream_feed(pieces, at) is some(end)
        and words.baby_called("dream", names) is none {
      clauses[last].push(:word(Word("dreamfeed")))
      at = end
      continue
    }

    if everyone.end_of_idle_all(pieces, at) is some(end) {
      clauses[last].extend(idle_words(pieces[at..end]))
      at = end
      continue
    }

    match pieces[at] {
      :word(text) => {
        word = Word(text)
        if text != "a" and words.baby_called(word.key, names) is not none {
          subject = :named
        } else if word.meaning == :everyone {
          subject = :all
        }

        // In "all nap 1-2, a good one", the "a" isn't baby A.
        is_article = text == "a"
          and subject is :all | :all_with_time
          and pieces.get(at + 1) is some(:word(next))
          and words.could_be_name(next)
        if not is_article { clauses[last].push(:word(word)) }
      }
      // This isn't a time, so it's a count, as in "woke 0 times".
      :number("0") => clauses[last].push(:word(Word("no")))
      :comma => clauses.push([])
      :dream_remark => clauses[last].push(:dream_remark)
      :bracket | :hash => {
        if outside.take() is some(resumed) { subject = resumed } else { outside = subject }
        clauses.extend([[:bracket], []])
      }
      else => {}
    }

    at += 1
  }

  clauses
}

// "All evening" says nothing, and "all night" only that the sleep is a night's.
fn idle_words(pieces: [Piece]) -> List<Token> {
  pieces.filter_map(piece => {
    :word(text) = piece else return none
    word = Word(text)
    Token.word(if word.meaning == :night { word } else { Word { ..word, meaning: :filler } })
  })
}

// Reads an exception, if one begins at `at`, and moves past it.
fn take_exception(
  pieces: [Piece],
  edit at: Int,
  names: [Text],
  subject: Subject,
  clause: [Token],
) -> Token? {
  if subject is :all | :all_with_time {
    has_time = subject == :all_with_time
    if take_set_off(pieces, edit at, names, has_time, clause) is some(babies) {
      return :exception(babies, true)
    }

    if exceptions.take_exception(pieces, edit at, names, has_time) is some(babies) {
      return :exception(babies, false)
    }
  } else if subject == :nobody and word_at(pieces, at) is "except" | "apart" | "not" {
    // "Kids except Cleo nap 1-2" mustn't be read as Cleo's nap.
    if exceptions.take_exception(pieces, edit at, names, false) is not none {
      fail Misread.unclear_exception
    }
  }

  none
}

// In "woke 6am 11h sleep" and "fed 2am 4h sleep", the length isn't the entry's.
fn take_when(pieces: [Piece], edit at: Int, clause: [Token]) -> Timing? {
  if amounts.is_bare_at(pieces, at) or is_count(pieces, at) { return none }
  if amounts.take_dashed(pieces, edit at) is some(dashed) { return :dashed(dashed) }
  from = at
  when = try (times.take_when(pieces, edit at) catch e { fail Misread.bad_time(e.text) })
  if when is :lasting(start, _)
      and times.end_of_length(pieces, from) is none
      and end_of_time_slept(pieces, at) is some(end)
      and ends_in_waking_or_feed(clause + [:when(:plain(when))]) {
    at = end
    return :plain(:at(start))
  }

  :plain(when)
}

// Moves past a remark such as the "11h sleep" of "6am Ada woke 11h sleep", if one begins at `at`.
// One that comes straight after the time is passed along with that.
fn take_time_slept(pieces: [Piece], edit at: Int, clause: [Token]) -> Bool {
  length_end =
    times.end_of_length(pieces, at) else rough.end_of_length(pieces, at) else return false
  end = end_of_time_slept(pieces, length_end) else return false
  if not ends_in_waking_or_feed(clause) { return false }
  at = end
  true
}

// "Fed and down 7pm" is a sleep too, and may have a length.
fn ends_in_waking_or_feed(clause: [Token]) -> Bool {
  groups = groups_of(clause)
  verbs = groups[groups.size - 1].filter_map(token => token.meaning())
  verbs.has(:wake) or (verbs.has(:feed) and not words.has_sleep(verbs))
}

// Where the remark ends, if a word for a sleep follows the length that ends at `at`. A word that
// has a time of its own is left for the next entry.
fn end_of_time_slept(pieces: [Piece], at: Int) -> Int? {
  word = if word_at(pieces, at) == "of" { at + 1 } else { at }
  if not words.is_sleep(words.meaning_as_written(pieces, word)) { return none }
  var next = word + 1
  while not times.begins_at(pieces, next) and words.meaning_as_written(pieces, next) == :filler {
    next += 1
  }

  if times.begins_at(pieces, next) { word } else { word + 1 }
}

// Reads an exception along with the brackets or commas that set it off, as they don't end the
// clause.
fn take_set_off(
  pieces: [Piece],
  edit at: Int,
  names: [Text],
  has_time: Bool,
  clause: [Token],
) -> List<Baby>? {
  sign = pieces[at]
  if sign is not (:bracket | :hash | :comma) { return none }

  // After a whole entry, a comma ends the clause as usual.
  is_whole =
    has_time or (clause.first() is some(:when(_)) and clause.any(token => token.is_action()))
  if sign == :comma and is_whole { return none }
  var next = at + 1
  babies = try exceptions.take_exception(pieces, edit next, names, has_time)
  if pieces.get(next) != sign { return none }
  at = next + 1
  babies
}

// The 2 of "woke x2", "2 feeds" or "nap 2: 1-2:30".
fn is_count(pieces: [Piece], at: Int) -> Bool {
  :number(text) = pieces[at] else return false
  if text.size > 1 { return false }
  before = word_at(pieces, at - 1)
  is_counted = word_at(pieces, at + 1) is "naps" | "feeds" | "bottles" | "wakings" | "wakes"
  if before == "x" or is_counted or word_at(pieces, at + 2) == "ups" { return true }
  var next = at + 1
  before is "nap" | "feed"
    and (pieces.get(next) == :colon
      or (times.take_when(pieces, edit next) catch _ { none }) is some(:between(_, _)))
}

// Gives each time its own words. They follow it in "7pm asleep 2am woke", and otherwise lead it.
pub fn groups_of(clause: [Token]) -> List<List<Token>> {
  is_time_first = clause.first() is some(:when(_))
  last_time = clause.find_last_where(token => token is :when(_))
  var groups: List<List<Token>> = [[]]
  for i, token in clause {
    is_time = token is :when(_)
    if is_time and is_time_first and i > 0 { groups.push([]) }

    // In "Ada fed 10pm (DF) Ben fed 2am", the remark is about the entry before it. So is a length.
    is_about_last = token is :dream_remark | :rough_length
      and groups.size > 1
      and not groups[groups.size - 1].any(it => it is :when(_) or it.is_action())
    groups[groups.size - if is_about_last { 2 } else { 1 }].push(token)
    if is_time and not is_time_first and last_time != i { groups.push([]) }
  }

  groups
}

// An exception that comes before the group's time, and before any "all" or verb of that time's.
pub fn leading_exception(group: [Token]) -> (List<Baby>, Bool)? {
  for token in group {
    if token is :exception(babies, is_set_off) { return (babies, is_set_off) }
    if token is :when(_) or token.is_action() or token.meaning() == :everyone { break }
  }

  none
}

// Whether this is the "still" of "still asleep", "still wide awake" or "asleep still", and not that
// of "still woke" or "still hungry".
pub fn is_still(group: [Token], at: Int) -> Bool {
  if group[at].meaning() != :still { return false }
  next = group[at + 1..]
      .map(token => token.key())
      .first_where(word => word is not ("fast" | "sound" | "wide" | "all" | "both" | "in"))
    else ""
  state = if next.is_empty() and at > 0 { group[at - 1].key() } else { next }
  state is "asleep" | "sleeping" | "napping" | "down" | "bed" | "awake" | "up" | "crying"
}
