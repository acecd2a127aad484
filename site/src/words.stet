// What the words in a line of notes mean, and which of them are the babies' names.
import unicode
import ./log { Baby }
import ./pieces { Piece, has_number, word_at }
import ./times

// A hedge turns a phrase round, or moves its time, in a way that isn't understood.
pub type Meaning =
  | sleep
  | nap
  | bed
  | night
  | wake
  | feed
  // This goes beside `feed`, and no word means it alone.
  | dream
  | still
  | everyone
  | exception
  | hedge
  | parent
  | filler

// Takes a word in lower case.
pub table meaning_of(word: Str) -> Meaning? {
  "asleep" or "sleep" or "sleeps" or "slept" or "sleeping" or "down" or "zzz" => :sleep
  "dozed" or "settled" or "resettled"         => :sleep
  "nap" or "naps" or "napped" or "napping" or "catnap" => :nap
  "bed" or "bedtime"                          => :bed
  "night" or "overnight"                      => :night
  "woke" or "wake" or "wakes" or "woken" or "waking" or "wakings" or "awake" or "up" => :wake
  "crying" or "cried" or "end" or "ended"     => :wake
  "fed" or "feed" or "feeds" or "feeding" or "bottle" or "bottles" or "nursed" or "bf" => :feed
  "milk" or "formula" or "ate"                => :feed
  "still"                                     => :still
  "all" or "everyone" or "everybody" or "babies" or "triplets" => :everyone
  "but" or "except" or "apart"                => :exception
  "no" or "not" or "never" or "cannot" or "cant" or "couldnt" or "wont" or "wouldnt" => :hedge
  "isnt" or "wasnt" or "arent" or "werent" or "dont" or "doesnt" or "didnt" => :hedge
  "hasnt" or "havent" or "hadnt"              => :hedge
  "refused" or "refuses" or "refusing" or "skipped" or "missed" or "failed" => :hedge
  "tried" or "trying" or "fought" or "fighting" => :hedge
  "half" or "quarter" or "past"               => :hedge
  "mum" or "mom" or "mummy" or "mommy" or "mama" or "dad" or "daddy" or "papa" => :parent
  "nanny" or "gran" or "grandma" or "grandpa" => :parent
  "a" or "an" or "and" or "the" or "at" or "to" or "from" or "for" or "in" or "then" => :filler
  "back" or "again" or "went" or "fell" or "had" or "was" or "were" or "is" or "both" => :filler
  "by" or "start" or "started" or "baby" or "about" or "around" or "approx" or "ish" or "three" or "notes" or "finally" or "too" => :filler
  "fast" or "sound" or "wide"                 => :filler
  "cot" or "crib" or "pram" or "stroller" or "car" or "sling" or "am" or "pm" => :filler
  "noon" or "midday" or "midnight" or "until" or "till" or "til" => :filler
  else                                        => meaning_by_form(word)
}

fn meaning_by_form(word: Str) -> Meaning? {
  if is_dream_feed(word) { return :feed }
  if word.ends_with("n't") { :hedge } else { none }
}

// What a piece means by its key, so that "Dad's" is a parent.
pub fn meaning_of_piece(piece: Piece) -> Meaning? {
  if piece is :word(word) { meaning_of(key_of(word)) } else { none }
}

// What the word at `at` means just as it's written. That's for a word which has to stand by itself,
// as the "Dad" of "Dad all night feed 2am" does and the "Dad's" of "Dad's all night" doesn't.
pub fn meaning_as_written(pieces: [Piece], at: Int) -> Meaning? { meaning_of(word_at(pieces, at)) }

pub fn is_sleep(meaning: Meaning?) -> Bool { meaning is some(:sleep | :nap | :bed) }

// An action is a sleep, a waking or a feed.
pub fn is_action(meaning: Meaning?) -> Bool { is_sleep(meaning) or meaning is some(:wake | :feed) }

pub fn has_sleep(verbs: [Meaning]) -> Bool { verbs.any(verb => is_sleep(verb)) }

pub fn has_action(verbs: [Meaning]) -> Bool { verbs.any(verb => is_action(verb)) }

// "Woke and slept" and "still asleep" have a word for a sleep, but note none.
pub fn note_a_sleep(verbs: [Meaning]) -> Bool {
  has_sleep(verbs) and not verbs.any(verb => verb is :wake | :still)
}

// Whether a word is one for a dream feed by itself. Takes a word in lower case.
pub fn is_dream_feed(key: Str) -> Bool {
  key is "df" | "dfs" | "dreamfeed" | "dreamfeeds" | "dreamfed" | "dream-feed" | "dream-feeds"
}

// Where the two words of "dream feed" end, if they begin at `at`.
pub fn end_of_dream_feed(pieces: [Piece], at: Int) -> Int? {
  some(:word(first)) = pieces.get(at) else return none
  if not first.equals_no_case_ascii("dream") { return none }
  second = if pieces.get(at + 1) == :dash { at + 2 } else { at + 1 }
  if word_at(pieces, second) is "feed" | "feeds" | "fed" | "feeding" { second + 1 } else { none }
}

// These say how long after "all", as in "all night".
pub fn is_part_of_day(key: Str) -> Bool {
  key is "night" | "day" | "morning" | "afternoon" | "evening"
}

// A heading has three more. They don't say how long, so "all overnight" is still the babies.
pub fn heads_part_of_day(key: Str) -> Bool {
  is_part_of_day(key) or key is "daytime" | "overnight" | "today"
}

pub fn key_of(word: Str) -> Text {
  // Most words have no apostrophe or accent, and are much quicker to do.
  is_plain = word.bytes.all(byte => byte is 'a'..='z' | 'A'..='Z')
  if is_plain { word.lower_ascii() } else { unicode.lower(without_possessive(word)) }
}

fn without_possessive(word: Str) -> Text {
  plain = word.replace("’", "'")
  plain.strip_suffix("'s") else plain
}

// `names` are the babies' keys.
pub fn baby_called(key: Str, names: [Text]) -> Baby? {
  Baby.of(try names.find_where(name => name == key))
}

pub fn baby_at(pieces: [Piece], at: Int, names: [Text]) -> Baby? {
  some(:word(word)) = pieces.get(at) else return none
  baby_called(key_of(word), names)
}

pub fn is_name_at(pieces: [Piece], at: Int, names: [Text]) -> Bool {
  baby_at(pieces, at, names) is not none
}

pub fn has_name(pieces: [Piece], names: [Text]) -> Bool {
  any at in 0..pieces.size { is_name_at(pieces, at, names) }
}

// A lone capital A is a baby's initial.
pub fn could_be_name(word: Str) -> Bool {
  word == "A" or (meaning_of(key_of(word)) is none and not times.is_unit(key_of(word)))
}

// Whether a word can come between two names in a list. A unit is what's left of an amount.
pub fn may_join_names(key: Str) -> Bool {
  key is "and" | "with" | "plus" | "baby" | "then" or times.is_unit(key)
}

// Whether a word beside a name can mean that this baby did the same, as in "so did Ben".
pub fn says_the_same(key: Str) -> Bool {
  key is "also" | "as" | "well" | "so" | "did" | "same" | "ditto" | "with" | "plus"
}

pub fn is_counting(key: Str) -> Bool {
  key is "once" | "twice" | "times" | "x" | "wakings" | "wakes" | "ups"
}

// As a name is written, and "I" or "OK" isn't.
pub fn is_capitalized(word: Str) -> Bool {
  word.chars.list() is [first, second, ..] and unicode.is_upper(first) and unicode.is_lower(second)
}

// Leaves out a label such as "Dad:" that says who wrote the line. "Ada: 1-2pm" keeps its name.
pub fn without_author(pieces: [Piece]) -> [Piece] {
  [:word(first), :colon, ..] = pieces else return pieces
  names_another = pieces.get(2) is some(:word(next))
    and (could_be_name(next) or meaning_of(key_of(next)) == :everyone)
  is_author = meaning_of(key_of(first)) == :parent or (could_be_name(first) and names_another)
  if is_author { pieces[2..] } else { pieces }
}

// The names in a line such as "Babies: Ada, Ben and Cleo".
pub fn declared_names(pieces: [Piece]) -> List<Text>? {
  if word_at(pieces, 0) is not ("babies" | "names" | "triplets") { return none }
  if pieces.get(1) != :colon or has_number(pieces) { return none }
  names = pieces[2..].filter_map(piece => {
    if piece is :word(word) and key_of(word) != "and" { some(word) } else { none }
  })

  if names.size == 3 { names } else { none }
}

// The declared names, or else the guessed ones. "Triplets: very fussy today" declares nothing,
// since those words have no capitals and are never used as names.
pub fn names_of(lines: [List<Piece>]) -> List<Text> {
  for line in lines {
    names = declared_names(line) else continue
    keys = names.map(name => key_of(name))
    if not names.any(name => is_lower_case(name))
        or lines.any(other => names_in(other).any(name => keys.has(key_of(name)))) {
      return names
    }
  }

  guess_names(lines)
}

fn is_lower_case(word: Str) -> Bool { word.chars.list() is [first, ..] and unicode.is_lower(first) }

// The three words that most often stand where a name would, in the order that they first do. There
// are fewer if the notes don't have three.
fn guess_names(lines: [List<Piece>]) -> List<Text> {
  var seen = Map<Text, Candidate>()
  for line in lines {
    for name in names_in(without_author(line)) {
      seen.get_or_insert(key_of(name), Candidate {
        name: without_possessive(name),
        order: seen.size,
      }).count += 1
    }
  }

  var likeliest = seen.values().sorted_by(it => (-it.count, it.order))
  likeliest.truncate(3)
  likeliest.sorted_by(it => it.order).map(it => it.name)
}

data Candidate { name: Text, order: Int, count: Int = 0 }

// A name leads its line or its clause, is listed after another name, or is left out of "all".
fn names_in(pieces: [Piece]) -> List<Text> {
  var names = List<Text>(), is_expected = true, follows_name = false
  var says_all = false, is_excepted = false
  has_time = has_number(pieces)
  if not has_time {
    return if pieces is [:word(word), :colon] and could_be_name(word) { [word] } else { [] }
  }

  for at, piece in pieces {
    match piece {
      :word(word) if could_be_name(word) and end_of_dream_feed(pieces, at) is none => {
        follows_name = is_expected or (is_excepted and is_capitalized(word))
        if follows_name { names.push(word) }
        (is_expected, is_excepted) = (false, false)
      }
      :word(word) if key_of(word) == "and" => is_expected = is_expected or follows_name
      :word(word) => match meaning_of(key_of(word)) {
        some(:everyone) => (says_all, is_expected) = (true, false)
        some(:exception) => (is_excepted, follows_name) = (says_all, false)
        else => follows_name = false
      }
      :comma => is_expected = not is_before_remark(pieces, at)
      else => follows_name = false
    }
  }

  names
}

// Whether what follows a comma is like the "hungry" of "Ada up 1-2am, hungry".
fn is_before_remark(pieces: [Piece], comma: Int) -> Bool {
  rest = pieces[comma + 1..]
  clause = rest[..rest.find(:comma) else rest.size]
  clause is [:word(word), ..]
    and is_lower_case(word)
    and not has_number(clause)
    and has_number(pieces[..comma])
}
