// Cuts a line of notes into words, numbers and the few signs that matter.
import unicode
import ./rough
import ./times

// A number keeps its inner signs, as in "7:30", "9.15" and "4/1/27".
pub type Piece =
  | word(Text)
  | number(Text)
  // The numbers of a rough quantity, such as "3-4oz" or "3 1/2 oz". Its unit is the next piece.
  // They're frozen so that a piece is still quick to copy.
  | rough(numbers: Frozen<List<Text>>)
  | dash
  | comma
  | colon
  | question
  | bracket
  | hash
  // What's left of a comment such as "(dream feed)".
  | dream_remark

pub fn Piece.ends_clause(self) -> Bool { self is :comma | :bracket | :hash | :dream_remark }

pub fn Piece.is_number(self) -> Bool { self is :number(_) | :rough(_) }

pub fn has_number(pieces: [Piece]) -> Bool { pieces.any(piece => piece.is_number()) }

// A rough quantity's numbers have dashes between them here, so that hardly any passes for a time or
// a date.
pub fn Piece.digits(self) -> Text? {
  match self {
    :number(text) => text
    :rough(numbers) => numbers.join("-")
    else => none
  }
}

// Leaves out comments, which are whatever is in round brackets, or after a "#" that doesn't begin
// the line.
pub fn pieces_of(line: Str) -> List<Piece> { pieces_keeping(line, _ => false) }

// As `pieces_of`, along with each comment that it leaves out.
pub fn pieces_and_comments(line: Str) -> (List<Piece>, List<List<Piece>>) {
  var comments = List<List<Piece>>()
  pieces = pieces_keeping(line, comment => {
    comments.push(comment)
    false
  })

  (pieces, comments)
}

// Keeps the comments that `is_kept` picks, each with a bracket or a hash at either end.
pub fn pieces_keeping(line: Str, is_kept: fn([Piece]) -> Bool) -> List<Piece> {
  // A sad face opens no bracket.
  plain = without_list_number(line).replace(":-(", " ").replace(":( ", " ").replace(":(,", ",")
  cut(without_comments(plain, comment => is_kept(cut(comment))))
}

fn cut(chars: [Char]) -> List<Piece> {
  var pieces = List<Piece>(), tight = Set<Int>(), at = 0
  while at < chars.size {
    char = chars[at]
    if char.is_digit() {
      pieces.push(:number(take_run(chars, edit at, ":./", c => c.is_digit())))
    } else if is_in_word(char) {
      is_joined = at > 0 and chars[at - 1].is_digit()
      var word = take_word(chars, edit at)

      // Only here can the "a" of "6a" be told from that of "6 a bit early".
      if is_joined and word is "a" | "A" | "p" | "P" and ends_in_time(pieces) { word.add("m") }
      pieces.push(:word(word))
    } else {
      is_tight = 0 < at < chars.size - 1 and chars[at - 1].is_digit() and chars[at + 1].is_digit()
      if sign(char) is some(piece) {
        if is_tight { tight.add(pieces.size) }
        pieces.push(piece)
      }

      at += 1
    }
  }

  rough.join_quantities(pieces, tight)
}

fn ends_in_time(pieces: [Piece]) -> Bool {
  pieces.last() is some(:number(text)) and times.is_time_of_day(text)
}

fn without_list_number(line: Str) -> Str {
  (first, some(rest)) = line.trim().cut(' ') else return line
  number = first.strip_suffix(".") else first.strip_suffix(")") else return line
  if number.parse_digits(10) is not none { rest } else { line }
}

fn without_comments(line: Str, is_kept: fn([Char]) -> Bool) -> List<Char> {
  var kept = List<Char>(), comment = List<Char>(), depth = 0, is_after_hash = false
  for char in line.chars {
    match char {
      '#' => if not kept.all(it => it.is_space()) { is_after_hash = true }
      '(' => depth += 1
      ')' => depth = max(0, depth - 1)
      else => if depth == 0 and not is_after_hash { kept.push(char) } else { comment.push(char) }
    }

    if depth == 0 and not is_after_hash and not comment.is_empty() {
      if is_kept(comment) { add_comment(edit kept, comment, '(') }
      comment.clear()
    }
  }

  if not comment.is_empty() and is_kept(comment) {
    add_comment(edit kept, comment, if is_after_hash { '#' } else { '(' })
  }

  kept
}

fn add_comment(edit chars: List<Char>, comment: [Char], sign: Char) {
  chars.push(sign)
  chars.extend(comment)
  chars.push(sign)
}

// Accents and the vowel signs of many scripts are marks, and not letters.
fn is_in_word(char: Char) -> Bool {
  unicode.is_letter(char) or unicode.category(char).label.starts_with("M")
}

// A hyphen before a capital is part of a name such as Anne-Marie.
fn take_word(chars: [Char], edit at: Int) -> Text {
  var word = take_run(chars, edit at, "'’.", is_in_word).replace(".", "")
  if chars[at..] is ['-', next, ..] and unicode.is_upper(next) {
    at += 1
    word.add("-" + take_run(chars, edit at, "'’", is_in_word))
  }

  word
}

// Takes characters while they belong, along with any of `joiners` that comes between two of them.
fn take_run(chars: [Char], edit at: Int, joiners: Str, belongs: fn(Char) -> Bool) -> Text {
  var run = ""
  while at < chars.size {
    char = chars[at]
    is_joined = at + 1 < chars.size and belongs(chars[at + 1])
    if not (belongs(char) or (is_joined and joiners.contains("{char}"))) { break }
    run.push_char(char)
    at += 1
  }

  run
}

fn sign(char: Char) -> Piece? {
  match char {
    '-' | '–' | '—' | '−' | '→' => :dash
    ',' | ';' | '|' => :comma
    ':' => :colon
    '?' => :question
    '(' => :bracket
    '#' => :hash
    '&' | '+' | '/' => :word("and")
    else => none
  }
}

// The word at a position, in lower case. It's empty if something else is there.
pub fn word_at(pieces: [Piece], at: Int) -> Text {
  if pieces.get(at) is some(:word(word)) { unicode.lower(word) } else { "" }
}

expect pieces_of("Zoë: 7.30p.m.–? (in the car), didn't # oops")
  == [:word("Zoë"), :colon, :number("7.30"), :word("pm"), :dash, :question, :comma, :word("didn't")]

expect pieces_keeping("up (a) (2) # 3", comment => comment is [:number(_)])
  == [:word("up"), :bracket, :number("2"), :bracket, :hash, :number("3"), :hash]

expect pieces_of("3-4 1/2 oz") == [:rough(Frozen.of(["3", "4", "1/2"])), :word("oz")]
expect pieces_of("12. Anne-Marie") == [:word("Anne-Marie")]
expect pieces_of("## 4/1/27.") == [:number("4/1/27")]
