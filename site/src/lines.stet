// Parts each line of the notes into its date, its comments and the rest.
import ./dates { Written }
import ./pieces { Piece }
import ./words

// A line is read again for each exception in it, so a whole page with no line breaks would hang. A
// busy day fits easily in this many bytes.
const longest_line = 3000

pub data Line {
  // The first line is 1.
  number: Int,
  text: Str,
  date: Written?,
  // What follows any date, without the comments.
  rest: List<Piece>,
  comments: List<List<Piece>>,
  // Whether the date may only be the start of a remark, as in "Sat outside" or "2/3 slept well".
  runs_on: Bool = false,
}

pub fn Line.new(number: Int, text: Str) -> Line {
  (all, comments) = pieces.pieces_and_comments(text)
  (date, size) = dates.date_at_start(all)
    else return Line { number, text, date: none, rest: all, comments }
  Line { number, text, date, rest: all[size..], comments, runs_on: date.runs_on(all[..size], text) }
}

pub fn Line.is_too_long(self) -> Bool { @text.size > longest_line }

// As "Babies: Ada, Ben, Cleo" does.
pub fn Line.declares_names(self) -> Bool {
  not @is_too_long() and words.declared_names(@rest) is not none
}

// As "Tuesday was rough" does.
pub fn Line.opens_with_sentence(self) -> Bool {
  @date is some(:weekday(_)) and pieces.word_at(@rest, 0) is "was" | "is" | "will"
}

pub fn Line.has_word_for_waking(self) -> Bool {
  @rest.any(is_word_for_waking) or @comments.any(comment => comment.any(is_word_for_waking))
}

fn is_word_for_waking(piece: Piece) -> Bool { words.meaning_of_piece(piece) == :wake }

// An entry that can't be read still shows how its date was meant. A title such as "week 12"
// doesn't.
pub fn Line.looks_like_entry(self, names: [Text]) -> Bool {
  pieces.has_number(@rest)
    and (words.has_name(@rest, names)
      or @rest.any(piece => words.is_action(words.meaning_of_piece(piece))))
}
