// Works out what a line says, apart from its date. It changes nothing, so the answer can be looked
// at before the line is taken in.
//
// A plain line is cut into phrases once. It's cut again, in whole or in part, for a comment that
// names a baby beside "all", and for each exception, baby's amount or denial in it.
import ./comments { Wanted }
import ./dates
import ./denials
import ./exceptions
import ./groups { Words }
import ./lines { Line }
import ./lists { Lists }
import ./misread { Misread }
import ./phrases { Content, Phrase }
import ./pieces { Piece }
import ./servings { Skipped }
import ./wakers
import ./words

// A line that's denied makes sense as entries, but a remark takes its sleep back.
pub type Sense = entries(List<Phrase>) | denied | timeless(Words) | refused(Misread)

// What a line's sense depends on: the babies' keys, and the heading and the entries above it.
pub data Context { names: [Text], heading: read Words, lists: read Lists }

pub fn Context.sense_of(self, line: Line) -> Sense {
  if line.is_too_long() { return :refused(:long_line) }
  match @content_of_line(line) catch why { return :refused(why) } {
    :entries(found) => if @is_denied(found, line) { :denied } else { :entries(found) }
    :timeless(said) => :timeless(said)
  }
}

fn Context.content_of_line(self, line: Line) -> Content {
  var written = @pieces_of(line, Wanted {})
  var content = @content_of(written.pieces)
  if content.is_about_all() and line.comments.any(comment => words.has_name(comment, @names)) {
    written = @pieces_of(line, Wanted { names: true })
    content = @content_of(written.pieces)
  }

  match take content {
    :entries(found) => :entries(servings.feed_excepted(found, written.servings))
    :timeless(said) => :timeless(said)
  }
}

fn Context.is_denied(self, found: [Phrase], line: Line) -> Bool {
  if not (denials.has_denial(line.rest) or line.comments.any(denials.has_denial)) { return false }
  written = @pieces_of(line, Wanted { names: found.any(phrase => phrase.is_all), denials: true })
  denials.denies_sleep(written.pieces, found, start => @content_of(start))
}

// What follows a line's date, with the comments that are read, and without each baby's amount.
fn Context.pieces_of(self, line: Line, wanted: Wanted) -> Skipped {
  whole = comments.line_with(wanted, line, @names)
    else return servings.skip(line.rest, @names, start => @content_of(start))

  skipped = servings.skip(whole, @names, start => @content_of(after_date(start)))
  Skipped { ..skipped, pieces: after_date(skipped.pieces) }
}

fn after_date(all: [Piece]) -> [Piece] { all[(dates.date_at_start(all)?.1 else 0)..] }

// Another punctuation is only taken if it shows that a baby woke or fed within a sleep for all.
fn Context.content_of(self, written: [Piece]) -> Content {
  for way in exceptions.punctuations(written, @names) {
    kept = @with_wakers(way) catch _ { none }
    if kept is some(found) { return :entries(found) }
  }

  phrases.read_line(written, @names, @heading)
}

fn Context.with_wakers(self, written: [Piece]) -> List<Phrase>? {
  :entries(found) = phrases.read_line(written, @names, @heading) else return none
  wakers.give_sleep(found, tried => @lists.try_out(tried))
}
