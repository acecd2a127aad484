// Reads the words that leave a baby out of "all", such as "but Cleo" or "apart from Ada and Ben".
import ./everyone
import ./log { Baby }
import ./misread { Misread }
import ./pieces { Piece, word_at }
import ./words { baby_at }

// Reads what begins at `at`, if it's an exception, and moves past it. `has_time` says whether the
// entry for all has had its time.
pub fn take_exception(pieces: [Piece], edit at: Int, names: [Text], has_time: Bool) -> List<Baby>? {
  var next = try end_of_opening(pieces, at)
  first = baby_at(pieces, next, names) else {
    // "all down 7pm but fussy" leaves nobody out, but "all but Cloe" has a slip in it.
    is_after_all = everyone.is_at(pieces, at - 1)
    needs_name =
      word_at(pieces, at) is "except" | "apart" or (is_after_all and word_at(pieces, at) == "but")
    if pieces.get(next) is some(:word(word))
        and words.could_be_name(word)
        and (needs_name or words.is_capitalized(word)) {
      fail Misread.stranger(word)
    }

    return none
  }

  var babies: List<Baby> = [first]
  at = next + 1
  loop {
    is_joined = word_at(pieces, at) is "and" | "or" | "nor"

    // In "all nap 1-2 except Ben, Cleo fed 3", the comma ends the exception.
    is_listed = pieces.get(at) == :comma
      and (not has_time or pieces.get(at + 2) is none | some(:comma | :bracket | :hash))
    next = if is_joined or is_listed { at + 1 } else { at }
    baby = baby_at(pieces, next, names) else {
      if is_joined and pieces.get(next) is some(:word(word)) and words.could_be_name(word) {
        fail Misread.stranger(word)
      }

      return babies
    }

    babies.push(baby)
    at = next + 1
  }
}

// Whether words such as "but Cleo" begin at `at`.
pub fn begins_at(pieces: [Piece], at: Int, names: [Text]) -> Bool {
  end_of_opening(pieces, at) is some(next) and words.is_name_at(pieces, next, names)
}

// The ways to punctuate a line that has an exception after a time: as it's written, and with each
// such exception starting a clause. In "7pm-6am all asleep but Cleo up 2am" or "all 7pm-6am but
// Cleo, who woke 2am", only the second gives Cleo an entry of her own.
pub fn punctuations(pieces: [Piece], names: [Text]) -> List<List<Piece>> {
  var ways = List<List<Piece>>()
  time = pieces.find_where(piece => piece.is_number()) else return ways
  for at in time..pieces.size {
    if not begins_at(pieces, at, names) { continue }
    if ways.is_empty() { ways.push(pieces) }
    var way = pieces[..at] + [:comma]
    for next in at..pieces.size {
      if pieces[next] != :comma or word_at(pieces, next + 1) != "who" { way.push(pieces[next]) }
    }

    ways.push(way)
  }

  ways
}

// Leaves off words such as "except for" that are still waiting for a name.
pub fn without_opening(pieces: [Piece]) -> [Piece] {
  for at in 0..pieces.size {
    if end_of_opening(pieces, at) == pieces.size { return pieces[..at] }
  }

  pieces
}

// Where a name would come, if the words at `at` could open an exception.
fn end_of_opening(pieces: [Piece], at: Int) -> Int? {
  if word_at(pieces, at) is not ("but" | "except" | "apart" | "not") { return none }
  var next = at + 1
  while word_at(pieces, next) is "not" | "for" | "from" | "baby" or pieces.get(next) == :colon {
    next += 1
  }

  next
}
