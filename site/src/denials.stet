// Finds a remark that takes back the sleep before it, as in "Cleo nap 1-2pm, didn't sleep".
import ./phrases { Content, Phrase }
import ./pieces { Piece, word_at }
import ./times
import ./words

// The wordings are matched whole, since "didn't sleep well" and "refused bottle" deny no sleep.
const wordings: [Str] = [
  "didn't sleep", "didnt sleep", "did not sleep", "didn't nap", "didnt nap", "did not nap",
  "wouldn't sleep", "wouldnt sleep", "would not sleep", "wouldn't settle", "wouldnt settle",
  "would not settle", "never slept", "nobody slept", "no sleep", "no nap", "refused", "failed",
]

// Most words can be passed over by their first letter.
const initials = ascii_set_where(c => wordings.any(it => it[0] == c or it.upper_ascii()[0] == c))

// `found` is the line's entries, and `read` reads the start of the line.
pub fn denies_sleep<E>(
  pieces: [Piece],
  found: [Phrase],
  read: fn([Piece]) -> Content fails E,
) -> Bool {
  for at in 1..pieces.size {
    if not begins_at(pieces, at) { continue }
    end = end_of_entry(pieces, at) else continue
    :entries(before) = (read(pieces[..end]) catch _ { continue }) else continue
    entry = before[before.size - 1]
    is_last = before.size == found.size
    if not entry.is_followed_by_remark
        and (entry.is_whole_sleep() or (is_last and entry.is_falling_asleep())) {
      return true
    }
  }

  false
}

pub fn has_denial(pieces: [Piece]) -> Bool {
  any at in 0..pieces.size { begins_at(pieces, at) }
}

pub fn opens_with_denial(comment: [Piece]) -> Bool {
  var at = 0
  while at < comment.size and sets_off(comment, at) { at += 1 }
  begins_at(comment, at)
}

fn sets_off(pieces: [Piece], at: Int) -> Bool {
  pieces[at] is :comma | :dash | :bracket | :hash or word_at(pieces, at) == "but"
}

fn begins_at(pieces: [Piece], at: Int) -> Bool {
  some(:word(first)) = pieces.get(at) else return false
  if not initials.has(first[0]) { return false }
  var remark = List<Text>()
  for next in at..pieces.size {
    if sets_off(pieces, next) { break }
    if pieces[next].is_number() or remark.size > 3 { return false }
    if pieces[next] is :word(word) { remark.push(words.key_of(word)) }
  }

  wordings.has(remark.join(" "))
}

// Where the entry before a denial would end. It's none if the denial only ends a longer remark, as
// it does in "then wouldn't settle" and "90ml refused".
fn end_of_entry(pieces: [Piece], denial: Int) -> Int? {
  var end = denial
  while end > 0 and sets_off(pieces, end - 1) { end -= 1 }
  last = word_at(pieces, end - 1)
  is_joined = end == denial and words.meaning_of(last) == :filler and not times.is_last_word(last)
  if is_joined or times.is_volume(last) { none } else { end }
}
