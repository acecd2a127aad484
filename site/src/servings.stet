// Skips what each baby drank, as in "all fed 6pm, Ada 90ml, Ben 120ml". An amount only matters for
// a baby who was excepted, since it shows that she fed after all.
import ./amounts
import ./everyone
import ./exceptions
import ./log { Baby }
import ./phrases { Content, Phrase }
import ./pieces { Piece, word_at }
import ./times
import ./words { is_name_at }

// A baby who has an amount above zero, and the place of its feed among the line's phrases.
pub data Serving { baby: Baby, feed: Int }

pub data Skipped { pieces: List<Piece>, servings: List<Serving> = [] }

// Takes out each name with an amount that comes after a feed of all, and any comment that's only an
// amount. `read` reads the start of the line.
pub fn skip<E>(pieces: [Piece], names: [Text], read: fn([Piece]) -> Content fails E) -> Skipped {
  if not amounts.may_be_among(pieces) { return Skipped { pieces } }
  var kept = List<Piece>(), servings = List<Serving>()
  var at = 0, is_in_brackets = false, has_skipped = false, remark_end = 0
  while at < pieces.size {
    // "Ada 90ml but Cleo 30ml" leaves nobody out.
    from = if has_skipped and word_at(pieces, at) == "but" { at + 1 } else { at }
    if end_of_remark(pieces, from, names, is_in_brackets) is some(end)
        and feed_of(pieces[from..end], kept, read) is some(feed) {
      for baby in served(pieces[..end], from, names, is_in_brackets) {
        servings.push(Serving { baby, feed })
      }

      if is_skipped(pieces[from..end], kept, read) {
        // A dash that's left hanging would make "7pm" into "7pm-?".
        if kept.last() == :dash { _ = kept.pop() }
        (at, has_skipped) = (end, true)
        continue
      }

      remark_end = end
    }

    if not is_in_brackets and amounts.end_of_comment(pieces, at) is some(end) {
      at = end
    } else if at < remark_end and word_at(pieces, at) == "only" {
      // It would make an entry with no verb of its own unclear.
      at += 1
    } else {
      if pieces[at] == :bracket { is_in_brackets = not is_in_brackets }
      kept.push(pieces[at])
      at += 1
    }
  }

  Skipped { pieces: kept, servings }
}

// Gives each feed of all to the babies who were excepted from it, but have an amount and no time.
pub fn feed_excepted(take found: List<Phrase>, servings: [Serving]) -> List<Phrase> {
  for Serving { baby, feed } in servings {
    // The rest of the line may have shown it to be one baby's, as in "6:30 Cleo 100ml".
    if found.get(feed).map(is_feed_of_all) != true { continue }
    end = feed + 1 + (found[feed + 1..].find_where(is_feed_of_all) else (found.size - feed - 1))
    if found[feed..end].any(it => it.verbs.has(:feed) and it.babies.has(baby)) { continue }
    found[feed].babies.push(baby)
    found[feed].babies.sort()
    found[feed].only_fed.push(baby)
  }

  found
}

fn is_feed_of_all(phrase: Phrase) -> Bool { phrase.is_all and phrase.verbs.has(:feed) }

// The place of the feed of all that a remark's amounts belong to, among the phrases before it.
fn feed_of<E>(remark: [Piece], before: [Piece], read: fn([Piece]) -> Content fails E) -> Int? {
  :entries(found) =
    (read(exceptions.without_opening(before)) catch _ { return none }) else return none
  feed = try found.find_last_where(is_feed_of_all)

  // In "all fed 6pm, down 7pm (Cleo 8)", the 8 is a time.
  has_unit = any at in 0..remark.size { times.is_volume(word_at(remark, at)) }
  if has_unit or not found[feed + 1..].any(phrase => phrase.is_all) { feed } else { none }
}

// The babies whose amounts are above zero, in a remark that runs from `from` to the end. A name has
// the next amount, or else the one before it, as in "60ml Cleo".
fn served(pieces: [Piece], from: Int, names: [Text], is_in_brackets: Bool) -> List<Baby> {
  var babies = List<Baby>(), waiting = List<Baby>(), is_above_zero = false
  for at in from..pieces.size {
    if words.baby_at(pieces, at, names) is some(baby) { waiting.push(baby) }
    end = amounts.end_beside_name(pieces, at, names, is_in_brackets) else continue
    is_above_zero = amounts.is_above_zero(pieces[at..end])
    if is_above_zero { babies.extend(waiting) }
    waiting.clear()
  }

  if is_above_zero { babies + waiting } else { babies }
}

fn is_skipped<E>(remark: [Piece], before: [Piece], read: fn([Piece]) -> Content fails E) -> Bool {
  // The name has a use already in "6:30 Cleo 100ml" and "except Cleo 60ml", which read with it.
  if before[before.size - 1].ends_clause() { return true }
  _ = read(before + remark[..1]) catch _ { return true }
  false
}

// Where the names with amounts that begin at `from` end, if any do.
fn end_of_remark(pieces: [Piece], from: Int, names: [Text], is_in_brackets: Bool) -> Int? {
  if from == 0 or from == pieces.size { return none }
  if not is_name_at(pieces, from, names) and not pieces[from - 1].ends_clause() { return none }
  var end: Int? = none, at = from, has_name = false, has_amount = false
  while at < pieces.size {
    if amounts.end_beside_name(pieces, at, names, is_in_brackets) is some(next) {
      (at, has_amount) = (next, true)
      continue
    }

    meaning = words.meaning_as_written(pieces, at)
    if pieces[at].ends_clause()
        or everyone.is_at(pieces, at)
        or exceptions.begins_at(pieces, at, names) {
      break
    }

    if is_name_at(pieces, at, names) {
      is_joined =
        has_name and word_at(pieces, at - 1) == "and" and is_name_at(pieces, at - 2, names)
      if has_name and not is_joined {
        if not has_amount { return end }
        (end, has_amount) = (at, false)
      }

      has_name = true
    } else if at == from
        or words.is_sleep(meaning)
        or meaning is some(:wake | :hedge)
        or times.begins_at(pieces, at) {
      // What follows an amount, as in "Ada 90ml Ben 120ml down 7pm", may be said of all those
      // names.
      return if has_amount { none } else { end }
    }

    at += 1
  }

  if has_name and has_amount { at } else { end }
}
