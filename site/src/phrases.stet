// Splits a line into phrases, each of which says who did what and when.
//
// A line that could mean two things is refused. A guess could add sleep that never happened.
import ./clauses { Timing, Token, clauses_of, groups_of, leading_exception }
import ./groups { Words, split_at_time }
import ./log { Baby }
import ./misread { Misread }
import ./pieces { Piece, word_at }
import ./times { When }
import ./words { Meaning, has_action, has_sleep }

pub data Phrase {
  babies: List<Baby>,
  verbs: List<Meaning>,
  when: When,
  is_all: Bool,
  // Those of its babies who were left out of an entry for all, just before this one of their own.
  excepted: List<Baby> = [],
  // Those who were left out of it, and only have its feed because they have an amount.
  only_fed: List<Baby> = [],
  // Whether words that aren't its own come after it, so that a denial may be about those.
  is_followed_by_remark: Bool = false,
  // Whether its feed, if it has one, is a dream feed.
  is_dream: Bool = false,
}

fn Phrase.is_sleep(self) -> Bool { words.note_a_sleep(@verbs) }

fn Phrase.is_just_feed(self) -> Bool {
  @verbs.has(:feed) and not has_sleep(@verbs) and not @verbs.has(:wake)
}

pub fn Phrase.is_whole_sleep(self) -> Bool {
  @is_sleep() and @when is :between(_, _) | :lasting(_, _)
}

pub fn Phrase.is_falling_asleep(self) -> Bool { @is_sleep() and @when is :at(_) | :end_unknown(_) }

// "Still awake 8pm", "up until 8pm" and "fed and down 8pm" don't say that the baby had been asleep.
pub fn Phrase.begins_with_waking_or_feed(self) -> Bool {
  (@verbs.has(:wake) or (@verbs.has(:feed) and not @is_sleep()))
    and not @verbs.has(:still)
    and @when is not (:until(_) | :start_unknown(_))
}

// Whether a remark says that another baby did the same, as "Ben too" does. A waking with no time is
// as good as that, unless the entry is a sleep.
fn Phrase.gains_baby_from(self, remark: Words) -> Bool {
  if remark.named.all(baby => @babies.has(baby)) { return false }
  if remark.verbs.any(verb => verb is :hedge | :still) { return false }
  if remark.verbs.is_empty() {
    return remark.remarks.all(word => words.says_the_same(words.key_of(word)))
  }

  remark.verbs.any(verb => match verb {
    :wake => not @is_sleep()
    :feed => @verbs.has(:feed)
    else => words.is_sleep(verb) and @is_sleep()
  })
}

pub type Content = entries(List<Phrase>) | timeless(Words)

pub fn Content.is_about_all(self) -> Bool {
  match self {
    :entries(phrases) => phrases.any(phrase => phrase.is_all)
    :timeless(said) => said.is_all
  }
}

// `names` are the babies' keys, and `heading` supplies whatever the line leaves out.
pub fn read_line(pieces: [Piece], names: [Text], heading: Words) -> Content {
  // Only her name as it's written keeps a label, so the "Ada's:" of "Ada's: Ben up 2am" is dropped.
  is_by_baby = words.baby_called(word_at(pieces, 0), names) is not none
  written = if is_by_baby { pieces } else { words.without_author(pieces) }
  var reading = Reading { carried: heading }
  for clause in clauses_of(written, names, heading.is_all) {
    if clause is [:bracket] {
      reading.pass_bracket()
    } else {
      for group in groups_of(clause) { reading.add(group, names) }
    }
  }

  if heading.verbs.has(:dream) {
    for edit phrase in reading.phrases { phrase.is_dream = true }
  }

  reading.finish()
}

// A name with no time of its own, from the least harmful to the most. A baby who "did the same"
// would be left without her entry.
type UntimedName = absent | mentioned | did_the_same

// Any such name may be meant to leave its baby out of "all".
table refusal(name: UntimedName, is_about_all: Bool) -> Misread? {
  :absent       | _     => none
  _             | true  => :all_and_name
  :mentioned    | false => none
  :did_the_same | false => :untimed_name
}

// A line, as far as it has been read.
type Reading {
  phrases: List<Phrase> = [],
  // Who and what the next phrase is about, unless it says otherwise.
  carried: Words,
  // The words that are waiting for a time.
  pending: Words = Words {},
  // Inside a comment, what the line goes on about after it.
  outside: Words? = none,
  // The babies who have been left out of the latest entry for all, with nothing else said of them.
  just_excepted: List<Baby> = [],
  // Whether nothing but an amount has come since the latest entry.
  is_after_entry: Bool = false,
  says_all: Bool = false,
  // The most harmful one so far. It's only judged at the end, since an "all" may come after it.
  untimed_name: UntimedName = :absent,
}

fn Reading.add(edit self, group: [Token], names: [Text]) {
  (before, timing, after) = split_at_time(group, names)
  @says_all = @says_all or before.is_all or after.is_all
  match timing {
    some(time) => @add_entry(group, before, time, after)
    none => @add_untimed(group, before)
  }

  // With no verb before it, a rough length is the latest entry's.
  if (before.has_rough_length or after.has_rough_length)
      and @phrases.last()?.is_just_feed() == false {
    fail Misread.rough_length
  }
}

fn Reading.add_entry(edit self, group: [Token], before: Words, timing: Timing, after: Words) {
  // In "Ben still asleep, Cleo woke 3am", the time is Cleo's alone.
  is_handed_over = not (before.babies.is_empty() or @pending.babies.is_empty())
  if is_handed_over and @pending.verbs.has(:still) { @end_aside() }

  // In "all down 7pm except Cleo 7:30", Cleo is left out of the first time and has the second.
  if @gather(group, before) is some((babies, is_set_off)) {
    @note_excepted(babies)
    @follow_exception(babies)
    if not is_set_off and @pending.babies.is_empty() { @pending.babies = babies }
  }

  when = match timing {
    :plain(it) => it
    :dashed(dashed) => dashed.when(tried => @phrase_with(tried, after).verbs)
  }

  @add_phrase(@phrase_with(when, after), after)
}

// Words with no time lead up to the next entry, or else are a remark on the last.
fn Reading.add_untimed(edit self, group: [Token], said: Words) {
  if @gather(group, said) is some((babies, is_set_off)) {
    if said.is_only_names() { @note_excepted(babies) }
    @follow_exception(babies)
    if not is_set_off and @pending.babies.is_empty() { @pending = Words {} }
  }

  if not group.is_empty() and not @phrases.is_empty() { @remark_on_entry(said) }

  // Names by themselves go with the entry after them, as in "Ada fed 2am, Ben, Cleo fed 3am".
  is_list_of_names = @pending.is_only_names() and not @pending.says("too")
  if not @phrases.is_empty() and not is_list_of_names { @end_aside() }
}

fn Reading.remark_on_entry(edit self, remark: Words) {
  edit entry = @phrases[@phrases.size - 1]
  entry.is_followed_by_remark = true
  if @is_after_entry and remark.is_just_dream_feed() { entry.is_dream = true }
  @is_after_entry = @is_after_entry and remark.is_just_about_feed()

  // A comment between two entries is never about the second.
  @pending.has_dream_remark = false
}

// Adds the words before a group's time to those that are waiting. Returns any exception that they
// make to an earlier entry, and whether it's set off.
fn Reading.gather(edit self, group: [Token], before: Words) -> (List<Baby>, Bool)? {
  exception = if @pending.is_all { none } else { leading_exception(group) }
  @pending.add(before)
  exception
}

fn Reading.note_excepted(edit self, babies: [Baby]) {
  entry = @phrases.last_where(phrase => phrase.is_all) else return
  @just_excepted.extend(babies.filter(baby => entry.babies.has(baby)))
}

// Leaves these babies out of the earlier entry, and not out of the next.
fn Reading.follow_exception(edit self, babies: [Baby]) {
  @leave_out(babies)
  @pending.left_out.retain(baby => not babies.has(baby))
}

fn Reading.phrase_with(self, when: When, after: Words) -> Phrase {
  phrase_of(@pending, when, after, @carried, @phrases.last()?.when)
}

fn Reading.add_phrase(edit self, take phrase: Phrase, after: Words) {
  if phrase.is_all { @just_excepted.clear() }
  phrase.excepted = phrase.babies.filter(baby => @just_excepted.has(baby))
  @just_excepted.retain(baby => not phrase.babies.has(baby))
  @carried = Words { babies: phrase.babies, verbs: phrase.verbs, is_all: phrase.is_all }
  @phrases.push(phrase)
  @is_after_entry = true

  // The words after the time are a remark, unless they're what says whose it is.
  is_named_after = @pending.babies.is_empty()
  if (if is_named_after { after } else { @pending }).is_all_and_some() { @note_name(:mentioned) }
  if not is_named_after { @note_names_in(after) }
  @refuse_counted_wakings(after)
  @leave_out(@pending.left_out + after.left_out)
  @pending = Words {}
}

// An aside such as "Ben still asleep" notes nothing, but the line may go on about Ben.
fn Reading.end_aside(edit self) {
  aside = replace(edit @pending, Words {})
  @just_excepted.clear()
  @note_names_in(aside)
  @refuse_counted_wakings(aside)

  // "Cleo down 7pm, still awake" isn't a sleep.
  is_after_sleep = has_sleep(@carried.verbs) and not @carried.verbs.has(:wake)
  if is_after_sleep and aside.says_still_awake() { fail Misread.unclear }

  // "Ada woke 2am, all but Ada slept on" takes nothing from an entry further back.
  if not aside.is_all or @phrases.last()?.is_all == true { @leave_out(aside.left_out) }
  if not aside.babies.is_empty() {
    @carried = Words { babies: without(aside.babies, aside.left_out), is_all: aside.is_all }
  }
}

fn Reading.note_names_in(edit self, remark: Words) {
  if not remark.has_name() { return }
  is_same = @phrases.last()?.gains_baby_from(remark) == true
  @note_name(if is_same { :did_the_same } else { :mentioned })
}

fn Reading.note_name(edit self, name: UntimedName) {
  if Int(name) > Int(@untimed_name) { @untimed_name = name }
}

// "7pm-6am, woke twice" isn't one sleep, though "fed 6pm, spat up twice" is a feed.
fn Reading.refuse_counted_wakings(self, remark: Words) {
  if remark.verbs.has(:wake)
      and not remark.verbs.has(:hedge)
      and remark.keys.any(key => key is some(word) and words.is_counting(word))
      and @phrases.any(phrase => phrase.is_sleep() or phrase.verbs.has(:wake)) {
    fail Misread.untimed_waking
  }
}

fn Reading.pass_bracket(edit self) {
  if @outside.take() is some(outside) {
    if @pending.has_name() { @note_name(:mentioned) }
    @carried = outside
  } else {
    @outside = copy @carried
  }
}

// Takes these babies out of the latest entry for all, and out of whatever carries on from it.
fn Reading.leave_out(edit self, babies: [Baby]) {
  if babies.is_empty() { return }
  index = @phrases.find_last_where(phrase => phrase.is_all) else fail Misread.unclear_exception
  @phrases[index].babies = without(@phrases[index].babies, babies)
  if @carried.is_all { @carried.babies = without(@carried.babies, babies) }
}

fn without(babies: [Baby], left_out: [Baby]) -> List<Baby> {
  rest = babies.filter(baby => not left_out.has(baby))
  if rest.is_empty() and not left_out.is_empty() { fail Misread.unclear_exception }
  rest
}

fn Reading.finish(edit self) -> Content {
  if @phrases.is_empty() { @note_names_in(@pending) } else { @end_aside() }
  is_about_all = @says_all or @phrases.any(phrase => phrase.is_all)
  if refusal(@untimed_name, is_about_all) is some(why) { fail why }
  if not @phrases.is_empty() { return :entries(@phrases) }
  if @pending.has_dream_remark and @pending.verbs.has(:feed) { @pending.verbs.push(:dream) }
  :timeless(Words { ..@pending, babies: without(@pending.babies, @pending.left_out), left_out: [] })
}

// `previous` is the time before this one in the line.
fn phrase_of(before: Words, when: When, after: Words, carried: Words, previous: When?) -> Phrase {
  subject = subject_of(before, after, carried)
  has_dream_remark = before.has_dream_remark or after.has_dream_remark
  var verbs = written_verbs(before, when, after)
  if not has_action(verbs) {
    // "6-6:30 bath" isn't a sleep.
    if not (before.remarks.is_empty() and after.remarks.is_empty()) { fail Misread.unclear }
    verbs.append(implied_verbs(when, carried, previous, has_dream_remark))
  }

  is_muddled = verbs.has(:hedge) or (verbs.has(:sleep) and verbs.has(:wake))
  if is_muddled { fail Misread.unclear }
  if subject.has_parted_names() { fail Misread.untimed_name }
  is_dream = verbs.has(:dream)
    or has_dream_remark
    or (after.verbs.has(:dream) and after.has_only_feed_words())
  Phrase {
    babies: Set.of(subject.babies).keys(),
    verbs,
    when,
    is_all: subject.is_all,
    is_followed_by_remark: has_words_to_spare(before, after),
    is_dream,
  }
}

// The words that say who a phrase is about.
fn subject_of(before: Words, after: Words, carried: Words) -> read Words {
  if not before.babies.is_empty() { return before }
  if not after.babies.is_empty() { return after }
  if before.remarks.first() is some(word) { fail Misread.stranger(word) }
  if not carried.babies.is_empty() { return carried }
  if after.remarks.first() is some(word) { fail Misread.stranger(word) }
  fail Misread.nobody
}

// The verbs after a time count if there's none before it, or if they say "still awake".
fn written_verbs(before: Words, when: When, after: Words) -> List<Meaning> {
  if has_action(before.verbs) {
    is_taken_back = after.says_still_awake() and not before.verbs.has(:wake)
    return if is_taken_back { before.verbs + after.verbs } else { before.verbs }
  }

  // "7pm-6am woke twice" isn't a night awake.
  if is_range(when) and not after.remarks.is_empty() { fail Misread.unclear }
  before.verbs + after.verbs
}

// An entry with no verb carries on the heading's, or those of the entry before it if both or
// neither are ranges. Failing that, a range is a sleep, and a time with "(dream feed)" is a feed.
fn implied_verbs(when: When, carried: Words, previous: When?, is_dream: Bool) -> List<Meaning> {
  carries_on = previous.map(it => is_range(it) == is_range(when)) else true
  verbs = if carries_on { carried.verbs[..] } else { [] }
  if has_action(verbs) { return verbs }
  if is_range(when) { return verbs + [:sleep] }
  if is_dream { verbs + [:feed] } else { fail Misread.unclear }
}

fn is_range(when: When) -> Bool { when is not :at(_) }

// Whether the words after a time have more than its entry needed, such as a second name or verb.
fn has_words_to_spare(before: Words, after: Words) -> Bool {
  not (after.remarks.is_empty() and after.left_out.is_empty())
    or not (before.babies.is_empty() or after.babies.is_empty())
    or (has_action(before.verbs) and not after.verbs.is_empty())
}
