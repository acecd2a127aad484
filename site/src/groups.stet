// Gathers the words on each side of a time: who they name, what they say was done, and the rest.
import ./clauses { Timing, Token, Word, is_still }
import ./log { Baby, baby_count }
import ./misread { Misread }
import ./times
import ./words { Meaning, has_action }

// The words around one time. A heading such as "Ada:" or "Feeds:" has words and no time.
pub data Words {
  babies: List<Baby> = [],
  verbs: List<Meaning> = [],
  remarks: List<Text> = [],
  // The babies may come from a word such as "all", from their names, or from both.
  is_all: Bool = false,
  named: List<Baby> = [],
  left_out: List<Baby> = [],
  // Every word's key, in order. A baby's name is none.
  keys: List<Text?> = [],
  // Whether a comment such as "(dream feed)" is among them.
  has_dream_remark: Bool = false,
  // Whether a length such as "10-15 min" is among them, with no verb before it.
  has_rough_length: Bool = false,
}

// The words before a group's time, the time, and the words after it. With no time, all are before.
pub fn split_at_time(group: [Token], names: [Text]) -> (Words, Timing?, Words) {
  var before = Words {}, when: Timing? = none, after = Words {}

  // In "all 7pm-6am but Cleo woke", a verb that follows the exception may be Cleo's alone.
  var may_be_about_excepted = false
  for i, token in group {
    edit side = if when is none { before } else { after }
    match token {
      :word(_) if is_still(group, i) => side.verbs.push(:still)
      :word(word) => side.add_word(word, names)
      :when(time) => when = time
      :exception(babies, is_set_off) => {
        side.left_out.extend(babies)
        may_be_about_excepted =
          not is_set_off and (has_action(side.verbs) or (when is not none and not side.is_all))
      }
      :dream_remark => side.has_dream_remark = true
      :rough_length => side.add_rough_length()
      :bracket => {}
    }

    if may_be_about_excepted and token.is_action() { side.verbs.push(:hedge) }
    if i > 0 { side.refuse_stranger_in_list(group[i - 1], token) }
  }

  (before, when, after)
}

// A rough length goes with the verb before it, and only a feed can have one.
fn Words.add_rough_length(edit self) {
  match @verbs.last_where(verb => words.is_action(verb)) {
    none => @has_rough_length = true
    some(verb) => if verb != :feed { fail Misread.rough_length }
  }
}

// In "Ada and Bne", a baby would otherwise be dropped without a word.
fn Words.refuse_stranger_in_list(self, previous: Token, token: Token) {
  is_in_list = previous is :word(joint)
    and joint.text == "and"
    and not @babies.is_empty()
    and @verbs.is_empty()
  if is_in_list and token is :word(word) and @remarks.has(word.text) {
    fail Misread.stranger(word.text)
  }
}

fn Words.add_word(edit self, word: Word, names: [Text]) {
  // In "B had a nap", the "a" isn't baby A.
  is_article = word.text == "a" and not @babies.is_empty()
  if not is_article and words.baby_called(word.key, names) is some(baby) {
    @babies.push(baby)
    @named.push(baby)
    @keys.push(none)
    return
  }

  @keys.push(word.key)
  if word.meaning == :feed and words.is_dream_feed(word.key) { @verbs.push(:dream) }
  match word.meaning {
    some(:everyone) => (@babies, @is_all) = ([0, 1, 2], true)
    some(:exception | :still) => @remarks.push(word.text)
    some(:filler) => {}
    some(meaning) => @verbs.push(meaning)
    none => if not times.is_unit(word.key) { @remarks.push(word.text) }
  }
}

pub fn Words.add(edit self, more: Words) {
  @babies.extend(more.babies)
  @verbs.extend(more.verbs)
  @remarks.extend(more.remarks)
  @left_out.extend(more.left_out)
  @named.extend(more.named)
  @keys.extend(more.keys)
  @is_all = @is_all or more.is_all
  @has_dream_remark = @has_dream_remark or more.has_dream_remark
}

// Whether these words have no name, and nothing else but an amount or a word for a feed.
pub fn Words.is_just_about_feed(self) -> Bool {
  @babies.is_empty() and @left_out.is_empty() and @has_only_feed_words()
}

pub fn Words.has_only_feed_words(self) -> Bool {
  @remarks.is_empty() and @verbs.all(verb => verb is :feed | :dream) and not @says("then")
}

// As "was a dream feed" does, and "not a dream feed" and "then a dream feed" don't.
pub fn Words.is_just_dream_feed(self) -> Bool {
  @is_just_about_feed() and (@verbs.has(:dream) or @has_dream_remark)
}

pub fn Words.has_name(self) -> Bool { not @named.is_empty() }

// "Ada and Ben all nap" is unclear, and "Ada, Ben and Cleo all nap" isn't.
pub fn Words.is_all_and_some(self) -> Bool { @is_all and 0 < Set.of(@named).size < baby_count }

pub fn Words.says(self, key: Str) -> Bool { @keys.any(it => it is some(word) and word == key) }

// In "Ada fussy, Ben and Cleo nap", the names aren't a list.
pub fn Words.has_parted_names(self) -> Bool {
  first = @keys.find(none) else return false
  last = @keys.find_last_where(key => key is none) else first
  @keys[first..last].any(key => key is some(word) and not words.may_join_names(word))
}

pub fn Words.is_only_names(self) -> Bool { @verbs.is_empty() and @remarks.is_empty() }

// Whether these words say so of whoever the line is already about.
pub fn Words.says_still_awake(self) -> Bool {
  @babies.is_empty() and @left_out.is_empty() and @verbs.has(:still) and @verbs.has(:wake)
}
