// Why a line is listed under "Not read".

pub type Misread =
  | bad_time(Text)
  | no_time
  | nobody
  | stranger(Text)
  | unclear
  | all_and_name
  | untimed_name
  | untimed_waking
  | unclear_exception
  | denied
  | rough_length
  | too_long
  | long_nap
  | long_line
  | bad_date
  | unclear_date
  | backward_date
  | far_date
  | no_date

pub fn Misread.explanation(self) -> Text {
  match self {
    :bad_time(text) => "“{text}” isn't a time of day."
    :no_time => "It has no time."
    :nobody => "It doesn't say which baby."
    :stranger(word) => "“{word}” isn't one of the three babies."
    :unclear => "It isn't clear whether this is a sleep, a waking or a feed."
    :all_and_name => "It says “all”, and names a baby with no time of their own."
    :untimed_name => "It names a baby with no time of their own."
    :untimed_waking => "It counts wakings, but doesn't say when they were."
    :unclear_exception => "It isn't clear who is left out, or of what."
    :denied => "It says that the sleep didn't happen."
    :rough_length => "A sleep or a waking needs a single length, such as “90 min”."
    :too_long => "That would last over 14 hours, or no time at all."
    :long_nap => "That nap would last over 8 hours. Try am or pm on both times."
    :long_line => "It's too long to read. Break it into several lines."
    :bad_date => "There's no such date."
    :unclear_date => "Write a date as “Mon 4 Jan”, and a remark in brackets."
    :backward_date => "That goes back a day. Write the date in full, as “Mon 4 Jan”."
    :far_date => "That's over two years from the first date in the notes."
    :no_date => "There's no date above it that could be read."
  }
}
