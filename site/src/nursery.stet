// Whose notes are on show, and all that follows from them.
import json { Json }
import locale
import storage
import time
import ./chart { Chart }
import ./dates { Calendar }
import ./feeds { FeedWaking }
import ./notes { Notes }
import ./samples { Sample }
import ./study { Study }

// Dates that have no year are read from the day of saving, so that they stay put afterward.
pub data Saved { text: Text = "", saved_on: time.Date? = none }
Saved is Json

live slot = storage.slot("notes", Saved {})
pub live saved = @slot.value

data Choices { feed_waking: FeedWaking = feeds.usual_waking }
Choices is Json

live choices = storage.slot("choices", Choices {})
pub live feed_waking = @choices.value.feed_waking

var is_month_first = locale.is_month_first()
var chosen_sample: Sample? = none

pub live own_notes = read(@saved.text, @saved.saved_on)
live own_study = study_of(@own_notes)
pub live has_own = @own_study is not none

// This is none while the family's own notes are on show.
pub live sample = if @has_own { @chosen_sample } else { @chosen_sample else Sample.settling }

pub live study =
  @sample.map(study_of_sample) else @own_study else panic("a sample stands in for no notes")

pub live days = @study.chart.days

pub fn read(text: Str, today: time.Date?) -> Notes {
  notes.read(text, Calendar { today: today?.day_number() else 0, is_month_first: @is_month_first })
}

fn study_of(found: Notes) -> Study? { Study.of(try Chart.of(found.log(), choice: @feed_waking)) }

fn study_of_sample(chosen: Sample) -> Study {
  found = notes.read(chosen.notes(), Calendar { today: chosen.first_day, is_month_first: false })
  study_of(found) else panic("every sample has sleeps")
}

pub fn choose(chosen: Sample?) { @chosen_sample = chosen }

pub fn choose_feed_waking(chosen: FeedWaking) { @choices.set(Choices { feed_waking: chosen }) }

pub fn save(next: Saved) { @slot.set(next) }

pub fn name_of(lane: Int) -> Text { @study.chart.babies.get(lane)?.name else "All three" }
