// Which feeds are dream feeds.
import ./note_helpers { after_plain_day, entries, longest_sleeps, nights_noted, notes_of }
import ./wording

const dream_words: [Str] = ["dream feed", "Dream fed", "dreamfeed", "DF", "df", "dream-feed"]

test "a dream feed is written in its entry, straight after it or in its heading" {
  word = each(dream_words)
  for written in [
    "Ada ? 10:30pm", "? Ada 10:30pm", "10:30pm Ada ?", "Ada 10:30pm ?", "Dad: Ada ? 10:30pm 120",
    "Ada had a ? at 10:30pm", "Ada fed (?) 10:30pm", "Ada fed 10:30pm ?", "Ada fed 10:30pm, ?",
    "Ada fed 10:30pm - ?", "Ada fed 10:30pm (?)", "Ada fed 10:30pm # ?", "Ada 10:30pm (?)",
    "10:30pm (?) Ada fed", "Ada fed 10:30pm 120ml (?)", "Ada fed 10:30pm, 120ml, ?",
    "Ada fed 10:30pm (120ml) (?)", "Ada fed 10:30pm (? 120ml)", "Ada fed 10:30pm (?, burped 2)",
    "Ada fed 10:30pm, was a ?", "?:\nAda 10:30pm", "?\nAda fed 10:30pm", "Ada ?:\n10:30pm",
    "Ada:\n? 10:30pm", "?:\nAda:\nbottle 10:30pm", "Feeds (?):\nAda 10:30pm",
    "Mon 4 Jan (?) Ada fed 10:30pm",
  ] {
    expect (written, entries([written.replace("?", word)]))
      == (written, ["Ada had a dream feed Mon 4 Jan 22:30"])
  }
}

test "a dream feed is only the feed that it's written beside" {
  (line, meant): (Str, Str) = each(
    ("all dream feed 10:30pm, Ada fed 2am", "all DF 10:30pm\nAda fed 2am"),
    ("Ada DF 10:30pm, Ben 10:45", "Ada DF 10:30pm\nBen DF 10:45pm"),
    ("Ada fed 10:30pm (DF), 2am", "Ada DF 10:30pm\nAda fed 2am"),
    ("Ada fed 10:30pm, DF, Ben fed 2am", "Ada DF 10:30pm\nBen fed 2am"),
    ("Ada fed 10:30pm, (DF), Ben fed 2am", "Ada DF 10:30pm\nBen fed 2am"),
    ("Ada fed 10:30pm 90ml (DF) Ben fed 2am", "Ada DF 10:30pm\nBen fed 2am"),
    ("Ada fed 7pm, fed (DF) 10:30pm", "Ada fed 7pm\nAda DF 10:30pm"),
    ("Ada fed 7pm dream feed 10:30pm", "Ada fed 7pm\nAda DF 10:30pm"),
    ("all fed 10:30pm (dream feed, Ada 90ml)", "all DF 10:30pm"),
    ("all fed 10:30pm, Ada 90ml, Ben 4oz (DF)", "all DF 10:30pm"),
    ("all DF 10:30pm except Cleo 60ml", "all DF 10:30pm"),
    ("all fed 10:30pm (DF) except Cleo", "Ada and Ben DF 10:30pm"),
    ("Dream feeds:\nAda 10:30pm\nFeeds:\nAda 2am", "Ada DF 10:30pm\nAda fed 2am"),
    ("Dream feeds:\nAda 10:30pm\n5 Jan\nAda fed 2am", "Ada DF 10:30pm\nAda fed 2am"),
  )

  expect entries([line]) is not none and entries([line]) == entries([meant])
}

test "any other mention of a dream feed leaves an entry as it was" {
  word = each(dream_words)
  for remark in [
    " (not a ?)", ", no ?", " not a ?", " instead of ?", ", then ?", ", fussy, ?", " (? 10:30pm)",
    " (Ben ?)",
  ] {
    expect entries(["Ada fed 2am" + remark.replace("?", word)]) == entries(["Ada fed 2am"])
  }

  for entry in ["Ada 7pm-6am", "Ada down 7pm", "Ada up 2-3am", "Ada nap 1-2pm, didn't sleep"] {
    for remark in [" (?)", ", ?"] {
      expect entries([entry + remark.replace("?", word)]) == entries([entry])
    }
  }
}

test "a dream feed isn't a baby, and a baby can be called Dream" {
  expect notes_of(["all down 7pm, dream feed 10pm", "DF 11pm Ada", "Ben fed 2am"]).names
    == ["Ada", "Ben"]
  notes = notes_of(["Dream down 7pm", "Dream fed 10pm", "Dream DF 11pm"])
  expect notes.log().babies[0].feeds.map(feed => feed.is_dream) == [false, true]
}

test "a dream feed of all is still one with each baby's amount" {
  lines = after_plain_day([
    each("all fed 11pm (DF) (Ada 90, Ben 3-4oz)", "all fed 11pm except Cleo 60ml (dream feed)"),
  ])

  expect nights_noted(lines).map(wording.feeds_of) == ["3 feeds in 1 round"]
  expect longest_sleeps(lines) == ["4 Jan 12h 00m 19:00–07:00"]
}
