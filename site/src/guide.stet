// How to write the notes.

pub const example = """
  Mon 4 Jan 2027
  Ada nap 9:10-10:15
  Ben and Cleo nap 9:30-10:20
  all nap 1-2:30
  Dad: Ben nap 1:05-2:30
  all fed 6:30pm
  Ada down 7pm, Ben 7:20, Cleo 7:45
  Cleo woke 11:50, fed 11:55 120ml, asleep 12:20
  Ben up 12-12:40am
  Ada woke 3:30, asleep 3:50
  all up 6:30

  Tue
  all nap 9:15-10:15
  Ada nap 1-?
  Ben and Cleo nap 1:10-2:45
  all 7:15pm-6:10am
  all dream feed 10:30pm
  Cleo up 2:30-3am
  Ada fed 4am
  """

const styles: List<(Text, Text)> = [
  (
    "Mon 4 Jan",
    "Put a date above each day. A night goes under the date that it began. "
      + "A date beside an entry is the calendar's, so write a night shift below it.",
  ),
  ("Ada 7:30pm-2am", "A whole sleep. 19:30-02:00 and “7:30pm for 6h30” work too."),
  ("Ben asleep 7pm, woke 1:15", "Or each end by itself, on one line or two."),
  ("Ada and Cleo fed 2am", "Name several babies, or write “all” or “all but Ben”."),
  ("Cleo up 1-1:30am", "A waking in the middle of a sleep."),
  (
    "Ben fed 3am",
    "A feed in a sleep wakes that baby, for as long as you choose above the chart. "
      + "Or write “3-3:20am”, or add “back asleep 3:40”.",
  ),
  ("all dream feed 10:30pm", "A dream feed wakes nobody. “DF” works too."),
  ("Ada nap 1-?", "An end that nobody remembers. That time is left unknown."),
  ("Babies: Ada, Ben, Cleo", "This is only needed if the names are guessed wrongly."),
]

pub view Guide() {
  <dl>
    for (written, meaning) in styles key written {
      <div><dt><code>{written}</code></dt><dd>{meaning}</dd></div>
    }
  </dl>
  <p>"Paste in both parents' notes. A sleep that's in both counts once."</p>
}
