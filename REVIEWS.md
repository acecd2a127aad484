# Reviews

## 9 January 2027, at 34c7aba

Seven bugs: six in how the notes are read, and one in the trend of rhythms. Each was seen on the page, in Chromium.

### What was tried

- About 90 sets of rough notes, with remarks, amounts, lengths, headings, dates, names that are months, and lines out of order.
- Twenty random sets of ten days, with repeats, feeds and lost ends, against a separate minute-by-minute model. Each baby's day, who sleeps least, each night's longest sleep, "in step" and the followed wakings all agreed.
- Two years of notes (26,800 lines), once and pasted twice. The released page drew each in about 2 seconds, with the model's averages and followed wakings.
- Drawing twice, changing an earlier entry, replacing the notes, forgetting and undoing, reloading, full storage and 150 random steps. Nothing panicked. Pinching wasn't tried.

### Bugs, worst first

Each input begins with the lines `Babies: Ada, Ben, Cleo` and `Mon 4 Jan 2027`. A slash with a space on each side parts the lines. "The plain day" is `all up 7am` / `all nap 12-2pm` / `all 7pm-7am`. Only in bug 6 is anything listed under "Not read".

**1. A remark that begins with "Grandma", "Mum" or "Dad" can draw one week on top of another.**

- Input: `all 7pm-1am, 2-7am` under the date and under each of `Tue` to `Sun`. Then `Grandma visited`. Then `all 7pm-7am` under each of `Mon` to `Sun`.
- Right: 14 nights, a best night of 12h 00m, and "Yes, it's getting better", as with `Friends visited`. The line is a remark, and not a heading such as "Dad's notes". README.md says that a weekday is the next such day.
- Seen: 7 nights, 4 to 10 Jan, a best night of 6h 00m, and "It's holding steady". The second week is lost in the first.
- Such a remark also misplaces entries within a day. The plain day, then `Mum exhausted` / `Ada up 2-3am` / `Ben fed 11pm`, puts Ada's waking in the night before. The longest sleep is 7h 30m and Ben sleeps least, where without the remark it's 4h 00m and Ada does.

**2. A waking in the small hours lands a night early if a morning entry is just above it.**

- Input: the plain day, then `Dad: Ada nap 9-10am` / `Dad: Ada up 2-3am`.
- Right: Ada is up on Tuesday at 2 am, and Monday's longest sleep is 7h 00m, as it is with Dad's two lines swapped. README.md says that small hours which are written below an afternoon or an evening are the next morning's.
- Seen: she's up on Monday at 2 am, and the chart gains Sun 3 Jan. Monday's night is an unbroken 12h 00m, and counts as sure.
- `Ada 7pm-7am` / `Feeds:` / `Ada 10am, 3am` puts the 3 am feed a night early too.

**3. A rough amount or length makes up a feed, which breaks the night.**

- Input: the plain day, then `Ada fed 11pm 3-4oz`, or `Ada fed 11pm 3 1/2 oz`.
- Right: one feed, and a longest sleep of 7h 30m, as with `4oz`. The 3 is ounces, and nobody noted a feed at 3 am.
- Seen: a second feed at 3 am, "2 feeds in 2 rounds", a longest sleep of 4h 00m, and 30 minutes less sleep for Ada.
- `Ada fed 7:10pm 10-15 min` makes up a feed at 10 pm, and the longest sleep falls from 12h 00m to 8h 30m. `Ada up 11pm for 1-2 hours` makes up a waking at 1 am.

**4. After a word for a feed, a time of three digits is dropped, even if it's a waking's or a sleep's.**

- Input: the plain day, then `Ada fed 1030pm, up 200-300`.
- Right: Ada is awake from 2 to 3 am, as she is with `Ada up 200-300` alone, and the longest sleep is 4h 00m. Or else the line is listed, and its night is in doubt. README.md says that a waking which either parent noted breaks the sleep.
- Seen: the waking is gone, and the longest sleep is a sure 8h 00m, from 23:00 to 07:00.
- `Ada fed 7pm, asleep 730` loses the falling asleep. `Ada fed 1030, 230, 530` gives one feed and 8h 00m, where `10:30, 2:30, 5:30` gives three and 3h 30m.

**5. A night that's dated `5/6 Jan` is drawn in May or June.**

- Input: the plain day, then `5/6 Jan` / `all 7pm-7am`.
- Right: the night of 5 January, or else a date that can't be read and holds back its entries. The line names its month.
- Seen: it's drawn on 6 May, and the chart runs from 4 Jan to 6 May. Where the day comes first, it's read as 5 June.

**6. An entry for a baby called May or June can move the entries below it by months.**

- Input: with `Babies: April, May, June` as the first line, `all up 7am` / `May 1 till 2:30` / `all 7pm-7am`.
- Right: the night is on 4 January, whether or not May's nap can be read. May is one of the babies.
- Seen: May's line is listed with "It doesn't say which baby", and the night is drawn on Sat 1 May. Nothing says that the date changed. `June 30 min from 1pm` and `June 4oz fed 6pm` move it to June.

**7. Days that are too little noted to be usable can still decide whether the rhythms are converging.**

- Input: `Ada and Ben 7pm-7am` / `Cleo 7pm-10pm, 1-4am, 6-7am` under the date. Then just `all nap 12-3pm` under each of `Tue` to `Sat`. Then the first two lines again under each of `Sun`, `Mon` and `Tue`.
- Right: "about as close as they were", as it is without the naps. README.md compares the first usable days with the last. A usable day has 8 known hours, and the four here are the same.
- Seen: "Their rhythms are drifting apart."

### For the owner to decide

README.md names these as limits. Each was tried, and could mislead a parent.

- **A nap that's missing or wasn't read counts as awake in "Each baby's day".** With one nap written as `Bne nap 10-11am`, the page says "Ben sleeps least, by 30m a day", though all three slept the same. The page says that a line wasn't read, but the table doesn't.
- **A night in doubt counts in that table, with no mark.** After the plain day and `Ben woke twice`, the typical night is "Unknown", and Ben has 12h 00m at night.
- **Notes of nights alone give no table,** not even "At night". Nor does a single day that stops at 6 am.
- **Some broken nights are shown as unbroken and sure:** `all 7pm-7am (fed 2am)`, `all 7pm-7am, woke for a feed`, and the plain day with `Ben fussing 1-4am`. Only the last is listed.
- **One parent's ranges can hide the other's waking.** `all 7pm-1am` / `Dad: all 7pm-2am` / `all 2-6am` is one sleep of 11h 00m.
- **`Cleo nap 4-5pm, stayed awake`** adds an hour to her sleep.
- **`Ben fed 2am - 120`** keeps him up for the rest of the night, and he "sleeps least, by 5h 00m a day".
- **A date's first entry `all down 7:30`** is in the morning, so with `all up 6` the night is unknown.
- **Dates that are guessed:** entries under `Last night` join the date above, and undated notes move to today each time that they're drawn.

README.md doesn't name these, and they may be wanted.

- **Drawing new notes in place of the old can't be undone,** and the browser may have had the only copy. After "Forget my notes", "Undo" does nothing, and doesn't say so, if other notes have been drawn since, even the example.
- **A range with no verb takes the verb before it.** `Ada 7pm-1am, up 1-2am, 2-7am` has her awake from 1 to 7 am.
- **Pictures are skipped,** so `Ada 🍼 2-2:30am` is a sleep.
- **`Tue 12th` under `Mon 4 Jan 2027`** is listed, but its entries are drawn on Tue 5 Jan.
