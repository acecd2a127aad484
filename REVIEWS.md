# Reviews

Bugs 1, 2, 3, 8 and 9 have been fixed since, as has `fed 2am - 120`. The `5/6 Jan` of bug 5 is now listed wherever `2/3 slept well` would be. The other findings stand, and README.md gives them as limits.

## 9 January 2027, at 34c7aba

Seven bugs: six in how the notes are read, and one in the trend of rhythms. Each was seen on the page, in Chromium.

### What was tried

- About 90 sets of rough notes, with remarks, amounts, lengths, headings, dates, names that are months, and lines out of order.
- Twenty random sets of ten days, with repeats, feeds and lost ends, against a separate minute-by-minute model. Each baby's day, who sleeps least, each night's longest sleep, "in step" and the followed wakings all agreed.
- Two years of notes (26,800 lines), once and pasted twice. The released page drew each in about 2 seconds, with the model's averages and followed wakings.
- Drawing twice, changing an earlier entry, replacing the notes, forgetting and undoing, reloading, full storage and 150 random steps. Nothing panicked. Pinching wasn't tried.

### Bugs, worst first

Each input begins with the lines `Babies: Ada, Ben, Cleo` and `Mon 4 Jan 2027`. A slash with a space on each side parts the lines. "The plain day" is `all up 7am` / `all nap 12-2pm` / `all 7pm-7am`. Only in bug 6 is anything listed under "Not read".

**1. A remark that begins with "Grandma", "Mum" or "Dad" can draw one week on top of another.**

- Input: `all 7pm-1am, 2-7am` under the date and under each of `Tue` to `Sun`. Then `Grandma visited`. Then `all 7pm-7am` under each of `Mon` to `Sun`.
- Right: 14 nights, a best night of 12h 00m, and "Yes, it's getting better", as with `Friends visited`. The line is a remark, and not a heading such as "Dad's notes". README.md says that a weekday is the next such day.
- Seen: 7 nights, 4 to 10 Jan, a best night of 6h 00m, and "It's holding steady". The second week is lost in the first.
- Such a remark also misplaces entries within a day. The plain day, then `Mum exhausted` / `Ada up 2-3am` / `Ben fed 11pm`, puts Ada's waking in the night before. The longest sleep is 7h 30m and Ben sleeps least, where without the remark it's 4h 00m and Ada does.

**2. A waking in the small hours lands a night early if a morning entry is just above it.**

- Input: the plain day, then `Dad: Ada nap 9-10am` / `Dad: Ada up 2-3am`.
- Right: Ada is up on Tuesday at 2 am, and Monday's longest sleep is 7h 00m, as it is with Dad's two lines swapped. README.md says that small hours which are written below an afternoon or an evening are the next morning's.
- Seen: she's up on Monday at 2 am, and the chart gains Sun 3 Jan. Monday's night is an unbroken 12h 00m, and counts as sure.
- `Ada 7pm-7am` / `Feeds:` / `Ada 10am, 3am` puts the 3 am feed a night early too.

**3. A rough amount or length makes up a feed, which breaks the night.**

- Input: the plain day, then `Ada fed 11pm 3-4oz`, or `Ada fed 11pm 3 1/2 oz`.
- Right: one feed, and a longest sleep of 7h 30m, as with `4oz`. The 3 is ounces, and nobody noted a feed at 3 am.
- Seen: a second feed at 3 am, "2 feeds in 2 rounds", a longest sleep of 4h 00m, and 30 minutes less sleep for Ada.
- `Ada fed 7:10pm 10-15 min` makes up a feed at 10 pm, and the longest sleep falls from 12h 00m to 8h 30m. `Ada up 11pm for 1-2 hours` makes up a waking at 1 am.

**4. After a word for a feed, a time of three digits is dropped, even if it's a waking's or a sleep's.**

- Input: the plain day, then `Ada fed 1030pm, up 200-300`.
- Right: Ada is awake from 2 to 3 am, as she is with `Ada up 200-300` alone, and the longest sleep is 4h 00m. Or else the line is listed, and its night is in doubt. README.md says that a waking which either parent noted breaks the sleep.
- Seen: the waking is gone, and the longest sleep is a sure 8h 00m, from 23:00 to 07:00.
- `Ada fed 7pm, asleep 730` loses the falling asleep. `Ada fed 1030, 230, 530` gives one feed and 8h 00m, where `10:30, 2:30, 5:30` gives three and 3h 30m.

**5. A night that's dated `5/6 Jan` is drawn in May or June.**

- Input: the plain day, then `5/6 Jan` / `all 7pm-7am`.
- Right: the night of 5 January, or else a date that can't be read and holds back its entries. The line names its month.
- Seen: it's drawn on 6 May, and the chart runs from 4 Jan to 6 May. Where the day comes first, it's read as 5 June.

**6. An entry for a baby called May or June can move the entries below it by months.**

- Input: with `Babies: April, May, June` as the first line, `all up 7am` / `May 1 till 2:30` / `all 7pm-7am`.
- Right: the night is on 4 January, whether or not May's nap can be read. May is one of the babies.
- Seen: May's line is listed with "It doesn't say which baby", and the night is drawn on Sat 1 May. Nothing says that the date changed. `June 30 min from 1pm` and `June 4oz fed 6pm` move it to June.

**7. Days that are too little noted to be usable can still decide whether the rhythms are converging.**

- Input: `Ada and Ben 7pm-7am` / `Cleo 7pm-10pm, 1-4am, 6-7am` under the date. Then just `all nap 12-3pm` under each of `Tue` to `Sat`. Then the first two lines again under each of `Sun`, `Mon` and `Tue`.
- Right: "about as close as they were", as it is without the naps. README.md compares the first usable days with the last. A usable day has 8 known hours, and the four here are the same.
- Seen: "Their rhythms are drifting apart."

### For the owner to decide

README.md names these as limits. Each was tried, and could mislead a parent.

- **A nap that's missing or wasn't read counts as awake in "Each baby's day".** With one nap written as `Bne nap 10-11am`, the page says "Ben sleeps least, by 30m a day", though all three slept the same. The page says that a line wasn't read, but the table doesn't.
- **A night in doubt counts in that table, with no mark.** After the plain day and `Ben woke twice`, the typical night is "Unknown", and Ben has 12h 00m at night.
- **Notes of nights alone give no table,** not even "At night". Nor does a single day that stops at 6 am.
- **Some broken nights are shown as unbroken and sure:** `all 7pm-7am (fed 2am)`, `all 7pm-7am, woke for a feed`, and the plain day with `Ben fussing 1-4am`. Only the last is listed.
- **One parent's ranges can hide the other's waking.** `all 7pm-1am` / `Dad: all 7pm-2am` / `all 2-6am` is one sleep of 11h 00m.
- **`Cleo nap 4-5pm, stayed awake`** adds an hour to her sleep.
- **`Ben fed 2am - 120`** keeps him up for the rest of the night, and he "sleeps least, by 5h 00m a day".
- **A date's first entry `all down 7:30`** is in the morning, so with `all up 6` the night is unknown.
- **Dates that are guessed:** entries under `Last night` join the date above, and undated notes move to today each time that they're drawn.

README.md doesn't name these, and they may be wanted.

- **Drawing new notes in place of the old can't be undone,** and the browser may have had the only copy. After "Forget my notes", "Undo" does nothing, and doesn't say so, if other notes have been drawn since, even the example.
- **A range with no verb takes the verb before it.** `Ada 7pm-1am, up 1-2am, 2-7am` has her awake from 1 to 7 am.
- **Pictures are skipped,** so `Ada 🍼 2-2:30am` is a sleep.
- **`Tue 12th` under `Mon 4 Jan 2027`** is listed, but its entries are drawn on Tue 5 Jan.

## 9 January 2027, a second review, at eef8473

Eleven more bugs: ten in how the notes are read, and one that loses a draft. Each was seen on the released page, in Chromium. The code hasn't changed, so the numbers carry on from the review above.

### What was tried

- About 130 sets of notes, chosen for what that review left: everyday words that the reader gives a meaning to, the parents' own sleep, counts, rough times, word order, misspelled names, titles beside dates, and pasted chats and exports.
- Pinching with two fingers and as a trackpad does, the zoom buttons, brushing the stack, stepping with the keys, and "Mend". All did as README.md says.
- Two tabs at once, with drafts, forgetting and undoing. That found bug 17. With full storage, the page says that it couldn't save.
- Screens 320 and 390 pixels wide. At 320 the stack's hours and long names run together.
- Typing in long notes. A key takes about 70 ms with three months of notes, and 200 ms with two years (24,800 lines). Nothing panicked.

The figures weren't compared with a model again.

### Bugs, worst first

Inputs are written as above, and begin with the same two lines unless they say otherwise. "The daytime" is `all up 7am` / `all nap 12-2pm`. Only in bug 10 is anything listed under "Not read".

**8. "All night" or "drank it all", said of one baby, gives her entries to all three.**

- Input: the daytime, then `Ada:` / `slept all night 7pm-7am`.
- Right: only Ada slept, and the night is unknown, as it is with `slept 7pm-7am`. Or else the line is listed. SPEC.md counts shared sleep only when all three are recorded asleep.
- Seen: all three sleep from 19:00 to 07:00, and the night is a sure 12h 00m.
- The plain day, then `Ada fed 6pm, fussy all evening, awake 8-11pm`, has all three awake and names nobody. With "this evening", Ada sleeps least by 3h 00m. `Ada fed 11pm, drank it all, up 2-3am` wakes Ben and Cleo too.

**9. A remark that starts like a date moves the entries below it.**

- Input: `all up 7am` / `Sat outside for a bit` / `all 7pm-7am` / `Tue` / `all 7pm-7am`.
- Right: the nights of 4 and 5 January, as with `Bath time`. It's a remark, like README.md's `Sat with Ben`.
- Seen: the nights are on Sat 9 and Tue 12 January. `Friday jabs booked` puts them on 8 and 12 January. `2/3 slept well` moves the first night to 2 March, or to 3 February in a US browser, and `8/10 day` moves it to October.
- One remark can also move the dates above it. In a US browser, with no "Mon 4 Jan" line, put `all 7pm-7am` under each of `1/4/27`, `1/5/27` and `1/6/27`. A last line of `24/7 crying this week` turns 4 to 6 January into 1 April, 1 May and 1 June.

**10. A date that's followed by a dash and a number draws its night on top of the one before.**

- Input: `all 7pm-7am` / `5 Jan - 12 weeks old` / `all 7pm-1am, 2-7am`.
- Right: Monday has 12h 00m and Tuesday 6h 00m, as with `5 Jan, 12 weeks old`. Or else the second night is held back, as README.md says of a date that can't be read.
- Seen: one night, Monday, with a sure 6h 00m. The date's line is listed with "“Jan” isn't one of the three babies", and nothing says that the entries below it went to Monday. `5 Jan - 3 naps today` and `Jan 5-6` do the same.

**11. A misspelled name in a list drops that baby, unless it follows "and".**

- Input: the daytime, then `Ada, Ben, Cloe nap 4-5pm` / `all 7pm-7am`.
- Right: the line is listed, as `Ada, Ben and Cloe nap 4-5pm` is. All three slept the same.
- Seen: the nap is only Ada's and Ben's, and "Cleo sleeps least, by 1h 00m a day."
- The plain day, then `Bne and Ada up 2-3am`, loses Ben's waking and names Ada as sleeping least. `Ada and Bne` is listed.

**12. A parent's own sleep or waking is given to the baby.**

- Input: the plain day, then `Ada up 1-1:30am, Mum awake 1-4am`.
- Right: Ada is awake for 30 minutes, or else the line is listed. Mum isn't one of the babies.
- Seen: Ada is awake from 1 to 4 am, and "sleeps least, by 3h 00m a day".
- `Ada fed 2pm, Mum napped 3-5pm` adds two hours to Ada's sleep. `all 7pm-7am, Dad up 5am` wakes all three at 5.

**13. A count becomes a time if its noun is singular, or a word comes before the noun.**

- Input: the daytime, then `all 7pm-7am, 1 feed`.
- Right: no feed at 1 am. README.md says that the number in `2 feeds` isn't a time.
- Seen: all three feed at 1 am, and the longest sleep is a sure 6h 00m. `2 night feeds` makes up a feed at 2 am, and `Ada had 4 big feeds`, after the plain day, one at 4 am.
- `all 7pm-7am, 1 waking` wakes all three at 1 am. README.md says that a waking which is only counted gets its line listed.

**14. With each verb after its time and no commas, sleep and waking change places.**

- Input: the daytime, then `Ada 7pm-1am asleep 1-2am awake 2-7am asleep` / `Ben and Cleo 7pm-7am`.
- Right: Ada is awake from 1 to 2 am and has 13h 00m, as with commas. Or else the line is listed.
- Seen: she's asleep from 1 to 2 and awake from 2 to 7. She has 9h 00m, and the longest sleep is a sure 7h 00m in place of 6h 00m.
- Under `Ada:`, the line `7pm-7am up 1-2am` is read as awake from 7 pm to 7 am.

**15. "Till about" turns the end of a sleep into a falling asleep, and the end of a waking into a waking.**

- Input: the daytime, then `all slept 7pm till about 3am` / `all woke 7am`.
- Right: a sleep from 19:00 to 03:00, and unknown time after it, as without "about". Or else the line is listed.
- Seen: the reverse. The time from 19:00 to 03:00 is unknown, and all three sleep from 03:00 to 07:00, which nobody noted.
- `Ada awake until about 9pm` is read as "woke" at 9 pm.

**16. A time of four digits after a date is taken for its year.**

- Input: with no "Mon 4 Jan" line, `4 Jan 2030-0600 all asleep`.
- Right: a sleep from 20:30 to 06:00 on Mon 4 Jan, as with `20:30-06:00`, or with `2030-0600` on a line below the date.
- Seen: all three "fell asleep Fri 4 Jan 06:00", in the year 2030. The page shows no years, so only the weekday gives it away.
- Below dates in 2027, `5 Jan 2025-0600 all asleep` goes back two years, and takes the next line, `6 Jan 20:00-06:00 all asleep`, with it.

**17. A draft is lost when another tab draws its own notes.**

- Input: draw some notes, and open "Edit your notes" in a second tab. In the first, add a night and press "Close". In the second, press "Draw the chart" with nothing changed. Reload the first, and edit the notes.
- Right: the added night is there, as it is with one tab. README.md says that what's typed is kept over a reload until it's drawn or discarded.
- Seen: it's gone, and neither tab gave a warning.

**18. Some lengths are misread.**

- Input: the plain day, then `Ada up 2am for .5 hours`.
- Right: she's awake for 30 minutes, as with `0.5 hours`.
- Seen: she's awake for 5 hours, and "sleeps least, by 5h 00m a day".
- `Ada nap 4pm for 1 hour and 20 minutes` and `for 1h 5m` are both read as one hour.

### For the owner to decide

README.md names these, or their like, as limits.

- **A weekday that doesn't start its line isn't noticed.** Under `Night of Tuesday`, `Dad: Tue` or `Dad's notes for Tuesday`, the entries are drawn on top of Monday's, with nothing listed.
- **A weekday doesn't settle a date in numbers.** In a US browser, `Mon 4/1/27` and `Tue 5/1/27` are Thu 1 April and Sat 1 May.
- **An evening catnap lands in the morning.** `all nap 7-7:30` is at 7 am, even below `all nap 4-5`. And `all 7pm-7:15` is 15 minutes.
- **`Crying` on a line by itself is a heading,** so `all 7pm-7am` below it is read as awake.
- **"Up" and "end" are always wakings.** After the plain day, `Ada top up 11pm` or `Ada feed start 11pm end 11:20pm` leaves the rest of her night unknown.

README.md doesn't name these, and they may be wanted.

- **Two nights' wakings can be taken for one.** With `all up 2-2:30am`, the plain day and then `all up 2:10-2:40am`, the second is read as a repeat of the first. Monday's night is a sure, unbroken 12h 00m. With `2:25-2:55am` it's 7h 25m.
- **A pasted chat's timestamps are entries.** `05/01/2027, 09:35 - Dad: all woke at 6am` wakes them at 09:35 as well as at 06:00.
- **"Discard changes" can't be undone,** and doesn't ask first.
