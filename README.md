# Triplet Sleep Chart

This web page helps the parents of triplets to see whether the nights are getting any better. You paste in your rough notes of sleeps and feeds, and it draws a lane for each baby and a fourth for the times when all three slept. It also tells you their longest shared sleep each night, how often one wakes the others, and whether their rhythms are converging. There's no server, so your notes stay in your browser.

## Getting started

The page is written in Stet, whose pages are experimental, and it has only been tried in Chromium. You need Stet, and Node 22.15 or later. Run this command in the project's folder, and then open http://127.0.0.1:8080.

    stet run --watch

The page opens on a made-up sample. Press "Paste your notes", paste these lines, and press "Draw the chart".

    Babies: Ada, Ben, Cleo
    Mon 4 Jan 2027
    all nap 1-2:30
    Dad: Ben nap 1:05-2:30
    Ada down 7pm, Ben 7:20, Cleo 7:45
    Ada dream feed 10:30pm
    Cleo woke 11:50, fed 11:55 120ml, asleep 12:20
    Ben up 12-12:40am
    Ada fed 2am
    all up 6:30

The lanes are Ada's, Ben's and Cleo's, in that order, and Ben's nap counts once though both parents noted it. The longest shared sleep is 4h 05m, from 19:45 to 23:50, and the night has 3 feeds in 3 rounds. They're 84% in step, and 1 of 3 wakings was soon followed by another, which is when Ben woke after Cleo.

The headline says "It's too early to tell", because a trend needs four nights. "Each baby's day" says "Unknown", because these notes don't run from 7 am to 7 am.

## How far to trust it

The sums that turn your entries into the lanes and the main figures are proved, which means that they've been checked against the rules for any entries, and not only for some examples. For instance, shared sleep is only the minutes when all three are recorded asleep, and no minute of sleep is counted twice.

Reading your notes is almost all only tested, and so is what the page draws. A line that's misread can give you a wrong figure. So if a figure surprises you, press "Edit your notes" and look at two tabs. "As read" shows how each entry was understood, and "Not read" lists the lines that were left out.

That's all you need to begin. The rest of this file is for looking things up: [using the page](#using-the-page), [how notes are read](#how-notes-are-read), [how the lanes are drawn](#how-the-lanes-are-drawn), [the figures](#the-figures), [the proofs](#whats-proved-and-whats-tested) and [the code](#the-code). Each subject ends with its known limits, which are settled. Many of them can give a wrong figure with nothing under "Not read".

## Using the page

- **The chart** is dragged and pinched while it's one strip. Zoom out past three days, or pinch out, and it folds into stacked days, where habits show as columns. Zoom in, or pick a row, to unfold it. The buttons and the keys `+`, `-`, `←` and `→` do the same. Point at a stretch to read its times. Or in the strip, pick a lane with `↑` and `↓`, step along it with `←` and `→`, and stop with Escape.
- **Brush some weeks** by dragging over the night bars, or down the stack with a mouse, or by moving the two handles. The figures, each baby's day, the usual day, the table of nights and the forgotten entries follow the brush. The headline doesn't, and gives the dates of the first and latest nights that it compares.
- **The table of nights** has the newest night first, and on a narrow screen each night is a card.
- **The usual day** has three lines, which are set 3 pixels apart so that none hides another.
- **Choose how long a feed wakes them** above the chart: 15, 30, 45 or 60 minutes, or that feeds don't wake them. It starts at 30. The choice and your notes are kept over a reload.
- **What you type** is kept too, until it's drawn or discarded, here or in another tab.

Limits:

- A draft doesn't survive a reload once another tab has drawn its own notes.
- Neither drawing new notes over the old nor "Discard changes" asks first, or can be undone. "Undo" after "Forget my notes" does nothing once other notes have been drawn.
- Typing slows down in long notes, to about a fifth of a second a key with two years of them.
- On a screen 320 pixels wide, the stack's hours and long names run together.

## How notes are read

A line is either read whole or *listed*, which means that it's left out and shown under "Not read". Any line of over 3,000 bytes is listed.

### Names

A line such as `Babies: Ada, Ben, Cleo` gives the names and the order of the lanes. Without one, the names are guessed, and come in the order that they're first used.

**Names share an entry only if they're a list.** With other words between them, as in `Ada fussy, Ben and Cleo nap 1-2`, the line is listed. So give each baby a name of one word. A line is listed too if it says the same of a sibling and gives no time, as in `Ada woke 2am, Ben too` or `nap 1-2 Ada, Ben`.

Limits:

- A misspelled name in a list is dropped unless it follows "and", as in `Ada, Ben, Cloe nap 4-5pm` or `Bne and Ada up 2-3am`.
- A parent's own sleep or waking is the baby's, as in `Ada up 1-1:30am, Mum awake 1-4am`.
- A sibling who's named in a remark has the entries after it, as in `Ada woke 2am, Ben fussy, fed 3am`.

### "All", and "all but"

**"All but Cleo" says nothing about Cleo,** unless she woke or fed within the sleep, or has an amount. After "all", or a word that means it, "but", "except", "except for", "apart from" and "not" leave out the one or two babies named next. They can come before the time or after it, in a heading, or in brackets. In a line of several entries, they go with the one that they're beside and those that carry on from it. A baby who's left out can have a time of her own, as in `all down 7pm except Cleo 7:30`.

A line is listed if it has "all" and any other name with no time of its own, apart from a feed's amounts. So is one whose exception is misspelled or has no "all". Naming all three, as in `Ada, Ben and Cleo all asleep 7pm`, is fine.

**"All slept, but Cleo woke" gives Cleo the sleep too.** `all 7pm-6am but Cleo up 2-2:30am` is read as if `Cleo up 2-2:30am` were the next line. So is `but Cleo fed 2am`, even if it's a dream feed or feeds don't wake them. For that, the sleep has to be a range or have a length, and the exception has to follow it. The baby's own entry has to come next, and begin with a waking or a feed that starts after the sleep does and before it ends. "Still awake", "up until", "fed until" and "fed and down" don't count. It's the same for two babies.

**"All" means no baby in "it all",** or before "night", "day", "morning", "afternoon" or "evening", unless it opens an entry there, as in `all night feed 2am`. It opens one at the start of a line that has a time or a verb, and after a comma or another entry if a time follows before the next comma. So `Ada fed 6pm, fussy all evening, awake 8-11pm` is only about Ada, and `All night:` names nobody. `Up all night` has no time, and is listed.

Limits:

- Any other "all" in a remark is still the babies, as "everyone" and "babies" are. So `Ada fed 11pm, all gone, up 2-3am` wakes all three, and so do "drank all of it" and "all through the night".
- An entry that starts with its time, as `2am all night feed` does, needs a heading to say whose it is.

### Headings

**A heading** such as `Ada:`, `Feeds:` or `Ben's naps` supplies what the lines below leave out. A baby's name or a part of the day ends a heading of verbs, unless such headings began straight under it. One unknown word, as in `Bne:`, ends a baby's heading. With no colon, a line such as "Crying again" is a remark.

**A line is a parent's heading** only if it begins with the parent, names no baby, and either ends in a colon or has nothing else but these words: "notes", "note", "log", "list", "diary", "entries", "version", "shift", "shifts", "turn", "day", "daytime", "morning", "afternoon", "evening", "night", "nights", "overnight", "and" and another parent. A parent is Mum, Mom, Mummy, Mommy, Mama, Dad, Daddy, Papa, Nanny, Gran, Grandma or Grandpa. Any other remark about a parent, such as `Grandma visited` or `Mum awake`, changes nothing. `Dad's feeds` and `Dad fed:` are headings of verbs.

Limits:

- A line that's only a name is a heading. So is `Crying` by itself, which makes the ranges below it wakings.
- `Grandma` by itself, `Grandma overnight` and `Grandma visited:` are a parent's headings, while `Dad's notes from last week` needs a colon to be one.

### Times and lengths

**A time with no am or pm** is taken in order through the day. An `a` or `p` that's joined to a time, as in `7:30p-6a`, is am or pm. The number in `2)`, `nap 2:`, `x2` or `2 feeds` isn't a time.

**A range that's too long is listed.** That's any of over 14 hours, and a nap of over 8 hours without am or pm on both times. Ranges that join may add up to more.

**A range or a length beside a time is that entry's,** a feed's included. But after a waking or a feed, a length that's followed by a word for a sleep is a remark, as in `woke 6am 11h sleep`, `fed 2am 4h sleep` or `11h of sleep`. In `fed and slept 7pm-6am`, the range is only the sleep's. `fed 2am-?`, `fed ?-2am` and `fed until 2am` are all feeds that start at 2 am, with no length.

Limits:

- A time with no am or pm can be 12 hours out. `Ada 7pm-7:15` is 15 minutes, and `Ada 11:30-00:30` is 13 hours. A date's first entry `all down 7:30` is in the morning. So is `all nap 7-7:30`, and so is `Ada down 7 p`, since the `p` isn't joined.
- The page doesn't know when the clocks change, so two nights a year are an hour out.
- The counts in `1 feed`, `2 night feeds` and `1 waking` are times, and so is a pasted chat's timestamp.
- `.5 hours` is 5 hours, while `1 hour and 20 minutes` and `1h 5m` are one hour.
- `woke 6am 11h total sleep` is awake until 5 pm, since a word comes before "sleep". The `Ben 6:15 11h sleep` after a waking is a sleep from 6:15, since it has no word of its own for a waking or a feed. With no comma, the feed in `fed 2am 20 min asleep 2:30` loses its length.
- Sleep and waking change places when each verb follows its time with no commas, as in `Ada 7pm-1am asleep 1-2am awake`. They do after "till about" too, as in `slept 7pm till about 3am`.
- A range with no verb takes the one before it, so `up 1-2am, 2-7am` is awake until 7.

### Amounts

**A rough amount or length isn't a time.** That's two plain numbers with a unit after them, as in `3-4oz`, `3 to 4oz`, `3 or 4oz` or `10-15 min`, or a number with a fraction, as in `3 1/2 oz`. A dash with spaces, a `+` or a decimal comma joins them only straight after a time, with at most "for", "about", "around", "approx" or the colon of `11pm:` between. So `fed 11pm 3 - 4oz` is one feed, and `fed 11pm - 4oz, 3 - 4oz` is two. A feed's rough length is skipped. A sleep's or a waking's gets its line listed.

**Three digits after a feed's time and a dash are an amount,** as in `fed 2am - 120`, unless they end it within the hour. In an entry with no verb that follows a feed, they're an amount only below 400. So `fed 11pm, 2am - 120` is two feeds, and `fed 6pm, 7pm-630` has a sleep.

**After a feed of "all", a name with an amount is skipped,** as in `all fed 6pm, Ada 90ml, Ben 4oz` or `all fed 2am (Ada 90, Ben 120)`. The rest of the line is read as if it weren't there. Such an amount has ml or oz, or is a plain number in brackets straight after the feed. So `(Cleo 7)` is an amount there, while `(Cleo 7pm)`, `(Cleo 6.30)`, `(Cleo 1830)` and `(Cleo at 7)` are times. `Cleo 100ml at 6:30` is still Cleo's own feed.

**An excepted baby with an amount above zero, and no time, fed with the rest,** as in `all fed 6pm except Cleo 60ml` or `but Cleo only 30ml`. With `0ml` or no amount, she's left out.

Limits:

- `3:30`, `3.30`, `03` and `0330` aren't plain, so they're times even in `3.30-4oz`. So is `3.25`, unless it's straight after a time. "Ounces" isn't a unit.
- A bare hour that's run into its amount, as in `fed 3-4oz` or `fed 11 1/2 oz`, is lost, and its line is listed only if it has no other time.
- `fed 1am - 120` runs to 1:20, so write `120ml`. `fed 6pm, 7pm-130` has no sleep.
- After a word for a feed, a time of three digits is dropped, even a sleep's or a waking's, as in `fed 1030pm, up 200-300`.
- An excepted baby's amount has to come after the feed's time, with no comma between it and her name. She only gets the feed, so `all fed and down 7pm except Cleo 60ml` and `all fed 6pm except Cleo 60ml, down 7pm` don't put her down.

### Remarks

**Brackets, and whatever follows a `#`, are skipped** unless they time or count a waking, name a baby in a line about all, give a baby's amount, deny a sleep or call a feed a dream feed. Most remarks after a whole entry are skipped too.

**A sleep that a remark denies isn't counted.** The remark has to be just one of "didn't sleep", "didn't nap", "wouldn't sleep", "wouldn't settle" (also with "did not" or "would not", or with no apostrophe), "never slept", "nobody slept", "no sleep", "no nap", "refused" and "failed". It may be set off by a comma, a dash, "but", brackets or `#`, or by nothing. The line is listed if it comes straight after a sleep that's a range or has a length, or straight after a falling asleep that's the line's last entry. Before an entry's time, any negative such as "can't" or "wasnt" gets the line listed, and so do "missed", "failed", "skipped", "refused", "tried" and "fought".

**Wakings that are only counted** get their line listed, as in `all 7pm-6am, woke twice`.

Limits:

- Other wordings of a denial are missed, so `Cleo nap 1-2pm, stayed awake` is a nap. A denial is also missed after another remark, or after a waking, as in `Cleo down 1pm, up 2pm, didn't sleep`.
- A waking with no time and no count, as in `woke happy`, is skipped, and so is a feed in brackets. So `Ada 7pm-6am, woke for a feed` and `Ada 7pm-6am (fed 2am)` are unbroken.
- A remark with a time of day is read as an entry, or listed. "Up" and "end" are always wakings, even in `top up 11pm`.
- Pictures are skipped, so `Ada 🍼 2-2:30am` is a sleep.

### Dates

**What a date leaves out is filled in.** `4/1` is read in the browser's order, unless a date such as `13/1` settles it. A date with no year is the nearest to the one above, unless that leaps into the future and it fits the start of the notes. A weekday is the next such day. The weekday that opens a parent's notes, as the first date straight under a heading of that parent's, goes back to the first week unless it carries straight on. Notes with no dates are today's.

**A date that can't be read holds back its entries,** down to the next date, so that they don't land on the day before. These can't be read:

- A date over two years from the first.
- A line with no entry that ends in something like a date, as `Date: 5 Jan`, `05-01-2027` and `Day 2` do, unless it's a title straight under a date.
- A weekday by itself that's the day before the date above it, read or not, as in `Wed`, `Tue`, `Mon`, or that same weekday written again. That holds with an entry beside it too, but not for the weekday that opens a parent's notes.
- A line that's just "Yesterday", or just "Today" anywhere below an entry, with or without a colon.

**A remark that starts like a date holds back its entries too.** That's a weekday alone, or two numbers with a slash, that runs straight into a remark or an entry that can't be read, as in `Friday was better`, `Sat outside` or `2/3 asleep by 8pm`. It's a date only if it opens the notes or a parent's, or is the day above or the next. Even a parent's notes can't open with `Friday was better` if that skips a day. Such a line never settles the order of day and month.

A sign such as a dash, a colon or a comma sets a date off from its title, and a heading isn't a remark. So `Fri - at the coast`, `Fri night`, `Fri feeds`, `Fri Ada` and `Fri jabs:` are dates, though `2/3 feeds` and `8/10 day` aren't. `Sat with Ben` and `1/2 bottle` aren't dates either, and hold nothing back.

Limits:

- Undated and weekday notes move when they're saved again on a later day. A first date with no year is within the last year, even if its weekday says otherwise.
- A second parent's weekdays need a heading such as "Dad's notes".
- A step back of two days or more, as in `Wed`, `Mon`, still runs forward. So does a weekday below a date that names no real day, such as `31 Feb` or `Day 2`. A real gap of six days needs a full date.
- A weekday doesn't settle the order in `Mon 4/1/27`. `Tue 12th` is listed, but its entries land on the next Tuesday, whatever date that is.
- After a day that's left out, every `Wed good day` is listed until a date is read, and one that names the last date's weekday, or the next, lands in that week.
- Some remarks are taken for dates. One that starts with a full date is, and so is one that's set off or reads as a heading or an entry, as `2/3, not bad`, `8/10 night` and `2/3 babies asleep by 8pm` do. So is `Sat outside` on a Friday or straight under a parent's heading, and on a Saturday it starts another list.
- Some entries are taken for dates, as `May 1 till 2:30` and `June 30 min from 1pm` are for babies of those names. So is a line that starts with `2.5-3 1/2 oz`.
- Where `5/6 Jan` opens the notes or a parent's, it's in May or June. The 2030 of `4 Jan 2030-0600` is a year.
- Some dates aren't noticed, so their entries land on the date above: `Last night`, `Teusday`, `5. Jan`, `5 Jan - 12 weeks old`, `Jan 5-6`, `Night of Tuesday` and `Dad: Tue`.

### Which day an entry lands on

A *list* is the entries from a date, or from a parent's heading such as "Dad's notes", down to the next of either. So a date has another list when it's written again, with or without an entry beside it. No written time is put before its date.

**Small hours that are anywhere below that baby's afternoon or evening are the next morning's,** within any one list. They're the times before 7 am. A range stays on the date if it repeats one there, with each end within 20 minutes.

**A date that shares its line with an entry is the calendar's,** as in `2027-01-05 01:00 Ben woke`. The list that it starts never moves, so notes with a full date and one entry on every line can be pasted in any order, if they span no more than two years. An entry that's listed counts too, if it has a number and either a baby's name or a word for a sleep, a waking or a feed.

**A night shift belongs to the night that begins on its date,** whoever's notes are pasted first. A list is a night shift if it starts below its date, its first entry is before 7 am, and it has nothing from noon on. If its date has another list with anything from noon on, the whole night shift moves to the next morning. It stays put if a list of that date runs from before 5 am to noon or later, since that date is kept by the calendar. So does a date's only list.

Limits:

- In a list that's newest first, a time before 7 am lands a day late. With `all down 7pm` and the day's naps above it, Monday's `all up 6:30am` is on Tuesday, and makes a night of 11h 30m that nobody noted.
- Only a range or a length can be a repeat, so a second `fed 3am` below an afternoon is the next night's.
- Two nights' wakings are one if they're under one date and within 20 minutes at each end, as `up 2-2:30am` above the day and `up 2:10-2:40am` below it are.
- A waking from 7 am on is the next morning's only straight below the evening or the night.
- A baby whose own entries are all in the morning isn't moved by a sibling's afternoon on another line.
- A night shift is drawn a day early if it's written beside its date, or if nobody noted its evening. A second list that really is the date's own early morning moves too, unless the date is kept by the calendar.

## How the lanes are drawn

### Sleeps

**Shared sleep** is only the minutes when all three are recorded asleep.

**A sleep that crosses midnight is one stretch,** even if it was written in two halves. The halves meet at a waking and a falling asleep in the same minute, with nothing else near. The stack's rows run from 7 am to 7 am, so that nights aren't cut there either.

**The same nap counts once.** Ranges that overlap are one sleep, from the earlier start to the later end. Wakings, or fallings asleep, within 20 minutes of each other are one too. An end that one parent didn't know, as in `1pm-?`, is supplied by the other's account of both ends, such as `1-2pm` or `down 1pm, up 2pm`.

**"Still asleep" starts no sleep and ends none,** whatever time or range it has. Nor does "still sleeping".

The limit is that a lone `asleep 1pm` between the starts of `1-3pm` and `2-3pm` looks like a forgotten waking, and makes the first hour unknown.

### Wakings

**A sleep ends at the first note of its waking that's a time by itself,** such as `woke 2am` or `slept until 2am`. The baby is never shown asleep again until she's next noted falling asleep. So `down 1pm, up 2pm` and the other parent's `down 1:05pm, up 2:10pm` end at 14:00. She's awake from there through the later notes, where each is within 20 minutes of the last, as in `woke 1am`, `crying 1:15` and `crying 1:30`. A later note may also be a "still awake" or the end of a range. If it comes over 20 minutes after the last, and isn't a "still awake", the time between is unknown, even where a range covers it.

**A waking that either parent noted breaks the sleep.** No minute of a waking that's written as a range or with a length is sleep, and two of those that overlap are one, from the earlier start to the later end. However they're written, two accounts of which one ends just as the other begins are one waking. Where accounts that are written by their ends overlap, as `woke 1, asleep 1:30` might, only the minutes that they have in common are known to be awake, and those between wakings that are within 20 minutes.

**"Still awake" or "still up" means that the baby is awake then.** If she was last noted waking, she has been awake since, unless that's long enough to be unknown.

Limits:

- `all woke 6am, Ada 6:15` wakes Ada at 6 too. Write `except Ada 6:15`.
- A waking of no length, such as `woke 1am, asleep 1am`, doesn't break a sleep.
- Nor does a gap between one parent's ranges that the other's range meets exactly. `7pm-1am` and `2-6am` on separate lines are one sleep if the other parent wrote `7pm-2am` or `1-6am`. Writing the waking as `up 1-2am` always breaks it.

### Unknown time

**Unknown time is neither asleep nor awake,** and is drawn hatched. The fourth lane is unknown whenever any baby is. A baby is unknown outside her notes, and wherever they show that an entry was forgotten, which the page lists under "Forgotten entries". That's all of the time:

- between two wakings with no falling asleep, or between two fallings asleep with no waking unless a feed explains it
- after `1pm-?`, or before `?-2pm`
- after `up 1am-?`, or before `up ?-2am`, unless that end was also noted with no `?`, as a time by itself or in another waking
- from going to sleep to a "still awake", even one in that same minute
- from a falling asleep to the next waking, if that's over 14 hours with nothing noted between
- in a gap of over 6 hours with no sleep
- in a gap that has over 3 hours between 10 pm and 6 am, as between `7-11pm` and `5-7am`

A feed or a "still asleep" in such a gap at night changes nothing. A "still awake" parts it into two gaps, which are judged separately. A waking that's written as a range or with a length, as in `up 11pm-5am`, is still awake.

Limits:

- A sleep that's missing from a shorter gap, by day or by night, can't be noticed. It shows as awake.
- A real waking of over 3 hours at night is unknown if it's written by its ends.

### Feeds

**The same feed counts once.** Accounts that start within 20 minutes of the first run from its start to the latest written end. It's a dream feed if any of them says so, though "As read" lists each as it was written.

**A feed in a sleep is a waking,** if it starts over 20 minutes into a stretch of that baby's sleep. She's awake for its range or length, or else for the time that you chose, and no further than the end of that stretch. The rest of the stretch stands, no unknown time changes, and every figure treats it as a waking. The 20 minutes count from when she fell asleep, and not from the end of an earlier feed, so `fed 11pm` and `fed 11:40pm` both wake her.

**A feed can be the waking that wasn't written,** between two fallings asleep that have only feeds between them. The first has to be from 6 pm to 7 am, with no `?` end. The feed is the earliest that starts over 20 minutes after the first, before that night ends at 7 am, and 1 to 90 minutes before the second. She's asleep until that feed, apart from any earlier feeds, and awake from it until the second falling asleep. Nothing is listed as forgotten. With no such feed, the time stays unknown.

- If both parents noted the first, the times count from the later note, and it's enough that one has no `?`.
- The starts of two ranges that overlap are one falling asleep, so a feed between them is just a feed in a sleep.
- A "still asleep" between them changes nothing. The time before `up ?-2:30am` stays unknown, since that waking may have begun before the feed.

If you choose that feeds don't wake them, both of those rules are off.

**A dream feed wakes nobody,** and counts for neither of those rules. It's a ring on the strip, where other feeds are dots. It's written `dream feed`, `dream fed`, `dreamfeed` or `DF`, in the entry, as a remark straight after it, or in its heading. An entry with no verb carries it on, as in `Ada DF 10:30pm, Ben 10:45`, and `Ada fed 2am` in the same line doesn't. Under `Dream feeds:`, every feed is one until that heading ends.

Limits:

- A waking with no falling asleep after it still leaves unknown time, feed or no feed, as in `woke 2am, fed 2:05, up 6am`.
- A feed in the first 20 minutes of a stretch wakes nobody, however long it is. A later one wakes her even if she's noted "still asleep", so call that a dream feed.
- A remark that calls it a dream feed has to say nothing else but an amount, so `fed 2am (not a dream feed)` and `fed 2am, quick dream feed` both wake her. It's about every baby in the entry, and doesn't turn a sleep into a feed, so `Ada 10:30-10:45pm (DF)` is a sleep.
- On a line by itself, `Dream feed` is a heading, and not a remark on the line above. If a baby is called Dream, write `DF` or `dreamfeed`.

## The figures

### Nights

**A night** is from 7 pm to 7 am. A stretch belongs to the night that its middle is in, and counts in full. The typical night is the median of the nights' longest shared sleeps, leaving out any that's unsure or in doubt. The page counts both kinds in its "leaving out 1 unsure".

**A night is unsure** if a longer stretch could be hiding in its unknown time, where no baby is known to be awake or to wake. That includes the time after the notes end. A recorded stretch may be part of the longer one if it meets a half with an unknown end, as `7pm-12am` meets `12am-?`. Its figure says "at least".

**A night is in doubt** if a waking in it may not have been read. Any listed line that has a word for a waking does that, even in brackets. It's the night that begins on the line's date, and the night before too if no entry from noon on was read above it in its list. A night in doubt keeps its figure, with "a waking wasn't read" in place of any "at least", and its bar is hatched. It's left out of the best night and the trend of nights too, but the lanes and the other figures don't change. Mending the line, or putting all of it in brackets with no time or count, clears the doubt.

**A night's feeds** are those that start from 10 pm and before 6 am, dream feeds included. One that starts within 45 minutes of the last one's start, whichever baby's it was, is in the same round. The table of nights gives each night's feeds and rounds. The figures give the average rounds, to one decimal place, over the brushed nights that count toward the typical night. Neither is shown if the notes have no feed.

Limits:

- Only the word puts a night in doubt. The words are "woke", "wake", "wakes", "woken", "waking", "wakings", "awake", "up", "crying", "cried", "end" and "ended". So `Ada spat up` does, while a listed feed doesn't, and nor does `Ada fussing 2-3am`, even under `Wakings:`. Such a night can look unbroken.
- A line whose date can't be read puts no night in doubt.
- A night whose feeds nobody noted counts as having none.

### Each baby's day

**It's an average of the brushed days,** with the chosen time for a feed. "Asleep" is her sleep from 7 am to 7 am, and each minute counts in the day that it's in. "At night" is the part of that from 7 pm. Both are rounded to the nearest minute, with a half going up, and "Awake" is the rest of the 24 hours. If one baby's "Asleep", as it's shown, is 30 minutes or more below both of the others', a line names her and her distance from the nearer one.

**A day with any unknown time is left out,** for all three, so that they're compared over the same days. The table says how many days it's from and how many it left out. If that's all of them, it gives no figures and names nobody.

Limits:

- One unknown minute is enough, so a first or last day counts only if the notes reach 7 am, and notes of nights alone give no average.
- A nap that's missing or wasn't read counts as awake, so it can make a baby seem to sleep least.
- A day whose night is in doubt counts as its lanes show it, with no mark.

### Wakings and trends

**A waking is followed** if a sibling who was asleep woke 1 to 15 minutes later, or within the 5, 10 or 30 that you choose. A waking isn't counted against a sibling who's unknown, and is then left out of the overall figure. Nobody wakes where two halves of a sleep meet, even if one is unknown.

**"In step"** is the share when all three slept, of the known minutes when any baby did.

**"Getting better" and "converging"** compare the last seven usable days with the first seven, or halves of at least four. A change of under 30 minutes, or 5 points, is level.

The limit is that barely noted days count toward "converging" if they lie among the usable days that it compares, so a few of them can change the answer.

## What's proved, and what's tested

The proofs start from the entries as the "As read" tab lists them, and stop at the values that the page is given to draw. They hold for every input that doesn't overflow a 64-bit number.

**Reading the notes is only tested,** but for three small steps below. A line that's misread, put on the wrong day or left out can give wrong figures with every proof still true. The limits above are the cases that are known.

Below, two notes of a baby are *neighbors* if nothing but feeds or "still asleep" is noted between them. A waking is *written whole* if it's a range or has a length.

**From the entries to the lanes**

- Each baby's lane and feeds come from all of that baby's entries, and from no other's (facts.stet, chart.stet).
- Before its feeds, a lane is asleep, awake or listed as forgotten in exactly the minutes that pairing.stet and joining.stet say (lane.stet, accounts.stet, night_gaps.stet). Those two files restate the rules above, and take their finer points from the code. So this catches a slip in the code, but not in the rules. The next list checks the rules.
- Its feeds then change exactly the minutes that feeding.stet says, which restates the two rules for feeds (night_feeds.stet).
- No minute is both asleep and awake, and a listed forgotten entry is unknown time (lane.stet).
- No lane holds a minute of sleep twice, and minutes of sleep that follow each other are always one stretch, midnight or not (stretches.stet).
- The fourth lane's sleep is exactly the minutes when all three lanes are asleep, and its known time is exactly the minutes when all three are known (chart.stet). Each lane is given just its sleep to draw, and just its unknown time to hatch (readout.stet).
- The same feed counts once, and none is made up or lost. The feeds that are kept are over 20 minutes apart, and each takes in the accounts that start in the next 20 minutes. It ends at their latest end, and is a dream feed just when one of them says so (feeds.stet).

**What a lane never gets wrong, before its feeds** (promises.stet, and lane.stet for the first)

- No minute of a waking that's written whole is sleep, whatever else was noted. Nor is the minute of a "still awake".
- No minute from a "still awake" to its neighbor on either side is sleep.
- There's no sleep before the first falling asleep, or after the last waking.
- From a waking that's a time by itself to the next falling asleep, no minute is sleep, whatever else was noted. After any other waking, a minute is only sleep if the next note is another waking, which comes within 20 minutes or is the end of a range.
- Where the notes show that an entry was forgotten, the time is unknown and listed, and is never sleep. That's the time between two neighbors, if it's any of these:
  - over 20 minutes between two fallings asleep, or two wakings, unless both are ends of ranges
  - over 14 hours asleep, over 6 hours awake, or over 3 hours awake between 10 pm and 6 am
  - from a falling asleep to a "still awake"
  - from a "still awake" to a waking, unless both are later notes of one waking
- A long gap at night is never shown as awake, except where a waking is written whole over it. That's a gap between neighbors with over 3 hours from 10 pm to 6 am.
- The time from `up 1am-?` to a neighboring falling asleep is unknown and listed, and so is the time from a neighboring waking to `up ?-2am`. That's unless the known end was also noted with no `?` within 20 minutes, or there's a "still awake" in the minute of the falling asleep.
- A nap that both parents entered is one stretch, from the earlier start to the later end, or to the earlier end if that's a time by itself. The accounts have to overlap, by no more than 14 hours, and be two ranges or agree within 20 minutes at each end.
- A nap that one parent entered is counted in full, and two ranges that meet are one stretch.
- Repeating or reordering lines changes no minute of a lane, as long as they're read at the same times. Nor does writing a sleep, or one of its ends, again on a new line. But where a line stands can change which day or time it's read as.

Those proofs leave out two kinds of case:

- That time is unknown and listed isn't proved where a waking is written whole over it, or where either neighbor is in a minute that has both a waking and a falling asleep. The time of a forgotten entry still isn't sleep there.
- That a sleep is one stretch, and counted in full, is proved only where nothing else is noted in it, no waking is written over it, and there's no third note of its start or its end.

**What feeds never get wrong** (promises.stet)

- While feeds wake them, no feed starts over 20 minutes into a stretch that's shown as her sleep, unless it's a dream feed. Two accounts of a feed count as one, at the earlier start.
- Feeds make no time unknown. They add sleep, or clear a forgotten entry, only in unknown time between two neighboring fallings asleep. Even then, there has to be a feed, other than a dream feed, 1 to 90 minutes before a later falling asleep.
- No feed adds sleep in a waking that's written whole, or from any waking or "still awake" to the next falling asleep.
- No feed changes a lane while feeds don't wake them. Dream feeds never do, and don't change what the other feeds do. This starts from the feeds as they're kept, since calling one account a dream feed makes the other one too.
- Repeating or reordering lines of sleeps and wakings doesn't change what the feeds do, as long as they're read at the same times.

**The figures**

- Every night is listed, its longest sleep is the longest shared stretch that belongs to it, and no stretch belongs to two nights. Its shared and unknown minutes are the true counts (nights.stet).
- A night is only called sure if no longer stretch, of up to a day, could be hiding in its unknown time, counting any recorded stretch that may have gone on through it. It's only called unsure if one could, with at least half of it in the night (nights.stet).
- A night in doubt never counts toward the typical night, the best night or the trend of nights (nights.stet, study.stet). Finding which nights are in doubt is only tested.
- The typical night is the median of the nights that are neither unsure nor in doubt, rounded down. Only a night in doubt can be longer than the best (nights.stet).
- Each night's feeds and rounds are the counts that the rule gives from all three babies' feeds (rounds.stet). The average is the nearest tenth, over just the nights that count toward the typical night (nights.stet).
- Each baby's day is an average of just those of the days in which every minute is known for all three, and there's none only if there's no such day. "Asleep" and "At night" are the nearest minute to what her lane gives, with a half going up (averages.stet).
- Her "Asleep" and "Awake" add up to 24 hours, and "At night" is never more than "Asleep". "Awake" is within half a minute of the average time that her lane shows her awake, so it has no hatched time in it (averages.stet).
- A baby is picked as sleeping least just when she's 30 minutes or more below both of the others, and her distance is from the nearer one (averages.stet).
- The counts of followed wakings, for each pair and overall, are the counts that the lanes give by the rule for "Followed", and each percentage is the nearest (wakings.stet).
- For any run of days, the nights and wakings are just those days', and "in step" is the share that the rules give (study.stet).
- "Getting better" compares the typical night of the first and last nights that are neither unsure nor in doubt. It's level just when the change is under 30 minutes (study.stet).
- "Converging" compares "in step" over the first and last usable days, which are those with 8 hours known for all three. It's level just when the change is under 5 points. Any other days that lie among them count too (study.stet).

**Reading the notes** has only three proofs. The step that places a time or a range never starts it before its date's midnight (placing.stet). Which date that is, and that small hours below an afternoon go to the next morning, are only tested. The step that moves night shifts leaves every entry of a list that starts beside its date where it was (shifts.stet), and moving an entry changes nothing but its times (facts.stet). Telling which lists those are is only tested.

**The rest is only tested:**

- Reading the notes and placing their times, including night shifts, headings, remarks about a parent or that start like a date, which "all" is the babies, "all but", lists of names, denials, amounts and lengths, rough or not, which feeds are dream feeds, dates that can't be read and "still", and that dated lines can come in any order.
- That a waking which is written by its ends, or as a gap between ranges, breaks the sleep, and that accounts which touch are one waking. The code is proved to follow joining.stet there, but only tests say that this is enough.
- That a baby is shown awake through a waking's later notes, and through a long waking at night that's written as a range. The code is proved to follow pairing.stet and joining.stet there too.
- That the order of a feed's accounts doesn't matter, and that the chosen minutes reach the chart and are kept. Lanes with feeds are also compared with a plain version of the two rules, on drawn nights.
- That the minutes where two halves meet are the right ones to leave out of the wakings, and to join across in judging a night. The claims take that rule from the code.
- Which reason and line a forgotten entry is listed with, that the chart's days take in every feed and are no more than it needs, the usual day, and how the days are cut into weeks.
- All that the page words, draws and does, including that it passes the brushed days to each figure. Page tests read the figures, the tables and the drawings back, and compare them with answers worked out by hand. A trackpad's pinch isn't tested, since the test's browser can't send one. A pinch with two fingers is.

Each sample is written out as notes, and has to read back as the sleeps that it came from. Overflow, indexes and a stretch's starting before it ends are checked at run time, wherever the compiler can't rule them out.

## The code

    stet test       # runs the tests, which need Chromium
    stet prove      # proves the claims
    stet release    # writes the site to site/dist

It's all in site/src. Start at notes.stet, which reads the notes a line at a time, and at chart.stet, which turns their entries into lanes.

| Job | Files |
|-|-|
| Cutting up a line | lines, pieces, rough, comments |
| What its words and numbers are | words, times, dates, amounts, everyone, exceptions |
| What the line says | senses, and under it clauses, groups, phrases, servings, wakers, denials |
| What the lines above it say | notes, dating, headings, lists |
| Placing its entries | placing, facts, shifts |
| Why a line is listed | misread |
| The rules | stretches, clock, accounts, night_gaps, lane, feeds, night_feeds, log, chart, rounds, nights, wakings, habits, averages, study |
| What's proved of them | pairing, joining, feeding, promises, and the lemmas in proofs/ |
| Geometry and words | viewport, frame, readout, verdict, wording |
| State | nursery, camera, brush, switching |
| Views | app, sleep_chart, drawing, night_bars, figures, day_table, rhythms, night_table, gap_list, editor, guide, measured |
| The made-up months | samples |

pairing.stet, joining.stet, feeding.stet, the other spec functions and the tests' plain models restate the code on purpose. Don't merge any of them with what it checks.

A rule's tests are in the .tests files for its subject, and a view's are beside the view.

| Subject | Tests |
|-|-|
| Whole pages, and input of any kind | notes, phrases |
| Names | words |
| "All", and "all but" | everyone, exceptions |
| Headings | headings |
| Times and lengths | times, lengths |
| Amounts | amounts, servings |
| Remarks | comments, denials |
| Dates | dates, dating |
| Which day an entry lands on | placing, shifts |
| Sleeps and wakings | sleeps, accounts, still, lane |
| Unknown time | forgotten |
| Feeds | feeds, night_feeds, dream_feeds |
| Nights, and wakings that weren't read | nights, doubt |
| Each baby's day | averages |
| Wakings and trends | wakings, study |

Their helpers are in three files. note_helpers.tests reads lines of notes, note_parts.tests has the wordings that several subjects share, and helpers.tests builds charts and opens the page.

It uses Stet's look, icons, dialog, tabs, toasts, range slider, data table, code field, gestures and zoom buttons. It leaves `Zoomable`, which magnifies a picture both ways, where this chart zooms only time and then lays itself out afresh. It leaves tooltips, which attach to elements, since a lane is one path and a readout under the chart works for a finger too. It leaves uploads, since notes are pasted.
