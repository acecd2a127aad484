# Triplet Sleep Chart

Is it getting any better? Paste rough notes of three babies' sleeps and feeds, or open a made-up sample, and see when all three slept at once and whether their rhythms are converging.

    stet run --watch    # serves it at http://127.0.0.1:8080
    stet test           # needs Node 22.15 or later, and Chromium
    stet release        # writes the site to site/dist

It's written in Stet, whose pages are experimental. It has only been tried in Chromium. There's no server, and the notes and the choice for feeds are kept in the browser.

## Using it

- **The chart** has a lane for each baby, and a fourth for all three. As one strip, it's dragged and pinched. Zoom out past three days and it folds into stacked days, where habits show as columns. Zoom in, or pick a row, to unfold it. The buttons and the keys `+`, `-`, `←` and `→` do the same. Point at a stretch to read its times. Or in the strip, pick a lane with `↑` and `↓`, step along it with `←` and `→`, and stop with Escape.
- **Brush some weeks** by dragging over the night bars, or down the stack with a mouse, or by moving the two handles. The figures, each baby's day, the usual day, the table of nights and the forgotten entries follow the brush. The headline doesn't, and gives the dates of the first and latest nights that it compares. The table of nights has the newest night first, and on a narrow screen each night is a card. The usual day's three lines are set 3 pixels apart, so that none hides another.
- **Each baby's day** is a small table of how long each baby is asleep, asleep at night and awake on an average day. It says how many days that's from, and who sleeps least.
- **Choose how long a feed wakes them** above the chart: 15, 30, 45 or 60 minutes, or that feeds don't wake them. It starts at 30, and is kept over a reload.
- **Paste your notes** shows how each line was read, and lists those that it left out, such as any over 3,000 bytes. What's typed there is kept, even over a reload, until it's drawn or discarded, here or in another tab. Notes can look like this:

      Mon 4 Jan
      all nap 1-2:30
      Dad: Ben nap 1:05-2:30
      Ada down 7pm, Ben 7:20, Cleo 7:45
      Ada dream feed 10:30pm
      Cleo woke 11:50, fed 11:55 120ml, asleep 12:20
      Ben up 12-12:40am
      Ada fed 2am
      all up 6:30

## The rules

**Shared sleep** is only the minutes when all three are recorded asleep.

**A forgotten entry makes time unknown,** which is neither asleep nor awake, and is drawn hatched. That's the time between two fallings asleep, unless a feed explains it as below, or between two wakings, after `1pm-?` or before `?-2pm`, and outside a baby's notes. It's also over 14 hours from a falling asleep to the next waking with nothing noted between, and over 6 hours with no sleep. A single range of over 14 hours is listed under "Not read", but ranges that join may add up to more. The fourth lane is unknown whenever any baby is. The time after `up 1am-?`, or before `up ?-2am`, is unknown too, unless that end was also noted with no `?`, as a time by itself or in another waking. A whole nap that's missing from a shorter gap can't be noticed, and shows as awake.

**A long gap at night is unknown too,** if over 3 hours of it lie between 10 pm and 6 am, as between `7-11pm` and `5-7am`. All of it is then listed with the forgotten entries. A feed or a "still asleep" in it changes nothing, and a "still awake" parts it into two gaps, which are judged separately. A waking that's written as a range or with a length, as in `up 11pm-5am`, is still awake. The limits are that a real waking as long as that is unknown if it's written by its ends, and that a sleep which is missing from 3 hours or less of the night shows as awake.

**A sleep that crosses midnight is one stretch,** even if it was written in two halves. The stack's rows run from 7 am to 7 am, so that nights aren't cut there either.

**The same nap counts once.** Ranges that overlap are one sleep, from the earlier start to the later end. Wakings, fallings asleep or feeds within 20 minutes of each other are one too. An end that one parent didn't know, as in `1pm-?`, is supplied by the other's account of both ends, such as `1-2pm` or `down 1pm, up 2pm`. The limit is that a lone `asleep 1pm` between the starts of `1-3pm` and `2-3pm` looks like a forgotten waking, and makes the first hour unknown.

**A sleep ends at the first note of its waking that's a time by itself,** such as `woke 2am` or `slept until 2am`. The baby is never shown asleep again until she's next noted falling asleep. She's awake from there through the later notes, where each is within 20 minutes of the last, as in `woke 1am`, `crying 1:15` and `crying 1:30`. A later note may also be a "still awake" or the end of a range. If it comes over 20 minutes after the last, and isn't a "still awake", the time between is unknown, even where a range covers it. So `down 1pm, up 2pm` and the other parent's `down 1:05pm, up 2:10pm` end at 14:00. The limit is that `all woke 6am, Ada 6:15` wakes Ada at 6 too. Write `except Ada 6:15`.

**A waking that either parent noted breaks the sleep.** No minute of a waking that's written as a range or with a length is sleep, and two of those that overlap or touch are one, from the earlier start to the later end. However they're written, two accounts of which one ends just as the other begins are one waking. Where accounts that are written by their ends overlap, as `woke 1, asleep 1:30` might, only the minutes that they have in common are known to be awake, and those between wakings that are within 20 minutes. A waking and a falling asleep in the same minute, with nothing else near, are where the two halves of a sleep meet.

There are two limits. A waking of no length, such as `woke 1am, asleep 1am`, doesn't break a sleep. Nor does a gap between one parent's ranges that the other's range meets exactly: `7pm-1am` and `2-6am` on separate lines are one sleep if the other parent wrote `7pm-2am` or `1-6am`. Writing the waking as `up 1-2am` always breaks it.

**A feed in a sleep is a waking,** if it starts over 20 minutes into a stretch of that baby's sleep. She's awake for its range or length, or else for the time that you chose, and no further than the end of that stretch. The rest of the stretch stands, no unknown time changes, and every figure treats it as a waking. The 20 minutes count from when she fell asleep, and not from the end of an earlier feed, so `fed 11pm` and `fed 11:40pm` both wake her.

**A feed can be the waking that wasn't written,** between two fallings asleep that have only feeds between them. The first has to be from 6 pm to 7 am, with no `?` end. The feed is the earliest that starts over 20 minutes after the first, before that night ends at 7 am, and 1 to 90 minutes before the second. She's asleep until that feed, apart from any earlier feeds, and awake from it until the second falling asleep. Nothing is listed as forgotten. With no such feed, the time stays unknown.

- If both parents noted the first, the times count from the later note, and it's enough that one has no `?`.
- The starts of two ranges that overlap are one falling asleep, so a feed between them is just a feed in a sleep.
- A "still asleep" between them changes nothing. The time before `up ?-2:30am` stays unknown, since that waking may have begun before the feed.

If you choose that feeds don't wake them, both of those rules are off. Their limits are these:

- A feed that's under "Not read" puts no night in doubt, and one in brackets, as in `Ada 7pm-6am (fed 2am)`, is skipped. So that night can look unbroken.
- A waking with no falling asleep after it still leaves unknown time, feed or no feed, as in `woke 2am, fed 2:05, up 6am`.
- A feed in the first 20 minutes of a stretch wakes nobody, however long it is. A later one wakes her even if she's noted "still asleep", so call that a dream feed.
- `fed 2am-?`, `fed ?-2am` and `fed until 2am` are all feeds that start at 2 am, with no length. In `fed and slept 7pm-6am`, the range is only the sleep's.
- Three digits after a feed's time and a dash are an amount, as in `fed 2am - 120`, unless they end it within the hour. So `fed 1am - 120` runs to 1:20. Write `120ml`. In an entry with no verb that follows a feed, they're an amount only below 400. So `fed 11pm, 2am - 120` is two feeds and `fed 6pm, 7pm-630` has a sleep, but `fed 6pm, 7pm-130` has none.
- Any other range or single length beside a feed's time is the feed's, unless a word for a sleep follows the length, as below.

**A dream feed wakes nobody,** and counts for neither of those rules. It's a ring on the strip, where other feeds are dots. It's written `dream feed`, `dream fed`, `dreamfeed` or `DF`, in the entry, as a remark straight after it, or in its heading. An entry with no verb carries it on, as in `Ada DF 10:30pm, Ben 10:45`, and `Ada fed 2am` in the same line doesn't. Under `Dream feeds:`, every feed is one until that heading ends.

The limits are that a remark has to say nothing else but an amount, so `fed 2am (not a dream feed)` and `fed 2am, quick dream feed` both wake her. It's about every baby in the entry, and doesn't turn a sleep into a feed, so `Ada 10:30-10:45pm (DF)` is a sleep. On a line by itself, `Dream feed` is a heading, and not a remark on the line above. If a baby is called Dream, write `DF` or `dreamfeed`.

**The same feed counts once.** Accounts that start within 20 minutes of the first run from its start to the latest written end. It's a dream feed if any of them says so, though "As read" lists each as it was written.

**A night's feeds** are those that start from 10 pm and before 6 am, dream feeds included. One that starts within 45 minutes of the last one's start, whichever baby's it was, is in the same round. The table of nights gives each night's feeds and rounds. The figures give the average rounds, to one decimal place, over the brushed nights that count toward the typical night. Neither is shown if the notes have no feed. The limit is that a night whose feeds nobody noted counts as having none.

**Each baby's day is an average of the brushed days,** with the chosen time for a feed. "Asleep" is her sleep from 7 am to 7 am, and each minute counts in the day that it's in. "At night" is the part of that from 7 pm. Both are rounded to the nearest minute, with a half going up, and "Awake" is the rest of the 24 hours. If one baby's "Asleep", as it's shown, is 30 minutes or more below both of the others', a line names her and her distance from the nearer one.

**A day with any unknown time is left out of that average,** since unknown time is neither asleep nor awake. It's left out for all three, so that they're compared over the same days. The table says how many days it left out, and if that's all of them, it gives no figures and names nobody.

The limits are that one unknown minute is enough, so a first or last day counts only if the notes reach 7 am, and notes of nights alone give no average. A day whose night is in doubt counts as its lanes show it.

**Small hours that are anywhere below that baby's afternoon or evening are the next morning's,** within a list. They're the times before 7 am. A range stays on the date if it repeats one there, with each end within 20 minutes. No written time is put before its date.

The limits are that only a range or a length can be a repeat, so a second `fed 3am` below an afternoon is the next night's, and that a waking from 7 am on is the next morning's only straight below the evening or the night. A baby whose own entries are all in the morning isn't moved by a sibling's afternoon on another line.

**A date that shares its line with an entry is the calendar's,** as in `2027-01-05 01:00 Ben woke`. The list that it starts never moves, so notes with a full date and one entry on every line can be pasted in any order, if they span no more than two years. Within a list, small hours that follow an evening are still the next morning's. An entry that's under "Not read" counts too, if it has a number and either a baby's name or a word for a sleep, a waking or a feed.

**A date that can't be read holds back its entries,** down to the next date, so that they don't land on the day before. That covers a line with no entry that ends in something like a date, as `Date: 5 Jan`, `05-01-2027` and `Day 2` do, unless it's a title straight under a date. `Sat with Ben` and `1/2 bottle` aren't dates. Two more dates can't be read:

- A weekday by itself that's the day before the date above it, read or not, as in `Wed`, `Tue`, `Mon`, or that same weekday written again. That holds with an entry beside it too. The weekday that opens a parent's notes is read, if it's the first date straight under a heading of that parent's.
- A line that's just "Yesterday", or just "Today" anywhere below an entry, with or without a colon.

The limits are that a step back of two days or more, as in `Wed`, `Mon`, still runs forward, and that so does a weekday below a date that names no real day, such as `31 Feb` or `Day 2`. A real gap of six days needs a full date.

**A remark that starts like a date holds back its entries too.** That's a weekday alone, or two numbers with a slash, that runs straight into a remark or an entry that can't be read, as in `Friday was better`, `Sat outside` or `2/3 asleep by 8pm`. It's a date only if it opens the notes or a parent's, or is the day above or the next. It never settles the order of day and month. A sign such as a dash, a colon or a comma sets a date off from its title, and a heading isn't a remark. So `Fri - at the coast`, `Fri night`, `Fri feeds`, `Fri Ada` and `Fri jabs:` are dates, though `2/3 feeds` and `8/10 day` aren't. Even a parent's notes can't open with `Friday was better` if that skips a day.

The limits are that a remark which is set off, or reads as a heading or an entry, is still a date, as `2/3, not bad`, `8/10 night` and `2/3 babies asleep by 8pm` are. So is `Sat outside` on a Friday or straight under a parent's heading, and on a Saturday it starts another list. After a day that's left out, every `Wed good day` is listed until a date is read, and one that names the last date's weekday, or the next, lands in that week.

**A night shift belongs to the night that begins on its date,** whoever's notes are pasted first. A date has another list when it's written again, with or without an entry beside it, or when a parent's heading such as "Dad's notes" starts one. A list is a night shift if it starts below its date, its first entry is before 7 am, and it has nothing from noon on. If its date has another list with anything from noon on, the whole night shift moves to the next morning. It stays put if a list of that date runs from before 5 am to noon or later, since that date is kept by the calendar. So does a date's only list.

The limit is that the notes can't always settle which morning is meant. A night shift has to be written below its date, and not beside it, or it's drawn a day early. A second list that really is the date's own early morning moves too, unless another list shows that the date is kept by the calendar. A night shift whose evening nobody noted stays a day early. The "As read" tab shows where each entry went.

**A heading** such as `Ada:`, `Feeds:` or `Ben's naps` supplies what the lines below leave out. A baby's name or a part of the day ends a heading of verbs, unless such headings began straight under it. One unknown word, as in `Bne:`, ends a baby's heading. With no colon, a line such as "Crying again" is a remark.

**A line is a parent's heading** only if it begins with the parent, names no baby, and either ends in a colon or has nothing else but these words: "notes", "note", "log", "list", "diary", "entries", "version", "shift", "shifts", "turn", "day", "daytime", "morning", "afternoon", "evening", "night", "nights", "overnight", "and" and another parent. A parent is Mum, Mom, Mummy, Mommy, Mama, Dad, Daddy, Papa, Nanny, Gran, Grandma or Grandpa. Any other remark about a parent, such as `Grandma visited` or `Mum awake`, changes nothing. `Dad's feeds` and `Dad fed:` are headings of verbs.

The limits are that `Grandma` by itself, `Grandma overnight` and `Grandma visited:` are headings, and that `Dad's notes from last week` needs a colon to be one. A remark with a time of day is read as an entry, or listed.

**"All but Cleo" says nothing about Cleo,** unless she woke or fed within the sleep, or has an amount, as below. After "all", or a word that means it, "but", "except", "except for", "apart from" and "not" leave out the one or two babies named next. They can come before the time or after it, in a heading, or in brackets. In a line of several entries, they go with the one that they're beside and those that carry on from it. A baby who's left out can have a time of her own, as in `all down 7pm except Cleo 7:30`. If a line has "all" and any other name with no time of its own, apart from a feed's amounts, it's listed under "Not read", as is a line whose exception is misspelled or has no "all". Naming all three, as in `Ada, Ben and Cleo all asleep 7pm`, is fine. Brackets, and whatever follows a `#`, are skipped unless they time or count a waking, or name a baby in a line about all. So are most remarks after a whole entry, unless they deny a sleep.

**"All" means no baby in "it all",** or before "night", "day", "morning", "afternoon" or "evening", unless it opens an entry there, as in `all night feed 2am`. It opens one at the start of a line that has a time or a verb, and after a comma or another entry if a time follows before the next comma. So `Ada fed 6pm, fussy all evening, awake 8-11pm` is only about Ada, and `All night:` names nobody. `Up all night` has no time, and is listed.

The limits are that any other "all" in a remark is still the babies, as "everyone" and "babies" are. So `Ada fed 11pm, all gone, up 2-3am` wakes all three, and so do "drank all of it" and "all through the night". An entry that starts with its time, as `2am all night feed` does, needs a heading to say whose it is.

**Names share an entry only if they're a list.** With other words between them, as in `Ada fussy, Ben and Cleo nap 1-2`, the line is listed under "Not read". So give each baby a name of one word. A line is listed too if it says the same of a sibling and gives no time, as in `Ada woke 2am, Ben too` or `nap 1-2 Ada, Ben`.

**"All slept, but Cleo woke" gives Cleo the sleep too.** `all 7pm-6am but Cleo up 2-2:30am` is read as if `Cleo up 2-2:30am` were the next line, and so is `but Cleo fed 2am`, even if it's a dream feed or feeds don't wake them. For that, the sleep has to be a range or have a length, and the exception has to follow it. The baby's own entry has to come next, and begin with a waking or a feed that starts after the sleep does and before it ends. "Still awake", "up until", "fed until" and "fed and down" don't count. It's the same for two babies.

**A sleep that a remark denies isn't counted.** The remark has to be just one of "didn't sleep", "didn't nap", "wouldn't sleep", "wouldn't settle" (also with "did not" or "would not", or with no apostrophe), "never slept", "nobody slept", "no sleep", "no nap", "refused" and "failed". It may be set off by a comma, a dash, "but", brackets or `#`, or by nothing. If it comes straight after a sleep that's a range or has a length, or straight after a falling asleep that's the line's last entry, the line is listed under "Not read". Other wordings are missed, so `Cleo nap 1-2pm, stayed awake` is still read as a nap. A denial is also missed after another remark, or after a waking, as in `Cleo down 1pm, up 2pm, didn't sleep`. Before an entry's time, any negative such as "can't" or "wasnt" gets the line listed, and so do "missed", "failed", "skipped", "refused", "tried" and "fought".

**Wakings that are only counted** get their line listed under "Not read", as in `all 7pm-6am, woke twice`. A waking with no time and no count, as in `woke happy` or `woke for a feed`, is skipped as a remark.

**After a waking or a feed, a length that's followed by a word for a sleep is a remark,** as in `woke 6am 11h sleep`, `fed 2am 4h sleep` or `11h of sleep`. Any other length after a time is that entry's. The limits are that no other word may come between, so `woke 6am 11h total sleep` is awake until 5 pm, and that the entry needs its own word for a waking or a feed, so the `Ben 6:15 11h sleep` after one is a sleep from 6:15. With no comma, the feed in `fed 2am 20 min asleep 2:30` loses its length too.

**A waking that wasn't read puts its night in doubt.** That's any line under "Not read" that has a word for a waking, even in brackets. It's the night that begins on the line's date, and the night before too if no entry from noon on was read above it in its list. A night in doubt keeps its figure, with "a waking wasn't read" in place of any "at least", and its bar is hatched. It's left out of the typical night, the best night and the trend of nights. The lanes and the other figures don't change.

The limits are that a line whose date can't be read affects no night, and that only the word is looked at. The words are "woke", "wake", "wakes", "woken", "waking", "wakings", "awake", "up", "crying", "cried", "end" and "ended". So `Ada spat up` puts its night in doubt, and `Ada fussing 2-3am` doesn't, even under `Wakings:`. Mending the line, or putting all of it in brackets with no time or count, clears the doubt.

**After a feed of "all", a name with an amount is skipped,** as in `all fed 6pm, Ada 90ml, Ben 4oz` or `all fed 2am (Ada 90, Ben 120)`. The rest of the line is read as if it weren't there. An amount has ml or oz, or is a plain number in brackets straight after the feed. So `(Cleo 7)` is an amount there, while `(Cleo 7pm)`, `(Cleo 6.30)`, `(Cleo 1830)` and `(Cleo at 7)` are times. `Cleo 100ml at 6:30` is still Cleo's own feed.

**An excepted baby with an amount above zero, and no time, fed with the rest,** as in `all fed 6pm except Cleo 60ml` or `but Cleo only 30ml`. With `0ml` or no amount, she's left out. The limits are that the amount has to come after the feed's time, with no comma between it and her name, and that she only gets the feed. So `all fed and down 7pm except Cleo 60ml` and `all fed 6pm except Cleo 60ml, down 7pm` don't put her down.

**A rough amount or length isn't a time.** That's two plain numbers with a unit after them, as in `3-4oz`, `3 to 4oz`, `3 or 4oz` or `10-15 min`, or a number with a fraction, as in `3 1/2 oz`. A dash with spaces, a `+` or a decimal comma joins them only straight after a time, with at most "for", "about", "around", "approx" or the colon of `11pm:` between. So `fed 11pm 3 - 4oz` is one feed, and `fed 11pm - 4oz, 3 - 4oz` is two. A feed's rough length is skipped. A sleep's or a waking's gets its line listed.

The limits are that `3:30`, `3.30`, `03` and `0330` aren't plain, so they're times even in `3.30-4oz`. So is `3.25`, unless it's straight after a time. "Ounces" isn't a unit. A bare hour that's run into its amount, as in `fed 3-4oz` or `fed 11 1/2 oz`, is lost, and its line is listed only if it has no other time.

**"Still asleep" starts no sleep and ends none,** whatever time or range it has. So does "still sleeping". **"Still awake" or "still up" means that the baby is awake then.** If she was last noted going to sleep, even in that same minute, the time since then is unknown, and is listed with the forgotten entries. If she was last noted waking, she has been awake since, for up to 6 hours, or 3 of the night.

The brief left these open:

| | |
|-|-|
| A night | 7 pm to 7 am. A stretch belongs to the night that its middle is in, and counts in full. |
| An unsure night | A longer stretch could be hiding in its unknown time, where no baby is known to be awake or to wake. That includes the time after the notes end. A recorded stretch may be part of the longer one if it meets a half with an unknown end, as `7pm-12am` meets `12am-?`. It says "at least", and is left out of the typical night, which is the median. |
| Followed | A sibling who was asleep woke 1 to 15 minutes later, or within the 5, 10 or 30 that you choose. A waking isn't counted against a sibling who's unknown, and is then left out of the overall figure. Nobody wakes where two halves of a sleep meet, even if one is unknown. |
| In step | Of the known minutes when any baby slept, the share when all three did. |
| Better, converging | The last seven usable days against the first seven, or halves of at least four. A change of under 30 minutes, or 5 points, is level. |
| Pinching out | Zooming out. |
| Times | An `a` or `p` that's joined to a time, as in `7:30p-6a`, is am or pm. With no am or pm, they're taken in order through the day. They're clock times, so a sleep over a change of the clocks is an hour out. A nap of over 8 hours needs am or pm on both times. The number in `2)`, `nap 2:`, `x2` or `2 feeds` isn't one. |
| Dates | 4/1 is read in the browser's order, unless a date such as 13/1 settles it. Notes with no dates are today's. A date with no year is the nearest to the one above, unless that leaps into the future and it fits the start of the notes. A weekday is the next such day, unless it goes back a day, as above. The one that opens "Dad's notes" goes back to the first week, unless it carries straight on. A date over two years from the first is refused. |

## Limits

These are settled, as are the limits beside each rule above. Each can give a wrong figure with nothing under "Not read".

- **Other wordings of a denial or a waking** are remarks. `Ada nap 1-2pm, stayed awake` is a nap, and `Ada 7pm-6am, woke for a feed` is unbroken.
- **A time with no am or pm can be 12 hours out.** `Ada 7pm-7:15` is 15 minutes, `Ada 11:30-00:30` is 13 hours, and a date's first entry `all down 7:30` is in the morning. So is `all nap 7-7:30`, and so is `Ada down 7 p`, since the `p` isn't joined.
- **Dates that aren't written in full are guessed.** A second parent's weekdays need a heading such as "Dad's notes". Undated and weekday notes move when they're saved again on a later day. A first date with no year is within the last year, even if its weekday says otherwise. `Last night`, `Teusday` and `5. Jan` aren't noticed as dates.
- **The page doesn't know when the clocks change,** so two nights a year are an hour out.
- **Some lines are taken for dates.** A remark that starts with a full date is one, and so is `May 1 till 2:30` for a baby called May. `5/6 Jan` is in May or June if it opens the notes. The 2030 of `4 Jan 2030-0600` is a year. A weekday doesn't settle `Mon 4/1/27`, or check `Tue 12th`.
- **Some dates aren't noticed,** so their entries land on the date above: `5 Jan - 12 weeks old`, `Jan 5-6`, `Night of Tuesday` and `Dad: Tue`.
- **An entry can go to the wrong baby.** A misspelled name in a list is dropped unless it follows "and", as in `Ada, Ben, Cloe nap 4-5pm`. A parent's own sleep or waking is the baby's, as in `Ada up 1-1:30am, Mum awake 1-4am`. A sibling who's named in a remark has the entries after it, as in `Ada woke 2am, Ben fussy, fed 3am`, and a line that's only a name is a heading.
- **Some numbers are misread.** After a word for a feed, a time of three digits is dropped, as in `fed 1030pm, up 200-300`. The counts in `1 feed`, `2 night feeds` and `1 waking` are times, and so is a pasted chat's timestamp. `.5 hours` is 5 hours, and `1 hour and 20 minutes` is one hour.
- **Sleep and waking can change places.** They do with each verb after its time and no commas, as in `Ada 7pm-1am asleep 1-2am awake`, and in `slept 7pm till about 3am`. A range with no verb takes the one before it, as in `up 1-2am, 2-7am`. `Crying` on a line by itself is a heading, "top up" and "end" are wakings, and pictures are skipped, so `Ada 🍼 2-2:30am` is a sleep.
- **Two nights' wakings are one** if they're under one date and within 20 minutes at each end, as `up 2-2:30am` above the day and `up 2:10-2:40am` below it are.
- **Barely noted days count toward "converging",** if they lie among the usable days that it compares.

Three more get a line listed under "Not read": a nap of over 8 hours without am or pm on both times, a line of over 3,000 bytes, and a date over two years from the first.

Typed notes can be lost too. A draft doesn't survive a reload once another tab has drawn its own notes. Neither drawing new notes over the old nor "Discard changes" can be undone, and "Undo" after "Forget my notes" does nothing once other notes have been drawn.

## What's proved, and what's tested

The proofs start from the entries as the "As read" tab lists them, and stop at the values that the page is given to draw. They hold for every input that doesn't overflow a 64-bit number.

**Reading the notes is only tested,** but for three small steps below. A line that's misread, put on the wrong day or left out can give wrong figures with every proof still true. So check "As read" if a figure surprises you. "Limits" has the cases that are known, and REVIEWS.md has them in full.

Below, two notes of a baby are *neighbors* if nothing but feeds or "still asleep" is noted between them. A waking is *written whole* if it's a range or has a length.

**From the entries to the lanes**

- Each baby's lane and feeds come from all of that baby's entries, and from no other's (facts.stet, chart.stet).
- Before its feeds, a lane is asleep, awake or listed as forgotten in exactly the minutes that pairing.stet and joining.stet say (lane.stet, accounts.stet, night_gaps.stet). Those two files restate the rules above, and take their finer points from the code. So this catches a slip in the code, but not in the rules. The next list checks the rules.
- Its feeds then change exactly the minutes that feeding.stet says, which restates the two rules for feeds (night_feeds.stet).
- No minute is both asleep and awake, and a listed forgotten entry is unknown time (lane.stet).
- No lane holds a minute of sleep twice, and minutes of sleep that follow each other are always one stretch, midnight or not (stretches.stet).
- The fourth lane's sleep is exactly the minutes when all three lanes are asleep, and its known time is exactly the minutes when all three are known (chart.stet). Each lane is given just its sleep to draw, and just its unknown time to hatch (readout.stet).
- The same feed counts once, and none is made up or lost. The feeds that are kept are over 20 minutes apart, and each takes in the accounts that start in the next 20 minutes. It ends at their latest end, and is a dream feed just when one of them says so (feeds.stet).

**What a lane never gets wrong, before its feeds** (promises.stet, and lane.stet for the first)

- No minute of a waking that's written whole is sleep, whatever else was noted. Nor is the minute of a "still awake".
- There's no sleep before the first falling asleep, or after the last waking.
- From a waking that's a time by itself to the next falling asleep, no minute is sleep, whatever else was noted. After any other waking, a minute is only sleep if the next note is another waking, which comes within 20 minutes or is the end of a range.
- Where the notes show that an entry was forgotten, the time is unknown and listed, and is never sleep. That's the time between two neighbors, if it's any of these:
  - over 20 minutes between two fallings asleep, or two wakings, unless both are ends of ranges
  - over 14 hours asleep, over 6 hours awake, or over 3 hours awake between 10 pm and 6 am
  - from a falling asleep to a "still awake"
  - from a "still awake" to a waking, unless both are later notes of one waking
- A long gap at night is never shown as awake, except where a waking is written whole over it. That's a gap between neighbors with over 3 hours from 10 pm to 6 am.
- The time from `up 1am-?` to a neighboring falling asleep is unknown and listed, and so is the time from a neighboring waking to `up ?-2am`. That's unless the known end was also noted with no `?` within 20 minutes, or there's a "still awake" in the minute of the falling asleep.
- A nap that both parents entered is one stretch, from the earlier start to the later end, or to the earlier end if that's a time by itself. The accounts have to overlap, by no more than 14 hours, and be two ranges or agree within 20 minutes at each end.
- A nap that one parent entered is counted in full, and two ranges that meet are one stretch.
- Repeating or reordering lines changes no minute of a lane, as long as they're read at the same times. Nor does writing a sleep, or one of its ends, again on a new line. But where a line stands can change which day or time it's read as.

Those proofs leave out two kinds of case:

- That time is unknown and listed isn't proved where a waking is written whole over it, or where either neighbor is in a minute that has both a waking and a falling asleep. The time of a forgotten entry still isn't sleep there.
- That a sleep is one stretch, and counted in full, is proved only where nothing else is noted in it, no waking is written over it, and there's no third note of its start or its end.

**What feeds never get wrong** (promises.stet)

- While feeds wake them, no feed starts over 20 minutes into a stretch that's shown as her sleep, unless it's a dream feed. Two accounts of a feed count as one, at the earlier start.
- Feeds make no time unknown. They add sleep, or clear a forgotten entry, only in unknown time between two neighboring fallings asleep. Even then, there has to be a feed, other than a dream feed, 1 to 90 minutes before a later falling asleep.
- No feed adds sleep in a waking that's written whole, or from any waking or "still awake" to the next falling asleep.
- No feed changes a lane while feeds don't wake them. Dream feeds never do, and don't change what the other feeds do. This starts from the feeds as they're kept, since calling one account a dream feed makes the other one too.
- Repeating or reordering lines of sleeps and wakings doesn't change what the feeds do, as long as they're read at the same times.

**The figures**

- Every night is listed, its longest sleep is the longest shared stretch that belongs to it, and no stretch belongs to two nights. Its shared and unknown minutes are the true counts (nights.stet).
- A night is only called sure if no longer stretch, of up to a day, could be hiding in its unknown time, counting any recorded stretch that may have gone on through it. It's only called unsure if one could, with at least half of it in the night (nights.stet).
- A night in doubt never counts toward the typical night, the best night or the trend of nights (nights.stet, study.stet). Finding which nights are in doubt is only tested.
- The typical night is the median of the nights that are neither unsure nor in doubt, rounded down. Only a night in doubt can be longer than the best (nights.stet).
- Each night's feeds and rounds are the counts that the rule gives from all three babies' feeds (rounds.stet). The average is the nearest tenth, over just the nights that count toward the typical night (nights.stet).
- Each baby's day is an average of just those of the days in which every minute is known for all three, and there's none only if there's no such day. "Asleep" and "At night" are the nearest minute to what her lane gives, with a half going up (averages.stet).
- Her "Asleep" and "Awake" add up to 24 hours, and "At night" is never more than "Asleep". "Awake" is within half a minute of the average time that her lane shows her awake, so it has no hatched time in it (averages.stet). It can still hold a sleep that nobody noted or that wasn't read, since a short gap shows as awake.
- A baby is picked as sleeping least just when she's 30 minutes or more below both of the others, and her distance is from the nearer one (averages.stet).
- The counts of followed wakings, for each pair and overall, are the counts that the lanes give by the rule for "Followed", and each percentage is the nearest (wakings.stet).
- For any run of days, the nights and wakings are just those days', and "in step" is the share that the rules give (study.stet).
- "Getting better" compares the typical night of the first and last nights that are neither unsure nor in doubt. It's level just when the change is under 30 minutes (study.stet).
- "Converging" compares "in step" over the first and last usable days, which are those with 8 hours known for all three. It's level just when the change is under 5 points. Any other days that lie among them count too, so a few barely noted days can change the answer (study.stet).

**Reading the notes** has only three proofs. The step that places a time or a range never starts it before its date's midnight (placing.stet). Which date that is, and that small hours below an afternoon go to the next morning, are only tested. The step that moves night shifts leaves every entry of a list that starts beside its date where it was (shifts.stet), and moving an entry changes nothing but its times (facts.stet). Telling which lists those are is only tested.

**The rest is only tested:**

- Reading the notes and placing their times, including night shifts, headings, remarks about a parent or that start like a date, which "all" is the babies, "all but", lists of names, denials, amounts and lengths, rough or not, which feeds are dream feeds, dates that can't be read and "still", and that dated lines can come in any order.
- That a waking which is written by its ends, or as a gap between ranges, breaks the sleep, and that accounts which touch are one waking. The code is proved to follow joining.stet there, but only tests say that this is enough.
- That a baby is shown awake through a waking's later notes, and through a long waking at night that's written as a range. The code is proved to follow pairing.stet and joining.stet there too.
- That the order of a feed's accounts doesn't matter, and that the chosen minutes reach the chart and are kept. Lanes with feeds are also compared with a plain version of the two rules, on drawn nights.
- That the minutes where two halves meet are the right ones to leave out of the wakings, and to join across in judging a night. The claims take that rule from the code.
- Which reason and line a forgotten entry is listed with, that the chart's days take in every feed and are no more than it needs, the usual day, and how the days are cut into weeks.
- All that the page words, draws and does, including that it passes the brushed days to each figure. Page tests read the figures, the tables and the drawings back, and compare them with answers worked out by hand. A trackpad's pinch isn't tested, since the test's browser can't send one. A pinch with two fingers is.

Each sample is written out as notes, and has to read back as the sleeps that it came from. Overflow, indexes and a stretch's starting before it ends are checked at run time, wherever the compiler can't rule them out.

## The code

It's all in site/src.

| | |
|-|-|
| Reading notes | pieces, rough, dates, times, words, everyone, exceptions, amounts, dreams, clauses, phrases, denials, placing, facts, wakers, shifts, headings, notes |
| The rules | stretches, clock, accounts, night_gaps, lane, feeds, night_feeds, log, chart, rounds, nights, wakings, habits, averages, study |
| What's proved of them | pairing, joining, feeding, promises, and the lemmas in proofs/ |
| Geometry and words | viewport, frame, readout, verdict, wording |
| State | nursery, camera, brush, switching |
| Views | app, sleep_chart, drawing, night_bars, figures, day_table, rhythms, night_table, gap_list, editor, guide, measured |
| The made-up months | samples |

It uses Stet's look, icons, dialog, tabs, toasts, range slider, data table, code field, gestures and zoom buttons. It leaves `Zoomable`, which magnifies a picture both ways, where this chart zooms only time and then lays itself out afresh. It leaves tooltips, which attach to elements, since a lane is one path and a readout under the chart works for a finger too. It leaves uploads, since notes are pasted.
