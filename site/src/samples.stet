// Made-up months of three babies, written out as notes so that they're read as a parent's would be.
import math
import random { Rng }
import ./clock { day, hour }
import ./dates
import ./log { baby_count }
import ./stretches { Span, Stretches }
import ./wording

pub table Sample | title: Str         | names: [Str; 3]         | weeks: Int | first_day: Int {
  settling       | "Finding a rhythm" | ["Ada", "Ben", "Cleo"]  | 16         | 20_703
  night_owl      | "One night owl"    | ["Ivy", "Leo", "Milo"]  | 12         | 20_612
  rough_patch    | "A rough patch"    | ["Noor", "Omar", "Pia"] | 9          | 20_514
}

// How settled a baby is, from 0 for a newborn to 1, when `progress` of the sample has gone by.
fn Sample.settled(self, baby: Int, progress: F64) -> F64 {
  match self {
    :settling => (progress * 1.2 - 0.06 * F64(baby)).clamp(0.0, 0.97)
    :night_owl => if baby == 2 { 0.15 } else { min(0.15 + progress * 1.2, 0.97) }
    :rough_patch => 0.9 - 0.5 * ((progress - 0.5) * 4.0).clamp(0.0, 1.0)
  }
}

// A time awake in the routine that the babies grow into. It's dropped at around `outgrown_at`.
data Spell { start: Int, newborn_minutes: F64, settled_minutes: F64, outgrown_at: F64 = 9.0 }

const routine: List<Spell> = [
  Spell { start: 6 * hour + 20, newborn_minutes: 65.0, settled_minutes: 155.0 },
  Spell { start: 10 * hour, newborn_minutes: 75.0, settled_minutes: 145.0 },
  Spell { start: 14 * hour, newborn_minutes: 80.0, settled_minutes: 125.0 },
  Spell { start: 16 * hour + 50, newborn_minutes: 90.0, settled_minutes: 155.0 },
  Spell { start: 20 * hour, newborn_minutes: 60.0, settled_minutes: 15.0, outgrown_at: 0.3 },
  Spell { start: 22 * hour + 40, newborn_minutes: 55.0, settled_minutes: 20.0, outgrown_at: 0.75 },
  Spell { start: 25 * hour + 10, newborn_minutes: 50.0, settled_minutes: 20.0, outgrown_at: 0.5 },
  Spell { start: 27 * hour + 30, newborn_minutes: 50.0, settled_minutes: 20.0, outgrown_at: 1.0 },
]

// The chance that the row's baby wakes the column's.
const rouses: [[F64; 3]; 3] = [[0.0, 0.1, 0.04], [0.12, 0.0, 0.08], [0.2, 0.42, 0.0]]

fn Sample.span(self) -> Span {
  clock.Days.between(@first_day, @first_day + 7 * @weeks - 1).span()
}

// When each baby really slept.
fn Sample.sleeps(self) -> List<Stretches> {
  var rng = random.new(@first_day), awake = List.filled(baby_count, List<Span>())
  for number in -1..=7 * @weeks {
    for baby in 0..baby_count {
      settled = @settled(baby, F64(number) / F64(7 * @weeks))
      for spell in spells_of_day(@first_day + number, baby, settled, edit rng) {
        awake[baby].push(spell)
        for other in 0..baby_count {
          if not rng.chance(rouses[baby][other] * (1.2 - 0.7 * settled)) { continue }
          from = spell.from + rng.between(2, 14)
          awake[other].push(Span { from, to: from + rng.between(12, 35) })
        }
      }
    }
  }

  awake.map(spans => {
    Stretches.of(Stretches.of(spans).gaps_in(@span()).spans.filter(span => span.length() >= 25))
  })
}

// An unsettled baby's whole day drifts from week to week, and each time in it is ragged too.
fn spells_of_day(number: Int, baby: Int, settled: F64, edit rng: Rng) -> List<Span> {
  wildness = 1.0 - settled
  drift = wildness * 105.0 * (F64(number) / 5.5 + F64(baby) * math.tau / 3.0).sin()
  var spells = List<Span>()
  for spell in routine {
    if settled + 0.13 * rng.normal() > spell.outgrown_at { continue }
    from =
      number * day + spell.start + whole_minutes(drift + (7.0 + 20.0 * wildness) * rng.normal())
    usual = spell.newborn_minutes * wildness + spell.settled_minutes * settled
    spells.push(Span { from, to: from + max(10, whole_minutes(usual + 8.0 * rng.normal())) })
  }

  spells
}

fn whole_minutes(minutes: F64) -> Int { minutes.round().to_int_clamped(-day, day) }

// The notes have the usual faults: some sleeps are in them twice, and some have lost an end.
pub fn Sample.notes(self) -> Text {
  var rng = random.new(@weeks), lines = List<(Int, Text)>()
  for baby, slept in @sleeps() {
    name = @names[baby]
    for i, sleep in slept.spans {
      lines.push((sleep.from, entry(name, sleep, edit rng)))
      fed_at = sleep.to + rng.between(3, 9)
      if slept.spans.get(i + 1) is some(next) and next.from - sleep.to > 30 {
        lines.push((fed_at, "{name} fed {wording.time_of_day(fed_at)} {10 * rng.between(8, 16)}ml"))
      }
    }
  }

  var text = "Babies: {@names.join(", ")}\n", heading: Int? = none
  for (at, line) in lines.sorted_by(it => it.0) {
    if heading != clock.day_of(at) { text.add("\n{dates.date_of(clock.day_of(at))}\n") }
    heading = clock.day_of(at)
    text.add("{line}\n")
  }

  text
}

fn entry(name: Str, sleep: Span, edit rng: Rng) -> Text {
  (from, to) = (wording.time_of_day(sleep.from), wording.time_of_day(sleep.to))
  if rng.chance(0.006) { return "{name} {from}-?" }
  if not rng.chance(0.04) { return "{name} {from}-{to}" }
  later = wording.time_of_day(sleep.from + rng.between(0, 8))
  "Mum: {name} {from}-{to}\nDad: {name} asleep {later}, woke {to}"
}
