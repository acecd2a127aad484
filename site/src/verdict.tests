import ./helpers { at, chart_of_sleeps }

// All three sleep from 7 pm for each night's minutes. In the daytime Ada naps alone.
fn verdict_for(nights: [Int], naps: [Int]) -> Verdict {
  var all = List<(Int, Int)>(), ada = List<(Int, Int)>()
  for day, minutes in nights {
    start = 24 * day
    all.extend([(at(start + 8), at(start + 9)), (at(start + 14), at(start + 15))])
    all.push((at(start + 19), at(start + 19, minutes)))
    ada.push((at(start + 10), at(start + 10, naps[day])))
  }

  verdict_on(Study.of(chart_of_sleeps([all + ada, all, all])))
}

const lead =
  "In the latest nights (3 Jan – 4 Jan), the longest that all three sleep at once is typically"

test "the headline is about the nights, and 30 minutes is the least that it calls a change" {
  (minutes, headline, figures) = each(
    (630, "Yes, it's getting better.", "10h 30m, up from"),
    (629, "It's holding steady.", "10h 29m, much like the"),
    (571, "It's holding steady.", "9h 31m, much like the"),
    (570, "It's harder than it was.", "9h 30m, down from"),
  )

  expect verdict_for([600, 600, minutes, minutes], [10, 10, 10, 10]) == Verdict {
    headline,
    nights: "{lead} {figures} 10h 00m in the first (1 Jan – 2 Jan).",
    rhythms: "Their rhythms are about as close as they were.",
  }
}

test "the rhythms can change while the nights don't" {
  (early, late, rhythms) =
    each((180, 10, "Their rhythms are converging."), (10, 180, "Their rhythms are drifting apart."))

  verdict = verdict_for([600, 600, 600, 600], [early, early, late, late])
  expect verdict.headline == "It's holding steady." and verdict.rhythms == rhythms
}

test "three nights are too few to tell" {
  expect verdict_for([540, 600, 660], [180, 60, 10]) == Verdict {
    headline: "It's too early to tell.",
    nights: "A trend needs four nights that are noted well enough to be sure of.",
    rhythms: "",
  }
}
