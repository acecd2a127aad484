// Says in words what's at a spot of the chart.
import ./chart { Chart, Sleeper }
import ./frame { Spot }
import ./lane { State }
import ./stretches { Span, Stretches }
import ./wording

pub data Readout { lane: Int, span: Span, title: Text, detail: Text }

// The stretches that one of the four lanes draws as sleep.
pub fn asleep_in(chart: Chart, lane: Int) -> Stretches {
  claim every minute: Int {
    result.has(minute) == (state_in(chart, lane, minute) == :asleep)
  }

  chart.babies.get(lane)?.lane.asleep else chart.shared
}

// The stretches that it hatches.
pub fn unknown_in(chart: Chart, lane: Int) -> Stretches {
  claim every minute: Int {
    result.has(minute)
      == (chart.days.span().has(minute) and state_in(chart, lane, minute) == :unknown)
  }

  (chart.babies.get(lane)?.lane.known() else chart.known).gaps_in(chart.days.span())
}

// A baby's lane shows that baby, and the fourth shows all three.
spec fn state_in(chart: Chart, lane: Int, minute: Int) -> State {
  shown = if 0 <= lane < 3 { chart.babies[lane..lane + 1] } else { chart.babies[..] }
  if every baby in shown { baby.lane.asleep.has(minute) } { return :asleep }
  if every baby in shown { baby.lane.asleep.has(minute) or baby.lane.awake.has(minute) } {
    :awake
  } else {
    :unknown
  }
}

pub fn read_at(chart: Chart, spot: Spot) -> Readout? {
  baby: read Sleeper? = chart.babies.get(spot.lane)
  state = baby?.lane.state(spot.minute) else chart.state(spot.minute)
  (asleep, unknown) = (asleep_in(chart, spot.lane), unknown_in(chart, spot.lane))
  span = try match state {
    :asleep => asleep.around(spot.minute)
    :unknown => unknown.around(spot.minute)
    :awake => asleep.union(unknown).gaps_in(chart.days.span()).around(spot.minute)
  }

  Readout {
    lane: spot.lane,
    span,
    title: "{title(baby?.name, state)} for {wording.length(span.length())}",
    detail: wording.from_to(span),
  }
}

fn title(name: Text?, state: State) -> Text {
  match (name, state) {
    (some(baby), :asleep) => "{baby} asleep"
    (some(baby), :awake) => "{baby} awake"
    (some(baby), :unknown) => "{baby} unknown"
    (none, :asleep) => "All three asleep"
    (none, :awake) => "Someone awake"
    (none, :unknown) => "Unknown"
  }
}
