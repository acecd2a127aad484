// The entries that seem to have been forgotten, and the lines that couldn't be read.
import ./brush
import ./camera
import ./editor
import ./lane { Gap }
import ./log { Baby, baby_count }
import ./nursery
import ./wording

fn brushed_gaps() -> List<(Baby, Gap)> {
  var found = List<(Baby, Gap)>()
  for baby in 0..baby_count {
    for gap in nursery.study.chart.babies[baby].lane.gaps {
      if gap.span.overlap(brush.days.span()) > 0 { found.push((baby, gap)) }
    }
  }

  found.sorted_by(((_, gap)) => gap.span.from)
}

pub view GapList() {
  live gaps = brushed_gaps()

  <section class="panel" id="gaps">
    <hgroup>
      <h2>"Forgotten entries ({@gaps.size})"</h2>
      <p>"These times are unknown, so they count as neither asleep nor awake."</p>
    </hgroup>
    if @gaps.is_empty() {
      <p class="empty">"Nothing seems to be missing from these days."</p>
    } else {
      <ul class="scrolling">
        for i, (baby, gap) in @gaps key i row_height 56 { <GapRow baby={baby} gap={gap}/> }
      </ul>
    }
  </section>
}

view GapRow(baby: Baby, gap: Gap) {
  live name = nursery.name_of(baby)
  live which = "{@name}'s gap from {wording.moment(gap.span.from)}"

  <li>
    <p>
      <b class="lane-{baby}">{@name}</b>
      " {gap.reason.description} "
      <small>{wording.from_to(gap.span)}</small>
    </p>
    <button class="ghost small" aria-label="Show {@which}" on.click={camera.show(gap.span.from)}>
      "Show"
    </button>
    if nursery.sample is none {
      <button class="small" aria-label="Mend {@which}" on.click={editor.open_at(gap.line)}>
        "Mend"
      </button>
    }
  </li>
}

pub view UnreadNotice() {
  live count = nursery.own_notes.problems.size

  if nursery.sample is none and @count > 0 {
    <p class="alert warning" id="unread">
      <span>
        "The chart leaves out {@count.with_noun("line", "lines")} of your notes that couldn't be read. "
        <button class="link" on.click={editor.open()}>"See why"</button>
      </span>
    </p>
  }
}
