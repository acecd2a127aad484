// The page, from top to bottom.
import icons { Icon }
import widgets/toasts
import ./day_table { DayTable }
import ./editor
import ./figures { Figures }
import ./gap_list { GapList, UnreadNotice }
import ./night_bars { NightBars }
import ./night_table { NightTable }
import ./nursery
import ./rhythms
import ./samples { Sample }
import ./sleep_chart { SleepChart }
import ./switching
import ./verdict

view Page() {
  <div class="page dark">
    <Masthead/>
    <main>
      <Answer/>
      <UnreadNotice/>
      <div class="board">
        <div class="stack"><SleepChart/><NightBars/></div>
        <Figures/>
      </div>
      <DayTable/>
      <div class="pair"><rhythms.InStep/><rhythms.UsualDay/></div>
      <div class="pair uneven"><NightTable/><GapList/></div>
    </main>
    if editor.is_open { <editor.Editor/> }
    <toasts.ToastList/>
  </div>
}

view Answer() {
  live answer = verdict.verdict_on(nursery.study)

  <hgroup class="answer">
    <h1>{@answer.headline}</h1>
    <p>
      "{@answer.nights} {@answer.rhythms} "
      if nursery.sample is not none { <span class="badge">"Made-up sample"</span> }
    </p>
  </hgroup>
}

view Masthead() {
  <header class="masthead">
    <p class="wordmark"><Icon name={icons.moon_star}/>"Triplet Sleep Chart"</p>
    <select aria-label="Notes to show" value={nursery.sample} on.change={switching.show(value)}>
      if nursery.has_own { <option value="">"Your babies"</option> }
      for sample in Sample.all {
        <option value={sample.name}>"Sample: {sample.title}"</option>
      }
    </select>
    <button class="primary" on.click={editor.open()}>
      <Icon name={icons.notebook_pen}/>
      if nursery.has_own { "Edit your notes" } else { "Paste your notes" }
    </button>
  </header>
}
