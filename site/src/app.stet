// The page, from top to bottom.
import icons { Icon }
import widgets/toasts
import ./editor
import ./night_bars { NightBars }
import ./nursery
import ./samples { Sample }
import ./sleep_chart { SleepChart }
import ./switching

view Page() {
  <div class="page dark">
    <Masthead/>
    <main>
      <SleepChart/>
      <NightBars/>
    </main>
    if editor.is_open { <editor.Editor/> }
    <toasts.ToastList/>
  </div>
}

view Masthead() {
  <header class="masthead">
    <p class="wordmark"><Icon name={icons.moon_star}/>"Triplet Sleep Chart"</p>
    <select aria-label="Notes to show" value={nursery.sample} on.change={switching.show(value)}>
      if nursery.has_own { <option value="">"Your babies"</option> }
      for sample in Sample.all {
        <option value={sample.name}>"Sample: {sample.title}"</option>
      }
    </select>
    <button class="primary" on.click={editor.open()}>
      <Icon name={icons.notebook_pen}/>
      if nursery.has_own { "Edit your notes" } else { "Paste your notes" }
    </button>
  </header>
}
