// The page, from top to bottom.
import icons { Icon }
import ./brush
import ./camera
import ./night_bars { NightBars }
import ./nursery
import ./samples { Sample }
import ./sleep_chart { SleepChart }

view Page() {
  <div class="page dark">
    <Masthead/>
    <main>
      <SleepChart/>
      <NightBars/>
    </main>
  </div>
}

view Masthead() {
  <header class="masthead">
    <p class="wordmark"><Icon name={icons.moon_star}/>"Triplet Sleep Chart"</p>
    <select
      aria-label="Notes to show"
      value={nursery.sample}
      on.change={
        nursery.show_sample(value)
        brush.clear()
        camera.reset()
      }
    >
      for sample in Sample.all {
        <option value={sample.name}>"Sample: {sample.title}"</option>
      }
    </select>
  </header>
}
