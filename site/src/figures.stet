// The figures for the brushed days.
import ./brush
import ./log { Baby, baby_count }
import ./nights
import ./nursery
import ./wakings { Tally }
import ./wording

// How many minutes later a waking may come, and still count as following another.
var soon = 15

live brushed_nights = nursery.study.nights_in(brush.days)
live brushed_wakings = nursery.study.wakings_in(brush.days)

pub view Figures() {
  <aside class="panel" aria-label="Figures for the brushed nights">
    <hgroup>
      <h2 id="brushed-dates">{wording.dates_of(brush.days)}</h2>
      <p id="brushed-count">
        if brush.is_everything and brush.days.count() > 1 { "All " }
        {brush.days.count().with_noun("night", "nights")}
      </p>
    </hgroup>
    <SharedSleep/>
    <Followers/>
  </aside>
}

view SharedSleep() {
  live typical = nights.typical_minutes(@brushed_nights)
  live best = nights.best(@brushed_nights)
  live left_out = @brushed_nights.count(night => not night.counts())
  live counted_nights = (@brushed_nights.size - @left_out).with_noun("night", "nights")

  <dl>
    <div id="typical" class="lead">
      <dt>
        "Longest shared sleep on a typical night of " <span>{wording.dates_of(brush.days)}</span>
      </dt>
      <dd class="figure">{@typical.map(wording.length) else "Unknown"}</dd>
      <dd>
        "Median of {@counted_nights}"
        if @left_out > 0 { ", leaving out {@left_out} unsure" }
      </dd>
    </div>
    <div id="best">
      <dt>"Best night"</dt>
      if @best is some(night) {
        <dd class="figure">{wording.night(night)}</dd>
        <dd>{wording.full_date(night.day)}</dd>
      } else {
        <dd class="figure">"–"</dd>
      }
    </div>
    <div id="in-step">
      <dt>"In step"</dt>
      <dd class="figure">{wording.percent(nursery.study.in_step(brush.days))}</dd>
      <dd>"of sleep is shared"</dd>
    </div>
    if nursery.study.chart.has_feeds() {
      <div id="rounds" class="wide">
        <dt>"How often you get up to feed"</dt>
        if nights.average_rounds(@brushed_nights) is some(tenths) {
          <dd class="figure">"{wording.tenths(tenths)} rounds a night"</dd>
        } else {
          <dd class="figure">"Unknown"</dd>
        }
        <dd>"Average of {@counted_nights}, from 10 pm to 6 am"</dd>
      </div>
    }
  </dl>
}

view Followers() {
  live overall = wakings.tally_all(@brushed_wakings, @soon)

  <section aria-label="One waking after another">
    <h2>"Does one wake the others?"</h2>
    <p id="followed">
      if @overall.chances == 0 {
        "No waking was noted while a sibling slept and neither sibling was unknown."
      } else {
        <span class="figure">{wording.percent(@overall.percent())}</span>
        " of wakings beside a sleeping sibling were soon followed by another: "
        "{@overall.followed.with_commas()} of {@overall.chances.with_commas()}."
      }
    </p>
    <ul id="pairs">
      for leader in 0..baby_count {
        for follower in 0..baby_count if follower != leader {
          <Pair
            leader={leader}
            follower={follower}
            tally={wakings.tally_pair(@brushed_wakings, leader, follower, @soon)}
          />
        }
      }
    </ul>
    <label>
      "Soon means within"
      <select value={edit @soon}>
        for minutes in [5, 10, 15, 30] { <option value="{minutes}">"{minutes} minutes"</option> }
      </select>
    </label>
    <small>"Following isn't proof of causing. Babies on one routine also wake together."</small>
  </section>
}

view Pair(leader: Baby, follower: Baby, tally: Tally) {
  <li>
    <span class="who">
      <b class="lane-{leader}">{nursery.name_of(leader)}</b>
      ", then "
      <b class="lane-{follower}">{nursery.name_of(follower)}</b>
    </span>
    <small>"{tally.followed} of {tally.chances}"</small>
    <span class="share">{wording.percent(tally.percent())}</span>
    <span class="meter lane-{leader}"><span style.width="{tally.percent() else 0}%"></span></span>
  </li>
}
