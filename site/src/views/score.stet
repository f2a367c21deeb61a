// The figure that the maintainer is watching, beside the old crawler's.
import ../rules/wording
import ../simulation
import ./chart { Chart }

pub view Score() {
  <section class="panel" aria-labelledby="score-title">
    <div class="figures">
      <h2 id="score-title">"Searches that return something outdated"</h2>
      <dl>
        <div class="ours">
          <dt>"Your crawler"</dt>
          <dd id="our-share">{wording.percent(simulation.ours.share())}</dd>
        </div>
        <div class="rival">
          <dt>"Old crawler, same budget"</dt>
          <dd id="rival-share">{wording.percent(simulation.rival.share())}</dd>
        </div>
      </dl>
      <p class="note" id="verdict">
        {verdict(simulation.rival.outdated - simulation.ours.outdated)}
      </p>
    </div>
    <Chart/>
  </section>
}

fn verdict(spared: Int) -> Text {
  if spared == 0 { return "The two are level." }
  noun = if spared > 0 { "fewer bad result" } else { "more bad result" }
  "{spared.abs().with_noun(noun)} a day."
}

expect [1, -1].map(verdict) == ["1 fewer bad result a day.", "1 more bad result a day."]

expect [1200, 0, -3].map(verdict)
  == ["1,200 fewer bad results a day.", "The two are level.", "3 more bad results a day."]
