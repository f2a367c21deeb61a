// One page close up: what the search says, what's true, and what the crawler has made of it.
import icons { Icon }
import ../rules/belief { Belief }
import ../rules/catalog
import ../rules/clock
import ../rules/freshness { Standing }
import ../rules/index { Entry }
import ../rules/promise { Promise }
import ../rules/wording
import ../simulation

pub view Inspector(page: Size) {
  live facts = simulation.world.docs.pages[page]
  live standing =
    freshness.standing(simulation.world.docs, simulation.world.ours.crawler.index, page)

  <div class="inspector" id="inspector">
    <header>
      <h2>{@facts.title}</h2>
      <Badge standing={@standing}/>
      <p class="note">"{@facts.section.label} · {@facts.searches.with_commas()} searches a day"</p>
    </header>
    if simulation.world.ours.crawler.index.entries.get(page) is some(entry) {
      <Answers page={page} entry={entry}/>
      <Learning page={page} entry={entry} true_rate={@facts.changes_per_day}/>
    }
  </div>
}

pub view Badge(standing: Standing) {
  <span class="standing {standing.name}">{standing.label}</span>
}

view Answers(page: Size, entry: Entry) {
  live revision = simulation.world.docs.revision(page)
  live home = Text(simulation.world.docs.home(page))

  <div class="part">
    <div class="answer" id="indexed">
      <h3>"The search says"</h3>
      <p class.outdated={entry.revision != @revision}>{catalog.answer(page, entry.revision)}</p>
      <p class="address" class.moved={entry.address != @home}>{entry.address}</p>
      <p class="note">"Fetched {clock.span(simulation.world.now - entry.fetched_at)} ago"</p>
    </div>
    <div class="answer" id="actual">
      <h3>"The page says"</h3>
      <p>{catalog.answer(page, @revision)}</p>
      <p class="address">{@home}</p>
    </div>
    <button on.click={simulation.rewrite(page)}><Icon name={icons.pencil}/>"Edit this page"</button>
    <Recrawl page={page}/>
  </div>
}

view Recrawl(page: Size) {
  <div class="recrawl">
    <button on.click={simulation.ask(:page(page))}>
      <Icon name={icons.refresh_cw}/>"Recrawl this page"
    </button>
    <p class="note" id="waiting" role="status">
      if simulation.world.requests.is_waiting(page) { "This page is waiting for a recrawl." }
    </p>
  </div>
}

view Learning(page: Size, entry: Entry, true_rate: F64) {
  <div class="part">
    <h3>"How often does it change?"</h3>
    <Chances belief={entry.belief} true_rate={true_rate}/>
    <dl>
      <dt class="guess">"Crawler's guess"</dt>
      <dd>{wording.pace(entry.belief.rate)}</dd>
      <dt class="truth">"True pace"</dt>
      <dd>{wording.pace(true_rate)}</dd>
      <dt>"Found changed"</dt>
      <dd>"{entry.changes_seen} of {entry.revisits.with_noun("revisit", "revisits")}"</dd>
      <dt>"Suspicion now"</dt>
      <dd>
        {wording.percent(simulation.world.ours.crawler.suspicion(page, simulation.world.now))}
      </dd>
    </dl>
    <NextTurn page={page}/>
  </div>
}

// A bar for each rate that the crawler considers, as tall as it thinks that rate likely.
view Chances(belief: Belief, true_rate: F64) {
  live chances = belief.chances()
  live tallest = @chances.max() else 1.0

  <div role="img" aria-label="How likely the crawler thinks each pace is">
    <div class="bars">
      for i, chance in @chances key i {
        <i style.height="{(100.0 * chance / @tallest).round_to(1)}%"></i>
      }
      <b style.left="{across_bars(true_rate).round_to(1)}%"></b>
    </div>
    <p class="ends note"><span>"Every 256 days"</span><span>"Every 3 hours"</span></p>
  </div>
}

// In percent. The scale runs from the middle of the first bar to the middle of the last.
fn across_bars(rate: F64) -> F64 {
  count = F64(belief.candidates)
  100.0 * (0.5 + belief.position_of(rate) * (count - 1.0)) / count
}

view NextTurn(page: Size) {
  Promise { visits, days } = promise.for_page(simulation.world, page) else return

  <p class="note" id="promise">
    "Even if it's never a priority, it has a turn within {visits.with_noun("visit", "visits")}: {days.with_noun("day", "days")} on this budget."
  </p>
}
