// What each crawler's visits of the last day came to.
import ../rules/crawl { Crawl }
import ../simulation

pub view Spending() {
  <section class="panel" aria-labelledby="spending-title">
    <h2 id="spending-title">"What the last day's visits found"</h2>
    <Bar id="our-visits" label="Yours" crawl={simulation.world.ours}/>
    <Bar id="rival-visits" label="Old" crawl={simulation.world.rival}/>
    <p class="note">"A detour is a redirect or a duplicate."</p>
  </section>
}

view Bar(label: Str, crawl: Crawl, ...div) {
  live fixes = crawl.log.count(visit => visit.finding is :changed | :relocated | :added)
  live unchanged = crawl.log.count(visit => visit.finding == :unchanged)
  live detours = crawl.log.size - @fixes - @unchanged

  <div class="crawl" ...>
    <h3>{label}</h3>
    <div class="bar" aria-hidden="true">
      <i class="fixes" style.flex-grow={@fixes}></i>
      <i class="unchanged" style.flex-grow={@unchanged}></i>
      <i class="detours" style.flex-grow={@detours}></i>
    </div>
    <p class="counts">
      <span class="fixes">{@fixes.with_noun("fix", "fixes")}</span>
      <span class="unchanged">"{@unchanged.with_commas()} unchanged"</span>
      <span class="detours">{@detours.with_noun("detour", "detours")}</span>
    </p>
  </div>
}
