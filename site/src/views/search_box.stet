// The search as a reader meets it, with each result marked as fresh or not.
import widgets/combobox { Combobox }
import ../rules/catalog
import ../rules/freshness
import ../rules/search
import ../simulation
import ./inspector { Badge }

pub view SearchBox() {
  var query = ""
  live options =
    search.results(simulation.world.docs.pages, simulation.world.ours.crawler.index, @query)

  <div class="search">
    <h2><label for="search">"Search the docs"</label></h2>
    <Combobox
      id="search"
      placeholder="Try “webhooks” or “python jobs”"
      mode={:auto_highlight}
      no_options="No page has those words."
      text={@query}
      options={@options}
      on.input={@query = value}
      on.pick={simulation.select(value)}
    >
      view row(page) { <Result page={page}/> }
    </Combobox>
  </div>
}

view Result(page: Size) {
  index = simulation.world.ours.crawler.index
  entry = index.entries.get(page) else return

  <div class="result">
    <strong>{simulation.world.docs.pages[page].title}</strong>
    <Badge standing={freshness.standing(simulation.world.docs, index, page)}/>
    <span class="note">{catalog.answer(page, entry.revision)}</span>
  </div>
}
