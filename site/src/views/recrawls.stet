// Asking for a recrawl, and the requests that are open or have finished.
import ../rules/catalog { Section }
import ../rules/clock
import ../rules/deadline
import ../rules/requests { Request, Scope }
import ../simulation
import ./section_select { SectionSelect }

pub view Recrawls() {
  <section class="panel" aria-label="Recrawls">
    <Asking/>
    <Open/>
    <Finished/>
  </section>
}

view Asking() {
  var section = Section.guides

  <div class="part">
    <h2>"Ask for a recrawl"</h2>
    <SectionSelect aria-label="Section to recrawl" section={edit @section}/>
    <button on.click={simulation.ask(:section(@section))}>"Recrawl {@section.label}"</button>
    <button on.click={simulation.ask(:site)}>"Recrawl the whole site"</button>
    <p class="note">
      "Requests take two visits in five, so a needless one takes visits from busier pages."
    </p>
  </div>
}

view Open() {
  live open = simulation.world.requests.open

  // It takes the focus when a request that had it is canceled or finishes.
  <div class="part" id="open" role="group" aria-labelledby="open-title" tabindex="-1">
    <h3 id="open-title">"Open requests"</h3>
    if @open.is_empty() {
      <p class="note">"No page is waiting."</p>
    } else {
      <ul>
        for scope, request in @open { <Row scope={scope} request={request}/> }
      </ul>
      <p class="note">
        "A time holds unless you lower the budget, make another request or move a section."
      </p>
    }
  </div>
}

view Row(scope: Scope, request: Request) {
  <li>
    <div>
      <p>{progress(scope, request.fetched(), request.size, request.changed)}</p>
      <progress aria-hidden="true" value={request.fetched()} max={request.size}></progress>
      <p class="note">"Done by {clock.stamp(deadline.done_by(simulation.world, request))}"</p>
    </div>
    <button
      class="small"
      aria-label="Cancel the recrawl of {simulation.name_of(scope)}"
      on.click={simulation.cancel(scope)}
    >
      "Cancel"
    </button>
  </li>
}

view Finished() {
  live finished = simulation.world.requests.finished

  <div class="part" id="finished" role="group" aria-labelledby="finished-title">
    <h3 id="finished-title">"Finished requests"</h3>
    if @finished.is_empty() {
      <p class="note">"None has finished yet."</p>
    } else {
      <ul>
        for i, done in @finished key i {
          <li>
            <div>
              <p>{progress(done.scope, done.size, done.size, done.changed)}</p>
              <p class="note">"Finished {clock.stamp(done.at)}"</p>
            </div>
          </li>
        }
      </ul>
    }
  </div>
}

fn progress(scope: Scope, fetched: Int, size: Int, changed: Int) -> Text {
  name = if scope == :site { "Whole site" } else { simulation.name_of(scope) }
  "{name}: {fetched.with_commas()} of {size.with_commas()} fetched, {changed.with_commas()} had changed"
}
