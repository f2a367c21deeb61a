// Explains the console.
import icons { Icon }
import widgets/dialog { Dialog }
import widgets/shortcuts
import ../commands
import ../rules/pacer { crawl_delay }
import ../rules/rota { fair_every, request_turns }

pub view Guide() {
  <Dialog class="guide" aria-labelledby="guide-title" on.close={commands.show_guide(false)}>
    <header>
      <h2 id="guide-title">"How it works"</h2>
      <button class="ghost icon" aria-label="Close" on.click={commands.show_guide(false)}>
        <Icon name={icons.x}/>
      </button>
    </header>
    <p>
      "You maintain the manual for Halyard, a made-up hosting service, and readers say that its search shows old answers. "
      "The old crawler went round every address in order. On day 1 yours takes over, with the same budget."
    </p>
    <p>
      "A visit tells it only whether a page has changed since the last one. From that it works out each page's pace, "
      "and goes wherever a visit would spare the most readers an outdated result."
    </p>
    <h3>"Asking for a recrawl"</h3>
    <p>
      "If you know where to look, ask for a section or the whole site above the tables, or press Recrawl this page. "
      "Each page then waits until it's next fetched, changed or not, and {request_turns} visits in every {fair_every} go to those that wait: single pages first, and then the most searched. "
      "They come out of the budget, so a needless request takes visits from busier pages."
    </p>
    <p>
      "A request is done by the time that it shows, unless you then lower the budget, make another request or move a section. "
      "You can cancel it, and asking again starts it afresh."
    </p>
    <h3>"Retiring old addresses"</h3>
    <p>
      "When a section moves, its old addresses only redirect, but they still take their turns. "
      "Turn on Retire old addresses, and each gets no more visits once the crawler has found its redirect and followed it, even if that was earlier. "
      "If a page moves back, its address returns when the crawler finds that out. Turn the switch off, and they all do."
    </p>
    <h3>"What always holds"</h3>
    <ul>
      <li>"Visits are at least {crawl_delay} seconds apart, whatever the budget."</li>
      <li>"The crawler knows of a change only after fetching the page."</li>
      <li>
        "At least one visit in {fair_every} goes to the address that has waited longest, so every page outside an excluded family gets another turn."
      </li>
      <li>"Addresses that lead to one page make one search entry."</li>
    </ul>
    <h3>"Things to try"</h3>
    <ul>
      <li>"Publish a major release, and watch the large tiles heal first."</li>
      <li>
        "Pause, edit a page, and search for it. Then play slowly until the crawler finds out."
      </li>
      <li>"Run fast for a month, and flip between the learned pace and the true one."</li>
      <li>"Find the smallest budget that keeps outdated searches under 5%."</li>
    </ul>
    <h3>"Keys"</h3>
    <shortcuts.Sheet commands={commands.list}/>
    <p>"On the chart, ← and → read each hour, and Tab goes from flag to flag."</p>
  </Dialog>
}
