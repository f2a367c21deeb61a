// A console over a documentation crawler. The rules are in rules/, the state is in simulation.stet,
// and the parts of the screen are in views/.
import widgets/dialog
import widgets/toasts
import widgets/tooltips
import ./commands
import ./rules/crawl { Crawl }
import ./rules/docs { Docs }
import ./rules/world { World }
import ./simulation
import ./views/desk { Desk }
import ./views/guide { Guide }
import ./views/inspector { Inspector }
import ./views/records { Records }
import ./views/recrawls { Recrawls }
import ./views/score { Score }
import ./views/search_box { SearchBox }
import ./views/site_map { SiteMap }
import ./views/spending { Spending }
import ./views/top_bar { TopBar }

// No handler can reach the site or run a crawler except through the world's own clock.
claim never uses Docs.fetch except [Crawl.advance]
claim never uses Crawl.advance except [World.advance, World.new]

// A new world wipes the record of visits, so one is only made at first, or once the maintainer has
// agreed to start over.
claim never uses World.new except [simulation.opening_world, simulation.start_over]
claim before simulation.start_over() { dialog.confirm returned true }

view Page() {
  <main class="console dark" on.keydown={commands.press(event)}>
    <TopBar/>
    <Score/>
    <SiteMap/>
    <Desk/>
    <div class="reader">
      <section class="panel" aria-label="One page, close up">
        <SearchBox/>
        <Inspector page={simulation.selected}/>
      </section>
      <Spending/>
    </div>
    <Recrawls/>
    <Records/>
    if commands.is_guide_open { <Guide/> }
    <dialog.ConfirmDialog/>
    <toasts.ToastList/>
    <tooltips.Tooltips/>
  </main>
}
