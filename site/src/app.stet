// A console over a documentation crawler. The rules are in rules/, the state is in simulation.stet,
// and the parts of the screen are in views/.
import widgets/dialog
import widgets/tooltips
import ./views/score { Score }
import ./views/site_map { SiteMap }
import ./views/top_bar { TopBar }

view Page() {
  <main class="console dark">
    <TopBar/>
    <Score/>
    <SiteMap/>
    <dialog.ConfirmDialog/>
    <tooltips.Tooltips/>
  </main>
}
