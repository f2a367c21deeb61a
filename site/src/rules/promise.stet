// How long a page can have to wait for its turn, as the inspector tells the maintainer.
import ./clock { day, hour }
import ./pacer { spendable }
import ./world { World }

pub data Promise { visits: Int, days: Int }

// The longest that our crawler can take to fetch the address that the search has for the page.
pub fn for_page(world: World, page: Size) -> Promise? {
  claim (result is none) == (world.ours.crawler.index.entries.get(page) is none)

  frontier = world.ours.crawler.frontier
  entry = try world.ours.crawler.index.entries.get(page)
  visits = frontier.longest_wait(try frontier.id_of(entry.address)) + 1
  Promise { visits, days: visits.ceil_div(day / hour * spendable(world.budget)) }
}

// Whatever is done to the world, the turn has come by the time that the visits have been made. It
// has also come once the days have passed, unless the budget was lowered meanwhile. An address that
// was already known to redirect may be retired first, but only once its page has been fetched.
pub proof fn is_kept(before: World, after: World, page: Size, per_hour: Int, may_retire: Bool) {
  require per_hour > 0, after.follows(before, per_hour, may_retire)
  claim if for_page(before, page) returns some(promise) {
    address = before.ours.crawler.index.entries[page].address
    visits = after.ours.visit_times().size - before.ours.visit_times().size
    is_due = visits >= promise.visits
      or per_hour >= spendable(before.budget) and after.now - before.now >= promise.days * day
    is_fetched_instead = may_retire
      and before.ours.crawler.frontier.id_of(address) is some(id)
      and before.ours.crawler.frontier.redirect_of(id) is not none
      and before.now < after.ours.crawler.index.entries[page].fetched_at <= after.now
    if is_due and not is_fetched_instead {
      any known in after.ours.crawler.frontier.known {
        known.address == address
          and known.last_visit is some(time)
          and before.now < time <= after.now
      }
    }
  }
}
