// The time by which a request will be done. This looks at the site to see which pages have moved,
// so it's only for the console, and never for a crawler.
import ./clock { minute }
import ./requests { Request }
import ./world { World }

// It's rounded up to the minute, which is all that the clock shows.
pub fn done_by(world: World, request: Request) -> Int {
  time = world.ours.time_after_requested(visits_needed(world, request), world.now, world.budget)
  time.ceil_div(minute) * minute
}

// The requested visits that it takes to fetch each page in line, as far as the request's last. That
// page's place is the one that this request gave it, since another that's ahead may be canceled.
fn visits_needed(world: World, request: Request) -> Int {
  last = request.waiting.max() else return 0
  var visits = List.filled(world.docs.pages.size, 0)
  for _, other in world.requests.open {
    for wait in other.waiting {
      if wait <= last { visits[wait.page] = visits_to_fetch(world, wait.page) }
    }
  }

  visits.sum()
}

// A page that has moved costs one more, to find the redirect.
fn visits_to_fetch(world: World, page: Size) -> Int {
  if world.ours.crawler.address_for(page) == world.docs.home(page) { 1 } else { 2 }
}
