// The time by which a request will be done. This looks at the site to see which pages have moved,
// so it's only for the console, and never for a crawler.
import ./clock { minute, tick }
import ./crawl { Crawl }
import ./pacer { spendable }
import ./requests { Request, Requests, Scope, Wait }
import ./world { World }

part proofs/deadline

// It's rounded up to the minute, which is all that the clock shows.
pub fn done_by(world: World, request: Request) -> Int {
  claim if request.waiting.max() is some(last) {
    (result - world.now) * spendable(world.budget) >= tick * credit_to_reach(world, last)
  }

  time = world.ours.time_after_requested(visits_needed(world, request), world.now, world.budget)
  prove if request.waiting.max() is some(last) {
    (time - world.now) * spendable(world.budget) >= tick * credit_to_reach(world, last)
  }

  rounded = time.ceil_div(minute) * minute
  prove (rounded - time) * spendable(world.budget) >= 0
  rounded
}

// The requested visits that it takes to fetch each page in line, as far as the request's last. That
// page's place is the one that this request gave it, since another that's ahead may be canceled.
fn visits_needed(world: World, request: Request) -> Int {
  claim if request.waiting.max() is some(last) {
    result == cost_ahead(world.ours, world.requests, world.docs.homes(), last)
  }

  last = request.waiting.max() else return 0
  var visits = List.filled(world.docs.pages.size, 0)
  for _, other in world.requests.open {
    invariant visits.size == world.docs.pages.size and every page, count in visits {
      is_seen = any scope, seen in world.requests.open {
        not _rest.has(scope) and seen.has_ahead(page, last)
      }

      count == if is_seen { world.ours.cost(page, world.docs.homes()) } else { 0 }
    }

    spec earlier = visits
    for i, wait in other.waiting {
      invariant visits.size == earlier.size and every page, count in visits {
        is_seen = any j in 0..i { other.waiting[j].page == page and other.waiting[j] <= last }
        count == if is_seen { world.ours.cost(page, world.docs.homes()) } else { earlier[page] }
      }

      if wait <= last { visits[wait.page] = visits_to_fetch(world, wait.page) }
    }
  }

  prove visits == costs_ahead(world.ours, world.requests, world.docs.homes(), last)
  visits.sum()
}

// A page that has moved costs one more, to find the redirect.
fn visits_to_fetch(world: World, page: Size) -> Int {
  claim result == world.ours.cost(page, world.docs.homes())

  if world.ours.crawler.address_for(page) == world.docs.home(page) { 1 } else { 2 }
}
