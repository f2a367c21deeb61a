// The crawler: what it visits next, and what it makes of the reply. It never sees the site itself.
import ./belief
import ./clock
import ./frontier { Frontier }
import ./habits { Habits }
import ./index { Finding, Index }
import ./redirects { Leads }
import ./requests { Requests, no_requests }
import ./rota { request_turns }
import ./web { Fetched, Reply }

part proofs/crawler

// At most one turn in this many goes to an address just because it has never been tried.
const explore_every = 4

// Finding a page's new address is valued at this many days of its searches. Much more, and a large
// move would draw the crawler away from every other page.
const days_saved_by_a_move = 1.0

pub table Reason | label: Str {
  promising      | "Most worth a look"
  waited_longest | "Waited longest"
  redirected     | "Following a redirect"
  untried        | "Never tried"
  requested      | "Requested"
}

pub data Choice { id: Int, reason: Reason }

pub type Crawler {
  pub readonly frontier: Frontier,
  pub readonly index: Index,
  // How many searches a day end at each page, from the search box's own log.
  searches: List<F64>,
  pub readonly leads: Leads,
  // Pages whose neighbors have turned up at new addresses. That's a guess, and changes no entry.
  pub readonly likely_moved: Set<Size>,
  turns: Int,
}
  // Turns: no search entry is ever cut off from further visits by the exclusion of a family.
  claim every _, entry in @index.entries { @frontier.protects(entry.address) }
  claim every _, address in @leads.forwarded { @frontier.protects(address) }
  // Retiring: no address is ever retired while a page's turn or a request may go to it.
  claim every _, entry in @index.entries { not @frontier.is_retirable(entry.address) }
  claim every _, address in @leads.forwarded { not @frontier.is_retirable(address) }

pub fn Crawler.new(sitemap: [Text], take searches: List<F64>) -> Crawler {
  claim result.index.entries.is_empty() and result.leads.forwarded.is_empty()
  claim every known in result.frontier.known { known.last_visit is none }

  var frontier = Frontier()
  for address in sitemap { _ = frontier.add(address) }
  Crawler { frontier, index: Index(), searches, leads: Leads(), likely_moved: Set(), turns: 0 }
}

// The address that a request for this page is served at.
pub fn Crawler.address_for(self, page: Size) -> Str? {
  if @leads.forwarded.get(page) is some(address) { return address }
  (try @index.entries.get(page)).address
}

// Picks the address to visit now. It's none only if no address is open.
pub fn Crawler.choose(
  edit self,
  now: Int,
  habits: Habits,
  requests: Requests = no_requests,
) -> Choice? {
  claim identical(@index, old @index) and identical(@leads.forwarded, old @leads.forwarded)
  claim @frontier.took_turn(old @frontier, result?.id, habits)
  claim @frontier.stamped(old @frontier, result?.id, now)
  claim @frontier.kept_redirects(old @frontier)

  // Share: while any page waits, 2 turns in each round of 5 go to the first in line, and no others.
  // The figures are written out, so that the share doesn't come from the code that keeps to it.
  claim if requests.next() is some(first) and @index.entries.has(first.page) {
    result is some(choice)
      and @frontier.since_fair() == (old @frontier.since_fair() + 1) % 5
      and (choice.reason == :requested) == (old @frontier.since_fair() < 2)
      and if choice.reason == :requested {
        @frontier.known[choice.id].address == @address_for(first.page)
      }
  }

  claim if requests.open.is_empty() { result?.reason != :requested }

  favorite = @favorite(now, habits, requests)
  is_asked = not requests.open.is_empty()
  turn = try @frontier.take_turn(favorite?.id, habits, now, keeps_round: is_asked)
  @turns += 1
  @leads.note_visit(@frontier.known[turn.id].address)
  if turn.is_favorite { favorite } else { Choice { id: turn.id, reason: :waited_longest } }
}

fn Crawler.favorite(self, now: Int, habits: Habits, requests: Requests) -> Choice? {
  if @frontier.since_fair() < request_turns and requests.next() is some(wait) {
    return Choice { id: try @frontier.id_of(try @address_for(wait.page)), reason: :requested }
  }

  if @leads.next(requests) is some(address) {
    return Choice { id: try @frontier.id_of(address), reason: :redirected }
  }

  if not habits.has(:learns_rates) and not habits.has(:weighs_readers) { return none }

  // A forwarded page's new address has never been tried, but it's left to the page's request.
  if @turns % explore_every == 0
      and @frontier.first_unvisited(habits) is some(id)
      and not @leads.forwards_to(@frontier.known[id].address) {
    return Choice { id, reason: :untried }
  }

  page = try @most_promising(now, habits)
  Choice { id: try @frontier.id_of(@index.entries[page].address), reason: :promising }
}

// This passes over a forwarded page, since a visit to its listed address would only find the same
// redirect again.
fn Crawler.most_promising(self, now: Int, habits: Habits) -> Size? {
  var best: Size? = none, best_worth = 0.0
  for page, entry in @index.entries {
    searches = if habits.has(:weighs_readers) { @searches[page] } else { 1.0 }
    rate = if habits.has(:learns_rates) { entry.belief.rate } else { belief.usual_rate }
    var worth = belief.worth_of_visit(searches, rate, clock.in_days(now - entry.fetched_at))
    if habits.has(:learns_rates) and @likely_moved.has(page) {
      worth += searches * days_saved_by_a_move
    }

    if worth > best_worth and not @leads.forwarded.has(page) { (best, best_worth) = (page, worth) }
  }

  best
}

// Takes in the site's reply for the address with this id.
pub fn Crawler.record(
  edit self,
  id: Int,
  reply: Reply,
  now: Int,
  requests: Requests = no_requests,
  is_requested: Bool = false,
) -> Finding {
  require 0 <= id < @frontier.known.size
  claim @frontier.builds_on(old @frontier)
  claim @index.took_in(old @index, reply, now)
  claim if reply is :redirect(target) { @frontier.protects(target) }
  claim @tracked(old self, id, reply)

  // Deadlines: a page is asked for at the same address as before, until that has been fetched.
  spec visited = old @frontier.known[id].address
  claim every page: Size {
    identical(@leads.forwarded.get(page), old @leads.forwarded.get(page)) or match reply {
      :found(fetched) => page == fetched.page and not @leads.forwarded.has(page)
      :redirect(target) =>
        old @address_for(page) == visited and @leads.forwarded.get(page) == target
      :missing => false
    }
  }

  claim every waiting: Size {
    if reply is :redirect(target)
        and requests.is_waiting(waiting)
        and old @address_for(waiting) == visited {
      any page, address in @leads.forwarded {
        address == target and old @address_for(page) == visited
      }
    }
  }

  (finding, target): (Finding, Size?) = match reply {
    :found(fetched) => (@record_page(id, fetched, now), none)
    :redirect(address) => {
      waiting = @waiting_at(@frontier.known[id].address, requests)
      @leads.add(address, waiting, is_requested)

      // A redirect points at a page's own address, so a lead is never excluded.
      (:redirect, @frontier.add_home(address))
    }
    :missing => (:missing, none)
  }

  @frontier.note_visit(id, target, address => is_needed(address, @index, @leads))
  finding
}

// A page's turn or a request for it may still go to this address, so it can't be retired yet.
fn is_needed(address: Str, index: Index, leads: Leads) -> Bool {
  index.entries.any((_, entry) => entry.address == address) or leads.forwards_to(address)
}

// The waiting page that would be asked for at this address.
fn Crawler.waiting_at(self, visited: Str, requests: Requests) -> Size? {
  claim if result is some(page) {
    @address_for(page) == visited
  } else {
    every page: Size {
      not requests.is_waiting(page) or @address_for(page) != visited
    }
  }

  for _, request in requests.open {
    if request.waiting.first_where(wait => @address_for(wait.page) == visited) is some(wait) {
      return wait.page
    }
  }

  none
}

fn Crawler.record_page(edit self, id: Int, fetched: Fetched, now: Int) -> Finding {
  claim @frontier.builds_on(old @frontier)
  claim @frontier.cleared_redirect(old @frontier, fetched.home)
  claim @index.stored(old @index, fetched, now)
  claim every page: Size {
    identical(
      @leads.forwarded.get(page),
      if page == fetched.page { none } else { old @leads.forwarded.get(page) },
    )
  }

  for link in fetched.links { @frontier.add_link(link) }
  home = @frontier.add_home(fetched.home)
  @note_address(fetched)
  @leads.note_fetch(fetched.page)
  finding = @index.store(fetched, now)
  if home != id {
    @frontier.mark_duplicate(id)
    return :duplicate
  }

  finding
}

// Pages seldom move alone, so one that has left its folder casts doubt on all that are listed
// there.
fn Crawler.note_address(edit self, fetched: Fetched) {
  if @index.entries.get(fetched.page) is some(listed) and listed.address != fetched.home {
    folder = web.folder_of(listed.address)
    for page, entry in @index.entries {
      if entry.address.starts_with(folder) { @likely_moved.add(page) }
    }
  }

  @likely_moved.swap_remove(fetched.page)
}

// The crawler's own guess at the chance that a page's entry is outdated.
pub fn Crawler.suspicion(self, page: Size, now: Int) -> F64 {
  if @likely_moved.has(page) { return 1.0 }
  entry = @index.entries.get(page) else return 1.0
  entry.suspicion(now)
}
