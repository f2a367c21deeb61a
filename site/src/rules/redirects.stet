// What a crawler keeps about redirects. Here is the life of one, after /api/x moves to /rest/x.
//
// 1. A visit to /api/x finds it, and `Crawler.record` keeps two things. /rest/x becomes one of the
//    `Leads`, and the frontier gives /api/x a `Redirect`, which is `found`.
// 2. /rest/x is visited, by the page's request if it's waiting on one, or else as `Leads.next`. The
//    lead is used up, and `Frontier.note_visit` moves the redirect on to `followed`.
// 3. Once neither the search nor a request uses /api/x, `note_visit` makes it `retirable`. That's
//    at the same visit, unless the page has moved again meanwhile.
// 4. It `is_retired`, and gets no visits, whenever the switch is on.
// 5. If the site gives /api/x as a page's own again, `Frontier.add_home` forgets the redirect.
//
// A lead says where to go next, and a Redirect says what's known of an old address. Neither can be
// worked out from the other: with the switch off, a retirable address is still visited, and its
// redirect is followed each time, though it stays retirable.
import ./habits { Habits }
import ./requests { Requests }

// `target` is the id of the address that it points to.
pub type Redirect = found(target: Size) | followed | retirable

pub fn is_retired(redirect: Redirect?, habits: Habits) -> Bool {
  habits.has(:retires_addresses) and redirect == :retirable
}

// The addresses that redirects pointed to, which are still to be visited. They're kept in two ways,
// since an ordinary visit only has to reach the address, but a request has to get the page, however
// many more times it moves. One redirect can be in both, and then the first visit to come takes it.
pub type Leads {
  // For ordinary visits, oldest first. Each stays until its address has been visited.
  queued: List<Text>,
  // For requests: where each page was sent on to while it waited. Each stays until its page has
  // been fetched.
  pub readonly forwarded: Map<Size, Text>,
}

pub fn Leads.new() -> Leads { Leads { queued: [], forwarded: Map() } }

// A visit found a redirect to `target`. `waiting` is the page that was to be asked for at the
// visited address, if one was. What a requested visit finds is left for a requested one to follow.
pub fn Leads.add(edit self, target: Str, waiting: Size?, is_requested: Bool) {
  if waiting is some(page) { @forwarded[page] = target }
  if not is_requested and not @queued.has(target) { @queued.push(target) }
}

// The lead for an ordinary visit to follow, which is any that no request is going to. A cancel
// leaves a forwarded page with no request, and its redirect would otherwise go unfollowed.
pub fn Leads.next(self, requests: Requests) -> Str? {
  if @queued.first() is some(address) { return address }
  for page, address in @forwarded {
    if not requests.is_waiting(page) { return address }
  }

  none
}

pub fn Leads.forwards_to(self, address: Str) -> Bool {
  @forwarded.any((_, other) => other == address)
}

pub fn Leads.note_visit(edit self, address: Str) { @queued.retain(other => other != address) }

pub fn Leads.note_fetch(edit self, page: Size) { @forwarded.swap_remove(page) }
