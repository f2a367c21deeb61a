// The proofs about the crawler, under the rules that they serve. The page runs none of this.
part of crawler

// Retiring: no visit goes to an address while it's retired, and the right ones are.

spec fn Crawler.asks_at(self, address: Str) -> Bool {
  any page: Size {
    @index.entries.get(page)?.address == address or @leads.forwarded.get(page) == address
  }
}

// How the reply to a visit changes what's known of each address's redirect.
pub spec fn Crawler.tracked(self, before: Crawler, visited: Int, reply: Reply) -> Bool {
  every id, known in @frontier.known {
    was = before.frontier.redirect_of(id)
    is_home = reply == :redirect(known.address)
      or reply is :found(fetched) and fetched.home == known.address
    is_followed = was == :followed
      or was == :retirable
      or id != visited and was is some(:found(lead)) and lead == visited
    if id == visited and is_home and reply is :redirect(_) {
      true  // The site never redirects an address to itself.
    } else if is_home or id == visited and reply is not :redirect(_) {
      known.redirect is none
    } else if is_followed {
      known.redirect == if @asks_at(known.address) { :followed } else { :retirable }
    } else if id == visited and reply is :redirect(target) {
      known.redirect is some(:found(lead)) and @frontier.id_of(target) == lead
    } else {
      known.redirect == was
    }
  }
}
