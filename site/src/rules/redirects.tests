import ./catalog { Page }
import ./requests { no_requests }

fn waiting_on_first_page() -> Requests {
  var requests = Requests()
  page = Page { title: "", slug: "", section: :api, searches: 1, changes_per_day: 1.0 }
  requests.ask(:site, [page], 0)
  requests
}

test "ordinary visits follow each lead once, oldest first" {
  var leads = Leads()
  for target in ["/b", "/a", "/b"] { leads.add(target, none, false) }
  for target in ["/b", "/a"] {
    expect leads.next(no_requests) == target
    leads.note_visit(target)
  }

  expect leads.next(no_requests) is none
}

test "a requested visit's lead is left to the request, unless that's canceled" {
  var leads = Leads()
  leads.add("/b", 0, true)
  expect leads.next(waiting_on_first_page()) is none and leads.next(no_requests) == "/b"
}

test "a waiting page's lead that an ordinary visit found is open to both, until it's fetched" {
  var leads = Leads()
  leads.add("/b", 0, false)
  expect leads.next(waiting_on_first_page()) == "/b"
  leads.note_visit("/b")
  expect leads.next(waiting_on_first_page()) is none and leads.forwards_to("/b")
  leads.note_fetch(0)
  expect leads.next(no_requests) is none and not leads.forwards_to("/b")
}
