// The made-up pages of the manual for Halyard, a made-up hosting service.
import random { Rng }
import ./web { Revision }

// `appeal` scales how often a section's pages are searched for, and `quiet_days` is how long a
// typical one goes unchanged. `folders` has the three places that the section can be moved among.
pub table Section | label: Str      | appeal: F64 | quiet_days: F64 | folders: [Str; 3] {
  start           | "Get started"   | 3.0         | 25.0            | ["/start", "/welcome", "/basics"]
  guides          | "Guides"        | 1.2         | 20.0            | ["/guides", "/learn", "/handbook"]
  api             | "API reference" | 1.1         | 12.0            | ["/api", "/reference", "/rest"]
  cli             | "Command line"  | 0.8         | 25.0            | ["/cli", "/terminal", "/commands"]
  sdks            | "SDKs"          | 0.8         | 9.0             | ["/sdks", "/libraries", "/clients"]
  errors          | "Errors"        | 0.9         | 60.0            | ["/errors", "/problems", "/faults"]
  changelog       | "Changelog"     | 0.8         | 2.0             | ["/changelog", "/news", "/updates"]
  archive         | "Archive"       | 0.35        | 200.0           | ["/archive", "/legacy", "/attic"]
}

// `searches` is how many searches a day end at the page.
pub data Page { title: Text, slug: Text, section: Section, searches: Int, changes_per_day: F64 }
  where searches >= 1

pub const slowest_rate = 1.0 / 256.0
pub const fastest_rate = 8.0

// Each section has a front page with this slug.
pub const front_slug = "index"

pub const topics = [
  "webhooks", "tokens", "deploys", "domains", "secrets", "queues", "buckets", "functions", "builds",
  "logs", "teams", "invoices", "regions", "backups", "certificates", "databases", "schedules",
  "alerts", "metrics", "previews", "redirects", "roles", "sessions", "snapshots", "streams",
  "tunnels", "volumes", "workers", "caches", "clusters", "firewalls", "images", "jobs", "networks",
  "plugins", "projects", "quotas", "replicas", "templates", "traces",
]

// A section has one page for each of its titles and each topic, which takes the place of the %.
table titles(section: Section) -> List<Text> {
  :start     => ["Quickstart: %", "What are %?", "A tour of %"]
  :guides    => ["Configuring %", "Securing %", "Scaling %", "Testing %", "Debugging %", "Monitoring %", "Migrating %", "Sharing %", "Automating %", "Paying for %"]
  :api       => ["List %", "Create %", "Read %", "Update %", "Delete %", "Search %", "Export %", "Import %", "Copy %", "Pause %", "Resume %", "Tag %", "Watch %", "Restore %"]
  :cli       => ["halyard % ls", "halyard % new", "halyard % rm", "halyard % show", "halyard % diff", "halyard % sync", "halyard % tail", "halyard % check"]
  :sdks      => ["Python %", "Go %", "Rust %", "Java %", "Ruby %", "Swift %", "Kotlin %", "TypeScript %"]
  :errors    => ["Too many %", "Missing %", "Locked %", "Expired %", "Invalid %", "Duplicate %"]
  :changelog => ["New in %", "Known issues with %", "Status of %", "Roadmap for %"]
  :archive   => ["Classic %", "Version 1 %", "Version 2 %", "Version 3 %", "Beta notes on %", "Retired %", "Old limits on %"]
}

// Tests ask for fewer topics, to get a small site.
pub fn make_pages(edit rng: Rng, topic_count: Size) -> List<Page> {
  var pages = List<Page>()
  for section in Section.all {
    pages.push(make_page(edit rng, section, "{section.label} overview", front_slug, 12.0))
    for rank, topic in topics[..topic_count] {
      for pattern in titles(section) {
        title = pattern.replace("%", topic)

        // Error pages differ only in their query, so they look like an endless family but aren't.
        slug = if section == :errors { "show?code={1000 + pages.size}" } else { slug_of(title) }
        pages.push(make_page(edit rng, section, title, slug, 4.0 / F64(rank + 1).pow(0.6)))
      }
    }
  }

  pages
}

// A few pages have most of the readers and a few have most of the edits. Much-read pages tend to be
// edited more, but only loosely.
fn make_page(edit rng: Rng, section: Section, title: Str, slug: Str, appeal: F64) -> Page {
  fame = rng.normal()
  searches = 3 + (8.0 * appeal * section.appeal * (1.6 * fame).exp()).to_int_clamped(0, 2500)
  rate = (0.25 * fame + 1.3 * rng.normal()).exp() / section.quiet_days
  Page { title, slug, section, searches, changes_per_day: rate.clamp(slowest_rate, fastest_rate) }
}

fn slug_of(title: Str) -> Text {
  title.lower_ascii().replace(":", "").replace("?", "").replace(" ", "-")
}

table Fact  | before: Str                    | after: Str       | step: Int {
  timeout   | "Requests time out after"      | "seconds"        | 5
  limit     | "Each project may have up to"  | "of them"        | 10
  retries   | "A failed call is retried for" | "minutes"        | 2
  size      | "The largest upload is"        | "MB"             | 8
  history   | "History is kept for"          | "days"           | 7
  rate      | "The limit is"                 | "calls a minute" | 20
  page_size | "Results come"                 | "to a page"      | 5
}

// What a page tells its readers. No two revisions of a page say the same.
pub fn answer(page: Int, revision: Revision) -> Text {
  fact = Fact.all[page % Fact.all.size]
  "{fact.before} {((2 + page % 5 + revision.edit_count()) * fact.step).with_commas()} {fact.after}."
}
