import ./clock { hour }
import ./habits { first_habits }
import ./helpers { Step, run, take_step }

// Goes by the address's spelling alone. Only an ancient one is in none of the folders.
fn is_address_of(world: World, section: Section, address: Str) -> Bool {
  if address.strip_prefix("/wiki/")?.strip_suffix(".html")?.to_int() is some(page) {
    return world.docs.pages[page].section == section
  }

  section.folders.any(folder => address.starts_with("{folder}/"))
}

test "every visit is counted for the one section whose address it was" (steps: List<Step>) {
  set_time_limit(120s)
  var world = World(1, topic_count: 1)
  for step in steps { take_step(edit world, step) }
  (rows, log) = (sections(world), visits(world.ours))
  expect rows.sum(row => row.visit_share).is_near(1.0, 1e-9)
  for index, section in Section.all {
    count = log.count(visit => is_address_of(world, section, visit.address))
    expect rows[index].visit_share == F64(count) / F64(log.size)
  }
}

// This finds a family's addresses by their spelling, and not by the frontier's list.
test "retiring changes the verdict of just those families whose addresses are all retired" (
  moved: List<Section>,
  steps: List<Step>,
  excludes_families: Bool,
) {
  set_time_limit(120s)
  var world = World(1, topic_count: 1)
  for section in [Section.errors] + moved { world.move(section) }
  run(edit world, 6 * hour)
  for step in steps { take_step(edit world, step) }
  habits = first_habits.switched(:excludes_families, excludes_families)
  world.set_habits(habits)
  plain = families(world)
  world.set_habits(habits.switched(:retires_addresses, true))
  for index, row in families(world) {
    members = world.ours.crawler.frontier.known.filter(
      known => known.address.starts_with(row.name[..row.name.size - 1])
    )
    expect members.size == row.addresses and members.size > 0
    is_retired = members.all(known => known.redirect == :retirable)
    expect row.verdict == if is_retired { "Retired" } else { plain[index].verdict }
  }
}

test "a family is under watch until its twelfth duplicate" {
  var frontier = Frontier()
  for month in 0..11 { frontier.mark_duplicate(frontier.add("/news?month={month}")) }
  expect verdict(frontier, 0, first_habits).label == "Under watch"
  frontier.mark_duplicate(frontier.add("/news?month=11"))
  expect verdict(frontier, 0, first_habits).label == "Excluded"
}
