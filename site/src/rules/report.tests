import ./helpers { Step, take_step }

// Goes by the address's spelling alone. Only an ancient one is in none of the folders.
fn is_address_of(world: World, section: Section, address: Str) -> Bool {
  if address.strip_prefix("/wiki/")?.strip_suffix(".html")?.to_int() is some(page) {
    return world.docs.pages[page].section == section
  }

  section.folders.any(folder => address.starts_with("{folder}/"))
}

test "every visit is counted for the one section whose address it was" (steps: List<Step>) {
  set_time_limit(120s)
  var world = World(1, topic_count: 1)
  for step in steps { take_step(edit world, step) }
  (rows, log) = (sections(world), visits(world.ours))
  expect rows.sum(row => row.visit_share).is_near(1.0, 1e-9)
  for index, section in Section.all {
    count = log.count(visit => is_address_of(world, section, visit.address))
    expect rows[index].visit_share == F64(count) / F64(log.size)
  }
}
