// A table each for the sections, the pages, the families of addresses and the visits.
import extra/data_table { DataTable, Table, column }
import ../rules/clock
import ../rules/frontier { duplicates_to_judge, largest_family }
import ../rules/report
import ../rules/wording { percent }
import ../rules/world { World }
import ../simulation

// While time runs, rows are worked out once a second, or nobody could read them.
helper steady<T: Owned + Copy>(make: fn(World) -> T) {
  var held = make(simulation.world)
  pub live value = if simulation.is_running { @held } else { make(simulation.world) }

  task refresh {
    run while simulation.is_running

    loop {
      @held = make(simulation.world)
      await sleep(1s)
    }
  }
}

const section_columns = [
  column("section", "Section"),
  column("folder", "Folder", cell_class: "address"),
  column("pages", "Pages"),
  column("search_share", "Share of searches"),
  column("visit_share", "Share of the last day's visits"),
  column("outdated", "Outdated"),
  column("rival_outdated", "With the old crawler"),
]

pub view Sections() {
  live rows = steady(report.sections)
  live table = data_table.table(@rows.value, row => row.section, section_columns)

  <Table table={@table} label="Sections" cards={false}>
    view cell(row, field) {
      match field {
        "search_share" => "{percent(row.search_share)}"
        "visit_share" => "{percent(row.visit_share)}"
        "outdated" => <Share share={row.outdated} class="ours"/>
        "rival_outdated" => <Share share={row.rival_outdated} class="rival"/>
        else => "{@table.cell_text(row, field)}"
      }
    }
  </Table>
}

view Share(share: F64, ...span) {
  <span class="share" ...>
    <span class="track"><i style.width="{(share * 100.0).round_to(1)}%"></i></span>
    <span class="figure">{percent(share)}</span>
  </span>
}

const page_columns = [
  column("title", "Page", width: 230),
  column("address", "Listed at", width: 290, cell_class: "address"),
  column("section", "Section", filter: true, width: 130),
  column("standing", "Result", filter: true, width: 110),
  column("searches", "Searches a day", width: 150, searchable: false),
  column("learned_rate", "Learned pace", width: 140, searchable: false),
  column("true_rate", "True pace", width: 140, searchable: false),
  column("age", "Since fetched", width: 140, searchable: false),
]

pub view Pages() {
  live rows = steady(report.pages)
  live table =
    data_table.table(@rows.value, row => "{row.id}", page_columns, default_sort: "-searches")

  <DataTable table={@table} label="Pages">
    view cell(row, field) {
      match field {
        "title" => <button class="link" on.click={inspect(Size(row.id))}>{row.title}</button>
        "searches" => "{row.searches.with_commas()}"
        "learned_rate" => "{wording.pace(row.learned_rate)}"
        "true_rate" => "{wording.pace(row.true_rate)}"
        "age" => "{clock.span(row.age)}"
        else => "{@table.cell_text(row, field)}"
      }
    }
  </DataTable>
}

fn inspect(page: Size) {
  simulation.select(page)
  Window.scroll_into_view("inspector")
}

const family_columns = [
  column("name", "Family", cell_class: "address"),
  column("verdict", "Verdict"),
  column("addresses", "Addresses known"),
  column("duplicates", "Found to be duplicates"),
  column("rival_addresses", "Known to the old crawler"),
]

pub view Families() {
  live rows = steady(report.families)
  live table = data_table.table(@rows.value, row => row.name, family_columns)

  <p class="note">
    "Addresses that differ only after the = are a family. The crawler excludes one once {duplicates_to_judge} of them have shown a page that lives elsewhere, and none has been a page's own. "
    "Neither crawler follows links to more than {largest_family} in one family."
  </p>
  <Table table={@table} label="Address families"/>
}

const visit_columns = [
  column("at", "When", width: 150, searchable: false),
  column("address", "Address", width: 380, cell_class: "address"),
  column("reason", "Why", filter: true, width: 200),
  column("finding", "Found", filter: true, width: 140),
]

pub view Visits() {
  live rows = steady(our_visits)
  live table = data_table.table(@rows.value, row => "{row.at}", visit_columns, default_sort: "-at")

  <DataTable table={@table} label="The last day's visits">
    view cell(row, field) {
      if field == "at" { "{clock.stamp(row.at)}" } else { "{@table.cell_text(row, field)}" }
    }
  </DataTable>
}

fn our_visits(world: World) -> List<report.VisitRow> { report.visits(world.ours) }
