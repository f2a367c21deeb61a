// The tables under the map.
import widgets/tabs
import ./tables

table Book | label: Str {
  sections | "Sections"
  pages    | "Pages"
  families | "Address families"
  visits   | "Visits"
}

pub view Records() {
  var book = Book.sections

  <section class="panel" aria-label="Records">
    <tabs.Tabs
      id="records"
      aria-label="Records"
      items={Book.all}
      selected={@book}
      on.select={@book = value}
    >
      view label(item) { {item.label} }
    </tabs.Tabs>
    <tabs.Panel id="records" class="book">
      match @book {
        :sections => <tables.Sections/>
        :pages => <tables.Pages/>
        :families => <tables.Families/>
        :visits => <tables.Visits/>
      }
    </tabs.Panel>
  </section>
}
