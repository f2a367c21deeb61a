// A list of the site's sections, to choose one from.
import ../rules/catalog { Section }

pub view SectionSelect(edit section: Section, ...select) {
  <select ... value={edit @section}>
    for choice in Section.all {
      <option value={choice.name}>{choice.label}</option>
    }
  </select>
}
