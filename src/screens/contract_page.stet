// The contract, as the program has understood it.
import extra/term_ui as ui
import /src/clauses
import /src/contract { Contract }
import ./styles

pub fn show(terms: Contract) {
  ui.panel("Contract", padding: (1, 0), () => ui.scroll("clauses", () => {
    for section in clauses.sections(terms) {
      ui.label(section.title, style: styles.heading)
      ui.column(padding: (2, 0), () => {
        for clause in section.clauses { ui.text(clause.words()) }
        if section.clauses.is_empty() { ui.label("None", style: styles.muted) }
      })
    }
  }))
}
