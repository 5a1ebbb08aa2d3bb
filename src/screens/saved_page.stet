// The saved quotes, newest first, and how the selected one fares under today's contract.
import zone
import extra/term_ui as ui
import /src/app { App }
import /src/archive { SavedQuote }
import /src/money
import ./report_view

const max_list_rows = 4

table Column | title: Str    | width: ui.Length | align: ui.Align {
  number     | "No."         | :fit             | :right
  saved_at   | "Saved (UTC)" | :fit             | :left
  party      | "Party"       | :fill            | :left
  arrival    | "Arrival"     | :fit             | :left
  nights     | "Nights"      | :fit             | :right
  price      | "Price"       | :fit             | :right
}

fn cell(saved: SavedQuote, column: Column) -> Text {
  match column {
    :number => "{saved.number}"
    :saved_at => zone.format("%F %R", saved.saved_at)
    :party => saved.quote.party.travelers.map(traveler => traveler.name).join(", ")
    :arrival => "{saved.quote.stay.arrival}"
    :nights => "{saved.quote.stay.nights()}"
    :price => money.format(saved.quote.lowest_price())
  }
}

pub fn show(edit app: App) {
  archive = copy app.archive
  count = archive.quotes.size
  if count == 0 {
    return ui.panel("Saved quotes", height: :fill, padding: (1, 0), () => {
      ui.text("None yet. Press s to save a quote, and r once you've changed the contract's file.")
    })
  }

  ui.panel("Saved quotes", padding: (1, 0), () => {
    columns = Column.all.map(each => ui.TableColumn {
      title: each.title,
      width: each.width,
      align: each.align,
    })

    height: ui.Length = :fixed(min(count, max_list_rows) + 1)
    app.saved_row = ui.table_list(
      "saved",
      columns,
      count,
      app.saved_row,
      height: height,
      (row, at) => {
        ui.label(cell(archive.quotes[count - 1 - row], Column.all[at]), align: Column.all[at].align)
      },
    )
  })

  saved = archive.quotes[count - 1 - app.saved_row]
  ui.panel("Quote {saved.number} under today's contract", padding: (1, 0), () => {
    report_view.show("{saved.number}", app.comparison_for(saved.quote))
  })

  if ui.is_pressed(:enter, help: "put on the form") { app.fill_form_from(saved.quote) }
  if ui.is_pressed(:char('x'), help: "delete") { app.dialog = :delete(saved) }
}
