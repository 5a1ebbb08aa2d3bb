// The saved quotes, newest first, and how the selected one fares under today's contract.
import zone
import extra/term_ui as ui
import /src/app { App }
import /src/archive { SavedQuote }
import /src/money
import ./report_view
import ./widths

const max_list_rows = 4

table Column | title: Str    | align: ui.Align {
  number     | "No."         | :right
  saved_at   | "Saved (UTC)" | :left
  hotel      | "Hotel"       | :left
  party      | "Party"       | :left
  arrival    | "Arrival"     | :left
  nights     | "Nights"      | :right
  price      | "Price"       | :right
}

fn cell(saved: SavedQuote, column: Column) -> Text {
  match column {
    :number => "{saved.number}"
    :saved_at => zone.format("%F %R", saved.saved_at)
    :hotel => saved.quote.terms.hotel
    :party => saved.quote.party.travelers.map(traveler => traveler.name).join(", ")
    :arrival => "{saved.quote.stay.arrival}"
    :nights => "{saved.quote.stay.nights()}"
    :price => money.format(saved.quote.lowest_price())
  }
}

const never_cut: List<Column> = [:number, :arrival, :nights, :price]

// What the hotel and the party keep between them, even if the time has to be cut for it.
const min_names_width = 6

// A table that's too wide would cut every column, the price included. So this makes them fit, by
// cutting the hotel and the party. If both are long, the hotel gets two thirds of their room.
fn columns_for(rows: [SavedQuote], width: Size) -> List<ui.TableColumn> {
  whole = Map.of(
    Column.all,
    column => (column, widths.whole_column(column.title, rows, saved => cell(saved, column))),
  )

  // Each column is followed by a gap, or by the scrollbar.
  spare = width - Column.all.size - never_cut.sum(column => whole[column])
  for_time = min(whole[:saved_at], spare - min_names_width)
  for_names = spare - for_time
  hotel_limit = max(for_names - whole[:party], for_names * 2 / 3)
  Column.all.map(column => ui.TableColumn {
    title: column.title,
    align: column.align,
    width: match column {
      :number | :arrival | :nights | :price => :fixed(whole[column])
      :saved_at => :fixed(max(for_time, 0))
      :hotel => :fixed(min(whole[column], hotel_limit))
      :party => :fill
    },
  })
}

// Returns the row that's selected.
fn show_list(quotes: [SavedQuote], selected: Size) -> Size {
  // The selected row is kept in view, so only those near it have to be measured.
  chosen = quotes.size - 1 - selected
  nearby = quotes[max(chosen - max_list_rows, 0)..min(chosen + max_list_rows, quotes.size)]
  height: ui.Length = :fixed(min(quotes.size, max_list_rows) + 1)
  var now_selected = selected
  ui.with_size(height: :fit, (width, _) => {
    columns = columns_for(nearby, width)
    now_selected = ui.table_list(
      "saved",
      columns,
      quotes.size,
      selected,
      height: height,
      (row, at) => {
        ui.label(cell(quotes[quotes.size - 1 - row], Column.all[at]), align: Column.all[at].align)
      },
    )
  })

  now_selected
}

pub fn show(edit app: App) {
  archive = copy app.archive
  count = archive.quotes.size
  if count == 0 {
    return ui.panel("Saved quotes", height: :fill, padding: (1, 0), () => {
      ui.text("None yet. Press s to save a quote, and r once you've changed the contract's file.")
    })
  }

  // A deletion may have removed the selected row.
  selected = min(app.saved_row, count - 1)
  ui.panel("Saved quotes", padding: (1, 0), () => {
    app.saved_row = show_list(archive.quotes, selected)
  })

  saved = archive.quotes[count - 1 - app.saved_row]
  ui.panel("Quote {saved.number} under today's contract", padding: (1, 0), () => {
    report_view.show("{saved.number}", app.saved_report_for(saved.quote))
  })

  if ui.is_pressed(:enter, help: "put on the form") { app.fill_form_from(saved.quote) }
  if ui.is_pressed(:char('c'), help: "compare every arrival") { app.compare_on_calendar(saved) }
  if ui.is_pressed(:char('x'), help: "delete") { app.dialog = :delete(saved) }
}
