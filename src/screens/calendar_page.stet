// The form's party and nights, priced on every arrival date.
import extra/term_ui as ui
import /src/app { App }
import /src/calendar { Calendar, Row }
import /src/report { Tone }
import ./report_view
import ./widths

table Column | title: Str | align: ui.Align {
  first      | "From"     | :left
  last       | "To"       | :left
  price      | "Price"    | :right
  rooms      | "Rooms"    | :left
  was        | "Was"      | :right
  now        | "Now"      | :right
  change     | "Change"   | :left
}

const plain_columns: List<Column> = [:first, :last, :price, :rooms]
const compared_columns: List<Column> = [:first, :last, :was, :now, :change]

fn cell(row: Row, column: Column) -> (Text, Tone) {
  match column {
    :first => ("{row.span.first}", :plain)
    :last => ("{row.span.last}", :plain)
    :price | :now => (row.cells.now.describe(), :plain)
    :rooms => (row.cells.rooms, :plain)
    :was => (row.cells.was?.describe() else "", :plain)
    :change => row.cells.change?.describe() else ("", :plain)
  }
}

const gap = 2

// The columns on each of a row's lines.
type Layout = List<List<(Column, ui.Length)>>

// Only the rooms are ever cut. Any other column that doesn't fit goes on a line below.
fn lay_out(columns: [Column], rows: [Row], width: Int) -> Layout {
  var lines: Layout = [[]], used = 0
  for column in columns {
    if column is :rooms {
      lines[lines.size - 1].push((column, :fill))
      continue
    }

    whole = widths.whole_column(column.title, rows, row => cell(row, column).0)
    if used > 0 and used + whole > width {
      lines.push([])
      used = 0
    }

    lines[lines.size - 1].push((column, :fixed(whole)))
    used += whole + gap
  }

  lines
}

fn show_row(layout: Layout, cell_in: fn(Column) -> (Text, Tone)) {
  for line in layout {
    ui.row(gap: gap, () => {
      for (column, width) in line {
        (text, tone) = cell_in(column)
        ui.label(text, style: report_view.style_of(tone), align: column.align, width: width)
      }
    })
  }
}

// Returns the row that's selected.
fn show_rows(columns: [Column], rows: [Row], selected: Size) -> Size {
  var now_selected = selected
  ui.with_size((width, _) => {
    layout = lay_out(columns, rows, width - widths.scrollbar)
    show_row(layout, column => (column.title, :heading))
    now_selected = ui.list(
      "calendar",
      rows.size,
      selected,
      at => show_row(layout, column => cell(rows[at], column)),
    )
  })

  now_selected
}

fn show_calendar(edit app: App, shown: Calendar) {
  ui.text(shown.summary())
  rows = shown.rows()
  selected = rows.find_last_where(
    row => app.chosen_arrival is some(chosen) and row.span.first <= chosen
  ) else 0
  columns = if shown.is_comparing() { compared_columns } else { plain_columns }
  now_selected = show_rows(columns, rows, selected)
  row = rows.get(now_selected) else return
  if now_selected != selected { app.chosen_arrival = row.span.first }
  if ui.is_pressed(:enter, help: "form") { app.open_form_at(row.span.first) }
}

pub fn show(edit app: App) {
  stay = app.form.stay
  var title =
    "Party of {app.form.party.travelers.size}, {stay.nights().with_noun("night", "nights")}"
  if app.compared is some(saved) { title.add(", compared with quote {saved.number}") }
  ui.panel(title, height: :fill, padding: (1, 0), () => {
    shown = app.calendar() catch reason { return ui.text(reason.message()) }
    show_calendar(edit app, shown)
  })

  for (key, nights, help) in [('<', -1, "shorter"), ('>', 1, "longer")] {
    if ui.is_pressed(:char(key), help: help) and stay.moved(0, nights) is some(moved) {
      app.form.set_stay(moved)
    }
  }

  if ui.is_pressed(:char('e'), help: "export") { app.export_calendar() }
  if app.compared is not none and ui.is_pressed(:char('c'), help: "stop comparing") {
    app.compared = none
  }
}
