// The form's party and nights, priced on every arrival date.
import unicode
import extra/term_ui as ui
import /src/app { App }
import /src/calendar { Calendar, Row }
import ./styles

table Column | title: Str | align: ui.Align {
  first      | "From"     | :left
  last       | "To"       | :left
  price      | "Price"    | :right
  rooms      | "Rooms"    | :left
}

fn cell(row: Row, column: Column) -> Text {
  match column {
    :first => "{row.span.first}"
    :last => "{row.span.last}"
    :price => row.cells.now.describe()
    :rooms => row.cells.rooms
  }
}

fn Column.whole_width(self, rows: [Row]) -> Size {
  var widest = unicode.display_width(@title)
  for row in rows { widest = max(widest, unicode.display_width(cell(row, self))) }
  widest
}

const gap = 2

// Returns the row that's selected. Only the rooms are ever cut.
fn show_rows(rows: [Row], selected: Size) -> Size {
  widths: List<ui.Length> = Column.all.map(column => if column is :rooms {
    :fill
  } else {
    :fixed(column.whole_width(rows))
  })

  ui.row(gap: gap, style: styles.heading, () => {
    for at, column in Column.all {
      ui.label(column.title, align: column.align, width: widths[at])
    }
  })

  ui.list("calendar", rows.size, selected, row => ui.row(gap: gap, () => {
    for at, column in Column.all {
      ui.label(cell(rows[row], column), align: column.align, width: widths[at])
    }
  }))
}

fn show_calendar(edit app: App, shown: Calendar) {
  ui.text(shown.summary())
  rows = shown.rows()
  selected = rows.find_last_where(
    row => app.chosen_arrival is some(chosen) and row.span.first <= chosen
  ) else 0
  now_selected = show_rows(rows, selected)
  row = rows.get(now_selected) else return
  if now_selected != selected { app.chosen_arrival = row.span.first }
  if ui.is_pressed(:enter, help: "put on the form") { app.open_form_at(row.span.first) }
}

pub fn show(edit app: App) {
  stay = app.form.stay
  title = "Party of {app.form.party.travelers.size}, {stay.nights().with_noun("night", "nights")}"
  ui.panel(title, height: :fill, padding: (1, 0), () => {
    shown = app.calendar() catch reason { return ui.text(reason.message()) }
    show_calendar(edit app, shown)
  })

  for (key, nights, help) in [('<', -1, "fewer nights"), ('>', 1, "more nights")] {
    if ui.is_pressed(:char(key), help: help) and stay.moved(0, nights) is some(moved) {
      app.form.set_stay(moved)
    }
  }
}
