// Shows a report, which scrolls up and down. Its tables also scroll sideways.
import bytes { Bytes }
import extra/term_ui as ui
import extra/tui { Style }
import /src/report { Line, Report, Tone }
import ./styles
import ./widths

const sideways_step = 8

type Sideways { columns: Size = 0 }
Sideways is Bytes

pub table style_of(tone: Tone) -> Style {
  :plain   => styles.plain
  :heading => styles.heading
  :muted   => styles.muted
  :good    => styles.good
  :bad     => styles.bad
}

// A report with a new name starts at its top left.
pub fn show(name: Str, report: Report) {
  ui.with_state(
    "report",
    name,
    Sideways {},
    bytes.try_decode<Sideways>,
    bytes.encode_to<Sideways>,
    (edit state) => ui.with_size((width, _) => {
      furthest = max(report.table_width() - (width - widths.scrollbar), 0)
      hidden = min(state.columns, furthest)
      ui.scroll_list("lines", report.line_count(), at => show_line(report.line(at), hidden))
      if ui.is_pressed(:right) { state.columns = min(hidden + sideways_step, furthest) }
      if ui.is_pressed(:left) { state.columns = max(hidden - sideways_step, 0) }
    }),
  )
}

// A table's row that has columns hidden on its left begins with an ellipsis, since what's left of
// 52.00 would otherwise pass for 2.00.
fn show_line(line: Line, hidden: Size) {
  style = style_of(line.tone)
  if not line.is_table_row { return ui.text(line.text, style: style) }
  if hidden == 0 { return ui.label(line.text, style: style) }
  ui.row(() => {
    ui.label("…", style: style, width: :fixed(1))
    ui.label(line.text, style: style, width: :fill, first_column: hidden + 1)
  })
}
