// Shows a report, which scrolls up and down. Its tables also scroll sideways.
import bytes { Bytes }
import extra/term_ui as ui
import extra/tui { Style }
import /src/report { Report, Tone }
import ./styles

const sideways_step = 8

type Sideways { columns: Size = 0 }
Sideways is Bytes

table style_of(tone: Tone) -> Style {
  :plain   => styles.plain
  :heading => styles.heading
  :muted   => styles.muted
  :good    => styles.good
  :bad     => styles.bad
}

// A report with a new name starts at its top left.
pub fn show(name: Str, report: Report) {
  ui.with_state(
    "report",
    name,
    Sideways {},
    bytes.try_decode<Sideways>,
    bytes.encode_to<Sideways>,
    (edit state) => {
      ui.scroll_list("lines", report.line_count(), at => {
        line = report.line(at)
        if line.is_table_row {
          ui.label(line.text, style: style_of(line.tone), first_column: state.columns)
        } else {
          ui.text(line.text, style: style_of(line.tone))
        }
      })

      if ui.is_pressed(:right) { state.columns += sideways_step }
      if state.columns >= sideways_step and ui.is_pressed(:left) { state.columns -= sideways_step }
    },
  )
}
