// The look that the pages share.
import extra/term_ui as ui
import extra/tui { Run, Style }

pub const plain = Style {}
pub const heading = Style { bold: true }
pub const muted = Style { dim: true }
pub const good = Style { color: :green }
pub const bad = Style { color: :red }
pub const current_tab = Style { color: :cyan, bold: true, reverse: true }

// A row of keys and what they do, for those that aren't listed by `ui.key_help`.
pub fn hints(keys: [(Str, Str)]) {
  runs = keys.flat_map(((key, action)) => [
    Run { text: key, style: heading },
    Run { text: " {action}  ", style: muted },
  ])
  ui.styled_text(runs, wraps: false)
}
