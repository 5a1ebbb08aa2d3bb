// Measures for the pages that lay out their own tables.
import unicode

pub const scrollbar = 1

// The width at which a column cuts neither its title nor any of its cells.
pub fn whole_column<Row>(title: Str, rows: [Row], cell_of: fn(Row) -> Text) -> Size {
  var widest = unicode.display_width(title)
  for row in rows { widest = max(widest, unicode.display_width(cell_of(row))) }
  widest
}
