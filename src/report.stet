// Lines of text for a page that scrolls.
import time { Date }
import unicode
import ./wording

pub type Tone = plain | heading | muted | good | bad

pub data Line { text: Text, tone: Tone = :plain, is_table_row: Bool = false }

// A line that's the same for many nights is stored once, and gets its date when it's shown.
type Block { line: Line, count: Size = 1, first_night: Date? = none }

fn Block.line_at(self, at: Size) -> Line {
  first_night = @first_night else return @line
  night = Date.from_day_number(first_night.day_number() + at)
  Line { ..@line, text: "{wording.day(night)}  {@line.text}" }
}

pub type Report { blocks: List<Block> = [] }

pub fn Report.new() -> Report { Report {} }

pub fn Report.add(edit self, text: Str, tone: Tone = :plain) {
  @blocks.push(Block { line: Line { text, tone } })
}

pub fn Report.add_row(edit self, text: Str, tone: Tone = :plain) {
  @blocks.push(Block { line: Line { text, tone, is_table_row: true } })
}

pub fn Report.add_nights(edit self, first_night: Date, count: Size, text: Str, tone: Tone) {
  @blocks.push(Block { line: Line { text, tone, is_table_row: true }, count, first_night })
}

pub fn Report.line_count(self) -> Size { @blocks.sum(block => block.count) }

// The columns that its widest table takes.
pub fn Report.table_width(self) -> Int {
  var widest = 0
  for block in @blocks {
    if block.line.is_table_row and block.count > 0 {
      widest = max(widest, unicode.display_width(block.line_at(0).text))
    }
  }

  widest
}

pub fn Report.line(self, at: Size) -> Line {
  var left = at
  for block in @blocks {
    if left < block.count { return block.line_at(left) }
    left -= block.count
  }

  panic("that's past the report's last line")
}
