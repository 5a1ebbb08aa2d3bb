// A planner for tests, who presses keys and reads the screen, with no terminal and a fake disk. A
// file of tests that uses one has to provide that disk, with the same `with` line as below.
import system { FakeDisk }
import extra/term_ui as ui
import extra/tui
import ./app { App }
import ./archive { SavedQuote }
import ./contract
import ./keys { add_family }
import ./pricer { Pricer }
import ./prices { Day }
import ./storage { Storage }
import ./view

pub fn disk_with_contract() -> FakeDisk {
  var disk = FakeDisk.new()
  disk.files["hotel.json"] = copy contract.sample_source
  disk
}

with Fs, Disk, FileInfo, FileControl = disk_with_contract()

// Replaces a file with this version, or with nothing.
pub fn restore(name: Str, version: List<u8>?) {
  if version is some(contents) {
    Fs.files[name] = copy contents
  } else {
    _ = Fs.files.swap_remove(name)
  }
}

pub fn write_contract(source: [u8]) { Fs.files["hotel.json"] = copy source }

pub fn amend_contract(part: Str, replacement: Str) {
  write_contract(Fs.files["hotel.json"].replace(part, replacement))
}

pub data Planner { app: App, session: ui.Session }

// Starts a new run of the program, on the files as they are.
pub fn Planner.new(export_file: Path = "calendar.csv") -> Planner {
  Planner {
    app: App.open(Storage { contract_file: "hotel.json", quotes_file: "quotes.json", export_file }),
    session: ui.Session.new((80, 24)),
  }
}

pub fn start_on(contract_source: [u8]) -> Planner {
  write_contract(contract_source)
  Planner()
}

pub fn quotes_on_disk() -> List<SavedQuote> { Planner().app.archive.quotes }

fn Planner.render(edit self) -> tui.Frame {
  @session.render((edit provider) => with ui.View = edit provider { view.show(edit @app) })
}

// Returns the screen after these keys, with each run of spaces as one.
pub fn Planner.press(edit self, typed: Str) -> Text {
  @session.send_keys(typed)
  @render().text().lines().map(line => line.words().list().join(" ")).join("\n")
}

// Returns the screen once the pricer has done all that these keys ask of it. With `press` alone,
// nothing gets priced.
pub fn Planner.press_and_wait(edit self, typed: Str) -> Text {
  _ = @press(typed)
  pricer.price_all_wanted()
  @press("")
}

pub fn price_some_arrivals(count: Int) {
  for _ in 0..count {
    job = Pricer.next_job() else return
    Pricer.deliver(Day(job.inquiry, job.from))
  }
}

// Makes the screen so tall that nothing has to be scrolled to.
pub fn Planner.show_whole_pages(edit self) { @session.resize((80, 60)) }

pub fn Planner.style_of(edit self, words: Str) -> tui.Style? {
  @render().runs().flatten().last_where(run => run.text.contains(words))?.style
}

// All of the Calendar's rows, with 2027 left off their dates.
pub fn Planner.calendar_rows(edit self) -> List<Text> {
  @session.resize((80, 100))
  screen = @press("")
  @session.resize((80, 24))
  screen.lines()
    .filter_map(line => (try line.strip_prefix("│ 2027-")).trim_suffix(" │").replace("2027-", ""))
}

// Exports the calendar, and returns the file's lines.
pub fn Planner.export(edit self) -> List<Text> {
  expect @press("e").contains("Exported the calendar to calendar.csv.")
  Fs.files["calendar.csv"].utf8_lossy().lines().map(line => Text(line))
}

// Saves the family under the sample, makes these edits to it, and compares on the Calendar.
pub fn compare_after(edits: [(Str, Str)]) -> Planner {
  var planner = Planner()
  _ = planner.press("{add_family}s")
  for (part, replacement) in edits { amend_contract(part, replacement) }
  _ = planner.press_and_wait("r3c")
  planner
}
