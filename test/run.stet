// Types into the built program, PROGRAM, on a terminal of its own, and checks what it draws.
import exec
import io
import net
import settings
import tasks
import time { Date }
import extra/tui

const sample: [u8] = embed "../contracts/miramar.json"

type Desk { terminal: net.ConnId, screen: tui.Pane }

fn Desk.press(edit self, keys: Str, expected: Str) {
  @terminal.add(keys.bytes)
  while not @screen.frame(0).text().contains(expected) {
    output = tasks.limit_waits(30s, () => @terminal.next()) catch _ { none }
    _ = @screen.push(output else panic("it didn't show {expected}, but {@screen.frame(0).text()}"))
  }
}

// Starts the program on hotel.json, does the work and quits.
fn with_program<E>(work: fn(edit Desk) fails E) {
  program = settings.program("PROGRAM") else panic("PROGRAM isn't set")
  options = exec.Start {
    input: :terminal,
    output: :terminal,
    rows: 24,
    columns: 80,
    input_permit: exec.any_input(),
  }

  :started(child) = exec.start("{program} hotel.json", options) else panic("it didn't start")
  terminal = Exec.stream(child, :input) else panic("it has no terminal")
  var desk = Desk { terminal, screen: tui.Pane.new(80, 24, 0) }
  desk.press("", "Party of 0")
  work(edit desk)
  desk.terminal.add("q".bytes)

  // Read to the end, since it can't end while the terminal's buffer is full.
  while tasks.limit_waits(10s, () => desk.terminal.next()) is not none {}
  if not exec.wait_for_end(child) is :exited(0) { panic("it didn't end cleanly") }
}

fn compare_across_runs() {
  io.save("hotel.json", sample)
  with_program((edit desk) => {
    desk.press("aAnn\r41\raBob\r39\raCy\r11\r", "624.00")
    desk.press("s", "Saved as quote 1.")
    io.save("hotel.json", sample.replace("52", "55"))
    desk.press("r", "660.00")
    desk.press("s3xy", "Deleted quote 2.")
  })

  with_program((edit desk) => desk.press("3", "660.00 EUR, up 36.00"))
}

// Thirty types of room that any part of a party of eight could have, and a new season every week.
fn large_contract() -> Text {
  start = Date { year: 2027, month: 1, day: 1 }.day_number()
  seasons = List.filled_by(52, week => {
    (first, last) =
      (Date.from_day_number(start + 7 * week), Date.from_day_number(start + 7 * week + 6))
    """
      \{"name": "W{week}", "first_night": "{first}", "last_night": "{last}"}
      """
  })

  rooms = List.filled_by(30, kind => {
    rates = List.filled_by(52, week => """
      "W{week}": \{"per_person": {129 - kind}}
      """)
    """
      \{"name": "R{kind}", "available": 100, "beds": 8, "rates": \{{rates.join(",")}}}
      """
  })

  """
    \{"hotel": "Vast", "currency": "EUR", "adult_age": 18,
    "seasons": [{seasons.join(",")}], "rooms": [{rooms.join(",")}],
    "free_night_offers": [\{"name": "7 for 6", "stay": 7, "pay": 6}]}
    """
}

fn quote_eight_for_a_year() {
  io.save("hotel.json", large_contract())
  with_program((edit desk) => {
    desk.press("a\r30\r".repeat(8), "Party of 8")
    desk.press("d\r\x15364\r", "249,600.00")  // 8 people pay for 312 nights at 100.00.
    desk.press("s3", "249,600.00 EUR, unchanged")
  })

  // Reading it back bills its rooms again. The earlier quote is for another hotel.
  with_program((edit desk) => {
    desk.press("3", "249,600.00 EUR, unchanged")
    desk.press("\x1b[B", "This quote is for Hotel Miramar. The open contract is for Vast.")
  })
}

fn quote_seven_children_at_a_fixed_price() {
  discount = `{"name": "Kids", "max_age": 11, "fixed_price": 40, "paying_adults": 1}`
  offers = `"free_night_offers"`
  io.save(
    "hotel.json",
    large_contract().replace(offers, "\"child_discounts\": [{discount}], {offers}"),
  )
  with_program((edit desk) => {
    desk.press("a\r30\r{"a\r8\r".repeat(7)}", "Party of 8")
    desk.press("d\r\x15364\rs", "118,560.00")  // 312 nights at 100.00 + 7 × 40.00.
  })

  with_program((edit desk) => desk.press("3", "118,560.00 EUR, unchanged"))
}

fn export_the_longest_calendar() {
  io.save("hotel.json", sample.replace("2027-10-31", "2030-04-04"))
  with_program((edit desk) => {
    desk.press("{"a\r30\r".repeat(8)}5", "1,094 of 1,100 arrivals priced")
    desk.press("e", "Exported the calendar to calendar.csv.")
  })

  if io.read_text("calendar.csv").count("\n") != 1101 {
    panic("the export doesn't have every arrival")
  }
}

// These calendars would take minutes, which is far longer than any key here is given, q included.
fn work_and_quit_during_a_calendar() {
  io.save("hotel.json", large_contract().replace("2027-12-30", "2029-12-30"))
  with_program((edit desk) => {
    desk.press("a\r30\r".repeat(8), "Party of 8")
    desk.press("5", "4,800.00")
    desk.press("e", "until it's finished")
    desk.press("1x5", "Party of 7, 7 nights")
    desk.press("", "4,200.00")
    screen = desk.screen.frame(0).text()
    if screen.contains("4,800.00") or not screen.contains("of 1,095 arrivals done") {
      panic("it isn't pricing just the seven: {screen}")
    }
  })
}

fn main() {
  compare_across_runs()
  quote_eight_for_a_year()
  quote_seven_children_at_a_fixed_price()
  export_the_longest_calendar()
  work_and_quit_during_a_calendar()
}
