// Types into the built program, PROGRAM, on a terminal of its own, and checks what it draws.
import exec
import io
import json
import net
import settings
import tasks
import time { Date }
import extra/tui
import /src/contract { ChildDiscount, Contract, Name, Names, Offer, Rate, RoomType, Season }
import /src/money { Money }

const sample: [u8] = embed "../contracts/miramar.json"

type Desk { terminal: net.ConnId, screen: tui.Pane }

fn Desk.press(edit self, keys: Str, expected: Str) {
  @terminal.add(keys.bytes)
  while not @screen.frame(0).text().contains(expected) {
    output = tasks.limit_waits(30s, () => @terminal.next()) catch _ { none }
    _ = @screen.push(output else panic("it didn't show {expected}, but {@screen.frame(0).text()}"))
  }
}

// Starts the program on hotel.json, does the work and quits.
fn with_program<E>(work: fn(edit Desk) fails E) {
  program = settings.program("PROGRAM") else panic("PROGRAM isn't set")
  options = exec.Start {
    input: :terminal,
    output: :terminal,
    rows: 24,
    columns: 80,
    input_permit: exec.any_input(),
  }

  :started(child) = exec.start("{program} hotel.json", options) else panic("it didn't start")
  terminal = Exec.stream(child, :input) else panic("it has no terminal")
  var desk = Desk { terminal, screen: tui.Pane.new(80, 24, 0) }
  desk.press("", "Party of 0")
  work(edit desk)
  desk.terminal.add("q".bytes)

  // Read to the end, since it can't end while the terminal's buffer is full.
  while tasks.limit_waits(10s, () => desk.terminal.next()) is not none {}
  if not exec.wait_for_end(child) is :exited(0) { panic("it didn't end cleanly") }
}

fn compare_across_runs() {
  io.save("hotel.json", sample)
  with_program((edit desk) => {
    desk.press("aAnn\r41\raBob\r39\raCy\r11\r", "624.00")
    desk.press("s", "Saved as quote 1.")
    io.save("hotel.json", sample.replace("52", "55"))
    desk.press("r", "660.00")
    desk.press("s3xy", "Deleted quote 2.")
  })

  with_program((edit desk) => desk.press("3", "660.00 EUR, up 36.00"))
}

fn save_contract(terms: Contract) { io.save("hotel.json", json.encode(terms)) }

// A season of one week for each name, one after another.
fn weekly_seasons(start: Date, names: [Name]) -> List<Season> {
  List.filled_by(names.size, at => Season {
    name: names[at],
    first_night: Date.from_day_number(start.day_number() + 7 * at),
    last_night: Date.from_day_number(start.day_number() + 7 * at + 6),
  })
}

// Thirty types of room that any part of a party of eight could have, and a new season every week.
fn large_contract() -> Contract {
  weeks = List.filled_by(52, at => Name("W{at}"))
  Contract {
    hotel: "Vast",
    currency: "EUR",
    adult_age: 18,
    seasons: weekly_seasons(Date { year: 2027, month: 1, day: 1 }, weeks),
    rooms: List.filled_by(30, kind => RoomType {
      name: "R{kind}",
      available: 100,
      beds: 8,
      rates: Map.of(weeks, week => (Text(week), Rate { per_person: Money(129 - kind) })),
    }),
    free_night_offers: [Offer { name: "7 for 6", stay: 7, pay: 6 }],
  }
}

fn quote_eight_for_a_year() {
  save_contract(large_contract())
  with_program((edit desk) => {
    desk.press("a\r30\r".repeat(8), "Party of 8")
    desk.press("d\r\x15364\r", "249,600.00")  // 8 people pay for 312 nights at 100.00.
    desk.press("s3", "249,600.00 EUR, unchanged")
  })

  // Reading it back bills its rooms again. The earlier quote is for another hotel.
  with_program((edit desk) => {
    desk.press("3", "249,600.00 EUR, unchanged")
    desk.press("\x1b[B", "This quote is for Hotel Miramar. The open contract is for Vast.")
  })
}

fn quote_seven_children_at_a_fixed_price() {
  discount = ChildDiscount { name: "Kids", max_age: 11, fixed_price: 40, paying_adults: 1 }
  save_contract(Contract { ..large_contract(), child_discounts: [discount] })
  with_program((edit desk) => {
    desk.press("a\r30\r{"a\r8\r".repeat(7)}", "Party of 8")
    desk.press("d\r\x15364\rs", "118,560.00")  // 312 nights at 100.00 + 7 × 40.00.
  })

  with_program((edit desk) => desk.press("3", "118,560.00 EUR, unchanged"))
}

fn export_the_longest_calendar() {
  io.save("hotel.json", sample.replace("2027-10-31", "2030-04-04"))
  with_program((edit desk) => {
    desk.press("{"a\r30\r".repeat(8)}5", "1,094 of 1,100 arrivals priced")
    desk.press("e", "Exported the calendar to calendar.csv.")
  })

  if io.read_text("calendar.csv").count("\n") != 1101 {
    panic("the export doesn't have every arrival")
  }
}

// These calendars would take minutes, which is far longer than any key here is given, q included.
fn work_and_quit_during_a_calendar() {
  var terms = large_contract()
  terms.seasons[51].last_night = Date { year: 2029, month: 12, day: 30 }
  save_contract(terms)
  with_program((edit desk) => {
    desk.press("a\r30\r".repeat(8), "Party of 8")
    desk.press("5", "4,800.00")
    desk.press("e", "until it's finished")
    desk.press("1x5", "Party of 7, 7 nights")
    desk.press("", "4,200.00")
    screen = desk.screen.frame(0).text()
    if screen.contains("4,800.00") or not screen.contains("of 1,095 arrivals done") {
      panic("it isn't pricing just the seven: {screen}")
    }
  })
}

// Each week's own season, and the sample's season that it stands for.
type Weeks = List<(Name, Name)>

fn weekly(limit: Names?, weeks: Weeks) -> Names? {
  names = try limit
  Names.of(weeks.filter(week => names.has(week.1)).map(week => week.0))
}

// The sample with a season for each week, 30 types of room and ten offers.
fn weekly_contract(week_count: Size, rise: Int) -> Contract {
  var terms = Contract.sample()
  weeks: Weeks = List.filled_by(week_count, at => (Name("S{at}"), terms.seasons[at % 3].name))
  terms.seasons = weekly_seasons(terms.earliest_night(), weeks.map(week => week.0))
  terms.rooms = List.filled_by(30, at => {
    (room, round) = (terms.rooms[at % 4], at / 4)
    var rates = Map<Text, Rate>()
    for (season, like) in weeks {
      rate = room.rates[like]
      rates[season] = Rate { ..rate, per_person: rate.per_person + Money(round + rise) }
    }

    RoomType { ..room, name: if round == 0 { room.name } else { "{room.name} {round}" }, rates }
  })

  for edit discount in terms.child_discounts { discount.seasons = weekly(discount.seasons, weeks) }
  for edit offer in terms.free_night_offers { offer.seasons = weekly(offer.seasons, weeks) }
  for stay in 8..=15 {
    terms.free_night_offers.push(Offer { name: "{stay} for {stay - 1}", stay, pay: stay - 1 })
  }

  terms
}

// Saves the party for 14 nights, raises every rate and compares. Returns how long that took.
fn time_comparison(week_count: Size, ages: [Int], first_prices: Str) -> Duration {
  var taken = 0s
  save_contract(weekly_contract(week_count, 0))
  with_program((edit desk) => {
    desk.press("{ages.map(age => "a\r{age}\r").join("")}d\r\x1514\rs", "Saved as quote")
    save_contract(weekly_contract(week_count, 1))
    desk.press("r3", "EUR, up")
    start = Clock.monotonic()
    desk.press(
      "c",
      "{(7 * week_count - 13).with_commas()} up, 0 down, 0 unchanged, 0 newly possible",
    )
    taken = Clock.monotonic() - start
    desk.press("", first_prices)
  })

  taken
}

// Eight people can be grouped in 255 ways, and three in seven. Going by the eight's time, and not
// by the clock, suits a machine of any speed.
fn price_a_small_party_sooner_than_a_large_one() {
  for_eight = time_comparison(26, [41, 39, 11, 70, 68, 6, 1, 14], "up 64.60")
  for_one = time_comparison(26, [41], "up 12.00")
  for_three = time_comparison(26, [41, 39, 11], "up 27.50")
  if max(for_one, for_three) > for_eight / 4 {
    panic("one took {for_one} and three {for_three}, against {for_eight} for eight")
  }
}

fn compare_three_years_for_a_small_party() {
  _ = time_comparison(156, [41], "826.00     838.00  up 12.00")
  _ = time_comparison(156, [41, 39, 11], "1,771.25   1,798.75  up 27.50")
}

fn main() {
  compare_across_runs()
  quote_eight_for_a_year()
  quote_seven_children_at_a_fixed_price()
  export_the_longest_calendar()
  work_and_quit_during_a_calendar()
  price_a_small_party_sooner_than_a_large_one()
  compare_three_years_for_a_small_party()
}
