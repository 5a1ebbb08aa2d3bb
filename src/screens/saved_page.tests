// The report on a saved quote, and then the list of them.
import json
import random
import /src/archive { Archive }
import /src/contract { Contract, Offer, Rate, RoomType, Season }
import /src/fixtures
import /src/keys { add_family, add_wishes, down, end, up }
import /src/money
import /src/planner { Planner, amend_contract, disk_with_contract, start_on, write_contract }
import /src/quote { Quote }

with Fs, Disk, FileInfo, FileControl = disk_with_contract()

test "a saved quote is compared with the contract as soon as that's reloaded" {
  var planner = Planner()
  expect planner.press("{add_family}s3").contains("Now: 624.00 EUR, unchanged")
  amend_contract("52", "55")
  expect planner.press("r")
    .contains(each("Saved: 624.00 EUR", "Now: 660.00 EUR, up 36.00", "+ Triple, Low: 55.00 each"))

  var next_run = Planner()
  expect next_run.press("3\r").contains("Triple: Ann, Bob, Cy (11) 660.00")
}

test "an earlier version's quote is still compared with its own hotel's changed contract" {
  Fs.files["quotes.json"] = copy fixtures.saved_file.bytes
  amend_contract("52", "55")
  var planner = Planner()
  screen = planner.press("3")
  expect screen.contains("Saved: 624.00 EUR") and screen.contains("Now: 660.00 EUR, up 36.00")
  expect not screen.contains("This quote is for")
}

test "Saved begins with a quote's wishes, if it has any" {
  var planner = Planner()
  _ = planner.press("{add_family}s{add_wishes}s")
  var next_run = Planner()
  with_wishes = next_run.press("3").replace("┃ ", "")
  expect with_wishes.contains("""
    ╮
    │ Wishes │
    │ Ann apart from Bob │
    │ Ann with Cy │
    │ │
    │ Cheapest arrangement │
    │ Saved: 820.80 EUR │
    """)

  without = next_run.press(down).replace("┃ ", "")
  expect without.contains("╮\n│ Cheapest arrangement │\n│ Saved: 624.00 EUR │")
  expect not without.contains("Wishes")
}

// The sample under another name, with 20 added to each rate.
fn alpenblick() -> Contract {
  var terms = Contract.sample()
  terms.hotel = "Hotel Alpenblick"
  for edit room in terms.rooms {
    for _, edit rate in room.rates { rate.per_person += 20 }
  }

  terms
}

const two_hotels = "This quote is for Hotel Miramar. The open contract is for Hotel Alpenblick."

test "another hotel's price isn't called a rise" {
  var at_miramar = Planner()
  _ = at_miramar.press("{add_family}s")
  var planner = start_on(json.encode(alpenblick()))
  screen = planner.press("aDee\r41\raEli\r39\rs3")
  expect screen.contains("Now: 816.00 EUR, unchanged") and not screen.contains("This quote is for")
  expect planner.press(down)
    .contains(each(two_hotels, "Saved: 624.00 EUR", "Now: 864.00 EUR, at another hotel"))
  planner.show_whole_pages()
  expect planner.press("").contains("1. Saved 624.00, now 864.00, at another hotel")
}

test "a room that another hotel doesn't have isn't said to be no longer possible" {
  var at_miramar = Planner(), terms = alpenblick()
  _ = at_miramar.press("{add_family}s")
  terms.rooms[2].available = 0
  var planner = start_on(json.encode(terms))
  planner.show_whole_pages()
  expect planner.press("3").contains(
    each(
      "Now: 948.00 EUR, at another hotel",
      "Family: Ann, Bob, Cy (11)",
      "1. Saved 624.00, not possible at this hotel",
    )
  )
}

test "wishes that another hotel can't meet are shown before its refusal, and on the Calendar" {
  var planner = Planner(), terms = Contract.sample()
  expect planner.press("{add_family}wa\rs").contains("1. Cheapest 820.80")
  terms.hotel = "Hotel Alpenblick"
  for edit room in terms.rooms[..2] { room.available = 0 }
  write_contract(json.encode(terms))
  planner.show_whole_pages()
  report = planner.press("r3").replace("│", "").replace("┃", "").words().list().join(" ")
  places = [
    two_hotels,
    "Wishes",
    "Ann apart from Bob",
    "Cheapest arrangement",
    "Saved: 820.80 EUR",
    "Now: no quote. The party would fit, but not with these wishes about who shares.",
  ].map(words => report.find_bytes(words) else panic("it doesn't say {words}"))
  expect places.is_sorted()

  _ = planner.press_and_wait("c")
  expect planner.calendar_rows()[0] == "04-01 05-22 820.80 wishes unmet not possible at this hotel"
}

test "a renamed hotel is another hotel, whatever its currency" {
  var planner = Planner()
  _ = planner.press("{add_family}s3")
  amend_contract("Miramar", "Alpenblick")
  expect planner.press("r").contains("Now: 624.00 EUR, at another hotel")
  amend_contract("EUR", "CHF")
  expect planner.press("r").contains("Now: 624.00 CHF, at another hotel")
  amend_contract("Alpenblick", "Miramar")
  screen = planner.press("r")
  expect screen.contains("Now: 624.00 CHF, in another currency")
  expect not screen.contains("This quote is for")
}

const seven_for_six = Offer { name: "7 for 6", stay: 7, pay: 6 }

// Saves Ann and Bob with the first offer as the only one, and shows Saved with the second.
fn saved_after_moving(take terms: Contract, before: Offer, after: Offer) -> Text {
  terms.free_night_offers = [before]
  var planner = start_on(json.encode(terms))
  _ = planner.press("aAnn\r41\raBob\r39\rs")
  terms.free_night_offers = [after]
  write_contract(json.encode(terms))
  _ = planner.press("r")
  planner.press("3")
}

fn twin_room(name: contract.Name, per_person: money.Price) -> RoomType {
  RoomType { name, available: 4, beds: 2, rates: Map.of_pairs([("Low", Rate { per_person })]) }
}

test "an offer that moves from the room Double/Twin to Double and Twin is listed as a change" {
  var terms = Contract.sample()
  terms.rooms += [twin_room("Twin", 48), twin_room("Double/Twin", 45)]
  screen = saved_after_moving(
    terms,
    Offer { ..seven_for_six, rooms: ["Double/Twin"] },
    Offer { ..seven_for_six, rooms: ["Double", "Twin"] },
  )
  expect screen.contains("Saved: 540.00 EUR") and screen.contains("576.00 EUR, up 36.00")
  expect screen.contains(`- 7 for 6: stay 7, pay 6, repeats, "Double/Twin" rooms only`)
  expect screen.contains("+ 7 for 6: stay 7, pay 6, repeats, Double/Twin rooms only")
}

test "an offer that moves from Low and Mid to the season Low/Mid is listed as a change" {
  var terms = Contract.sample()
  terms.seasons[4].name = "Low/Mid"
  for edit room in terms.rooms { room.rates["Low/Mid"] = room.rates["Low"] }
  screen = saved_after_moving(
    terms,
    Offer { ..seven_for_six, seasons: ["Low", "Mid"] },
    Offer { ..seven_for_six, seasons: ["Low/Mid"] },
  )
  expect screen.contains("Saved: 576.00 EUR") and screen.contains("672.00 EUR, up 96.00")
  expect screen.contains("- 7 for 6: stay 7, pay 6, repeats, Low/Mid season only")
  expect screen.contains(`+ 7 for 6: stay 7, pay 6, repeats, "Low/Mid" season only`)
}

test "the list names each quote's hotel" {
  var at_miramar = Planner()
  _ = at_miramar.press("{add_family}s")
  var planner = start_on(json.encode(alpenblick()))
  lines = planner.press("aDee\r41\raEli\r39\rs3").lines().map(line => Text(line))
  expect lines[2] == "│ No. Saved (UTC) Hotel Party Arrival Nights Price │"
  expect lines[3].starts_with("│ 2 ")
    and lines[3].ends_with(" Hotel Alpenblick Dee, Eli 2027-04-01 7 816.00 │")
  expect lines[4].starts_with("│ 1 ")
    and lines[4].ends_with(" Hotel Miramar Ann, Bob, Cy 2027-04-01 7 624.00 │")
}

test "the list keeps the focus as it grows and shrinks" {
  var planner = Planner()
  expect planner.press("{add_family}s3ss{down}").contains("Quote 2 under today's contract")
  expect planner.press("{end}xy").contains("Quote 2 under today's contract")
  expect planner.press(up).contains("Quote 3 under today's contract")
}

// A quote whose cells are of any width, up to the largest price for the longest stay.
fn quote_of_any_width(edit rng: random.Rng) -> Quote {
  season = Season {
    name: "All",
    first_night: fixtures.date("0001-01-01"),
    last_night: fixtures.date("9999-12-31"),
  }

  rate = Rate { per_person: money.Money(10.pow(rng.below(10))) }
  terms = Contract {
    hotel: "H{["o", "山"][rng.below(2)].repeat(rng.below(40))}",
    currency: "EUR",
    adult_age: 18,
    seasons: [season],
    rooms: [RoomType { name: "Hall", available: 1, beds: 8, rates: Map.of_pairs([("All", rate)]) }],
  }

  party = fixtures.party_aged(List.filled(1 + rng.below(8), 40))
  Quote(terms, party, fixtures.stay_from("0001-01-01", [1, 14, 365, 3_652_058][rng.below(4)]))
}

fn is_whole_or_marked(shown: Str, whole: Str) -> Bool {
  shown == whole or (shown.strip_suffix("…") is some(start) and whole.starts_with(start))
}

test "in the list, the number, arrival, nights and price are never cut" (seed: u64) {
  set_time_limit(120s)
  var rng = random.new(seed)
  first_number = [1, 998, Int.max_value() - 6][rng.below(3)]
  var archive = json.decode_saved<Archive>("\{\"quotes\":[],\"next_number\":{first_number}}")
  for _ in 0..6 { archive.add(quote_of_any_width(edit rng), Moment.epoch()) }
  Fs.files["quotes.json"] = json.encode(archive).into_bytes()

  var planner = Planner()
  for keys in ["3", down, down, down, down, down] {
    rows = planner.press(keys).lines()[3..7].map(line => line.replace("┃", ""))
    for row in rows {
      cells = row.words().list()
      saved = archive.quotes.first_where(each => "{each.number}" == cells[1]) else panic("it's cut")
      (stay, price) = (saved.quote.stay, money.format(saved.quote.lowest_price()))
      expect row.ends_with(" {stay.arrival} {stay.nights()} {price} │")
      expect cells.any(cell => cell != "…" and is_whole_or_marked(cell, saved.quote.terms.hotel))
    }
  }
}
