// These tests press keys and read the screen, with no terminal and a fake disk.
import io
import json
import random
import ./contract { Contract, Rate, RoomType, Season }
import ./fixtures { kids_rate, sample_with }
import ./form { Outcome }
import ./keys {
  add_adults, add_ann_and_cy, add_family, add_wishes, down, end, escape, left, set_dates, up,
}
import ./money
import ./planner {
  Planner, amend_contract, compare_after, disk_with_contract, price_some_arrivals, quotes_on_disk,
  restore, start_on, write_contract,
}
import ./pricer { Pricer }
import ./prices { Day }
import ./storage { Storage }

with Fs, Disk, FileInfo, FileControl = disk_with_contract()

test "r loads a changed contract, and keeps the earlier one if that's invalid" {
  var planner = Planner()
  expect planner.press("r").contains("The contract is unchanged.")
  amend_contract("Miramar", "Bellevue")
  expect planner.press("r").contains("Hotel Bellevue · EUR")
  amend_contract("2027-05-28", "2027-05-29")
  expect planner.press("r")
    .contains("Still using the earlier contract. hotel.json: 2027-05-29 is in both")
  screen = planner.press(end)
  expect screen.contains("Hotel Bellevue · EUR") and not screen.contains("Still using")
}

const warning = "The contract's file has changed. Press r to load it."

test "every page warns of a changed contract file, until r loads it" {
  var planner = Planner()
  _ = planner.press("{add_family}s")
  amend_contract("52", "55")
  expect planner.press("3").contains(each(warning, "624.00 EUR, unchanged"))
  for page in ["1", "2", "4", "5"] { expect planner.press(page).contains(warning) }
  expect not planner.press("r").contains(warning)
  loaded = planner.press("3")
  expect loaded.contains("660.00 EUR, up 36.00") and not loaded.contains(warning)
  amend_contract(`"per_person": 55`, `"per_person": 56`)
  expect planner.press(down).contains(warning)
}

test "the warning goes by the file's text, and outlasts a reload that fails" {
  var planner = Planner()
  _ = planner.press(add_family)
  io.save("hotel.json", contract.sample_source)
  expect not planner.press(down).contains(warning)

  if each(true, false) {
    io.save("hotel.json", contract.sample_source[..100])
  } else {
    io.remove("hotel.json")
  }

  expect planner.press(down).contains(warning)
  expect planner.press("r").contains("Still using the earlier contract. hotel.json: ")
  expect planner.press(down).contains(warning)
  io.save("hotel.json", contract.sample_source)
  expect not planner.press(down).contains(warning)

  io.save("hotel.json", concat([contract.sample_source, " "]))
  expect planner.press(down).contains(warning)
  reloaded = planner.press("r")
  expect reloaded.contains("The contract is unchanged.") and not reloaded.contains(warning)
  expect not planner.press(down).contains(warning)
}

test "under the warning, a save and an export are still at the loaded contract's prices" {
  var planner = Planner()
  _ = planner.press_and_wait("{add_family}5")
  amend_contract("52", "55")
  expect planner.press("s").contains("Saved as quote 1.")
  expect quotes_on_disk()[0].quote.lowest_price() == 624
  expect planner.export()[1].starts_with("2027-04-01,7,624.00,")
  expect planner.press(down).contains(warning)
}

// What the contract's file may hold, and whether that can be loaded. With none, it's missing.
fn contract_versions() -> List<(List<u8>?, Bool)> {
  sample = contract.sample_source
  [
    (copy sample, true),
    (sample.replace("52", "55"), true),
    (concat([sample, " "]), true),
    (copy sample[..100], false),
    (List<u8>(), false),
    (none, false),
  ]
}

test "after any key, on any page or dialog, it warns just if the file isn't what was loaded" (
  seed: u64,
) {
  set_time_limit(120s)
  versions = contract_versions()
  var rng = random.new(seed), planner = Planner(), on_disk = 0, loaded = 0
  _ = planner.press("{add_family}s")
  for _ in 0..60 {
    if rng.below(4) == 0 {
      on_disk = rng.below(versions.size)
      restore("hotel.json", versions[on_disk].0)
    }

    keys = planner.session.active_events().filter(event => event is :key(_, _))
    key = keys[rng.below(keys.size)]
    if key is :key(:char('q'), _) { continue }
    if key is :key(:char('r'), _) and planner.app.dialog is none and versions[on_disk].1 {
      loaded = on_disk
    }

    planner.session.send_event(key)
    expect planner.press("").contains(warning) == (on_disk != loaded)
    expect planner.app.form.terms == Contract.parse(versions[loaded].0 else panic("it was loaded"))
  }
}

test "the built-in sample never warns, and nor does a contract that isn't from an ordinary file" {
  Fs.files["/dev/contract"] = copy contract.sample_source
  contract_file: Path? = if each(true, false) { "/dev/contract" } else { none }
  var planner = Planner()
  planner.app = App.open(Storage { ..planner.app.storage, contract_file })
  Fs.files.clear()
  expect not planner.press(add_family).contains(warning)
}

test "a hotel's name that doesn't fit beside the tabs is cut, and its currency isn't" {
  amend_contract("Hotel Miramar", "Grand Hotel Miramar Palace")
  var planner = Planner()
  expect planner.press("").lines()[0].ends_with("5 Calendar Grand Hotel Miram… · EUR")
}

test "a saved quote is the same in the next run, whatever has happened to the contract" {
  var planner = Planner()
  expect planner.press("s").contains("There's no quote to save.")
  expect planner.press("{add_family}wt\rs").contains("Saved as quote 1.")
  amend_contract("52", "55")
  expect quotes_on_disk().map(saved => Outcome.quoted(saved.quote)) == [planner.app.form.outcome]
}

test "a save that fails says so, and can be tried again" {
  var planner = Planner()
  Fs.free_bytes = 0
  expect planner.press("{add_family}s").contains("Couldn't save the quote.")
  expect planner.app.archive.quotes.is_empty()
  Fs.free_bytes = 1 << 20
  expect planner.press("s").contains("Saved as quote 1.")
}

test "a file that isn't saved quotes is never replaced" {
  var planner = Planner()
  contents = each("", "\{}", "shopping list")
  Fs.files["quotes.json"] = copy contents.bytes
  expect planner.press("{add_family}s").contains("doesn't hold saved quotes")
  expect Fs.files["quotes.json"] == contents
  expect Planner() fails storage.StorageError { .. }
}

test "a file with a fare missing from a quote is refused, and never replaced" {
  var planner = Planner()
  damaged = fixtures.saved_file.replace(`"fares":[{"price":52.00},`, `"fares":[`)
  Fs.files["quotes.json"] = copy damaged.bytes
  expect Planner() fails storage.StorageError {
    message: "quotes.json is damaged: quote 1 has a bill without one fare for each guest",
  }

  expect planner.press("{add_family}s").contains("Couldn't save the quote. quotes.json is damaged")
  expect Fs.files["quotes.json"] == damaged
}

test "a quote that can't be read is named by its number, and not by its place in the file" {
  var planner = Planner()
  expect planner.press("{add_family}ss>s3{end}xyxy").contains("Deleted quote 2.")
  Fs.files["quotes.json"] = Fs.files["quotes.json"].replace("2027-04-09", "2027-04-31")
  message = {
    _ = Planner()
    "accepted"
  } catch e {
    e.message
  }

  expect message.starts_with("quotes.json: quote 3 can't be read: quote.stay.departure: ")
}

test "a save is refused if the file has used its last quote number" {
  full = fixtures.saved_file.replace(`"next_number":2`, `"next_number":9223372036854775807`)
  Fs.files["quotes.json"] = copy full.bytes
  var planner = Planner()
  expect planner.press("{add_family}s").contains("quotes.json has no quote numbers left")
  expect Fs.files["quotes.json"] == full
}

test "a file that the first version saved is still read" {
  Fs.files["quotes.json"] = copy fixtures.saved_file.bytes
  var planner = Planner()
  expect planner.press("3").contains("Now: 624.00 EUR, unchanged")
}

test "deleting asks first, and leaves a quote that another planner has saved meanwhile" {
  var planner = Planner(), colleague = Planner()
  expect planner.press("{add_family}s>s3x").contains("Delete quote 2 for good?")
  expect planner.press(each("n", escape)).contains("Quote 2 under today's contract")
  _ = colleague.press("{add_family}s")
  expect planner.press("xy").contains("Deleted quote 2.")
  expect quotes_on_disk().map(saved => saved.number) == [1, 3]
  expect planner.press("{end}xyxy").contains("None yet.")
  expect planner.press("s").contains("Saved as quote 4.")
}

test "deleting leaves another quote that has the same number in a replaced file" {
  var planner = Planner()
  expect planner.press("{add_family}s3").contains("Quote 1 under today's contract")
  _ = Fs.files.swap_remove("quotes.json")
  var colleague = Planner()
  expect colleague.press("aZed\r50\rs").contains("Saved as quote 1.")

  screen = planner.press("xy")
  expect quotes_on_disk() == colleague.app.archive.quotes
  expect screen.contains("Quote 1 has been changed or removed, so nothing was deleted.")
  expect screen.contains("Zed")
}

test "whatever is done to the file meanwhile, a planner removes only the quote that they chose" (
  seed: u64,
) {
  set_time_limit(120s)
  var rng = random.new(seed), planners = [Planner(), Planner()], versions: List<List<u8>?> = [none]
  _ = planners[0].press("aAnn\r41\r3")
  _ = planners[1].press("aZed\r50\r3")
  for _ in 0..20 {
    if rng.below(3) == 0 { restore("quotes.json", versions[rng.below(versions.size)]) }
    before = quotes_on_disk()
    edit planner = planners[rng.below(2)]
    if rng.below(2) == 0 and planner.app.archive.quotes.last() is some(newest) {
      chosen = copy newest
      screen = planner.press("xy")
      expect quotes_on_disk() == before.filter(saved => saved != chosen)
      expect screen.contains("Deleted quote") == before.has(chosen)
    } else {
      _ = planner.press("s")
      after = quotes_on_disk()
      expect after.size == before.size + 1 and after[..before.size] == before
    }

    versions.push(Fs.files.get("quotes.json"))
  }
}

test "the calendar prices every arrival, opens one on the form, and follows the nights" {
  var planner = Planner()
  summary = "208 of 214 arrivals priced, from 624.00 to 1,485.00"
  expect planner.press_and_wait("{add_family}5").contains(summary)
  rows = planner.calendar_rows()
  expect rows.size == 26 and rows[25] == "10-26 10-31 no season"
  expect rows[..2] == ["04-01 05-22 624.00 Triple", "05-23 05-23 698.75 Triple"]

  on_form = planner.press("{down}\r")
  expect on_form.contains("Arrive Sun 2027-05-23") and on_form.contains("1. Cheapest 698.75")
  longer = "201 of 214 arrivals priced, from 1,248.00 to 2,970.00"
  expect planner.press_and_wait("5>>>>>>>").contains(longer)
  expect planner.calendar_rows()[0] == "04-01 05-15 1,248.00 Triple"

  // The summary doesn't scroll away.
  at_end = planner.press(end)
  expect at_end.contains(longer) and at_end.contains("2027-10-19 2027-10-31 no season")
  expect planner.press_and_wait("<<<<<<<").contains(summary)
}

test "the calendar follows closed rooms and wishes" {
  var terms = Contract.sample()
  for edit room in terms.rooms[2..] { _ = room.rates.swap_remove("High") }
  var planner = start_on(json.encode(terms))
  _ = planner.press_and_wait("{add_family}5")
  expect planner.calendar_rows().has("07-09 08-22 1,764.00 Single + Double")
  expect planner.press_and_wait("1wt{down}t\r5")
    .contains("153 of 214 arrivals priced, from 624.00 to 1,072.50")
  expect planner.calendar_rows().has("07-04 08-27 wishes unmet")
}

test "nobody has no calendar, and a child alone has one with no prices" {
  var planner = Planner()
  expect planner.press("5").contains("Nobody is in the party yet.")
  expect planner.calendar_rows().is_empty() and Pricer.next_job() is none
  expect planner.press_and_wait("1aCy\r11\r5").contains("│ 0 of 214 arrivals priced │")
  expect planner.calendar_rows() == ["04-01 10-25 no adult", "10-26 10-31 no season"]
}

test "a calendar has at most 1,100 arrivals" {
  set_time_limit(120s)
  amend_contract("2027-10-31", "2030-04-04")
  var planner = Planner()
  expect planner.press_and_wait("{add_family}5").contains("1,094 of 1,100 arrivals priced")
  amend_contract("2030-04-04", "2030-04-05")
  expect planner.press("r").contains("too many arrivals for a calendar: 1,101. The most is 1,100.")
  expect planner.calendar_rows().is_empty() and Pricer.next_job() is none
  expect planner.press("1").contains("1. Cheapest 624.00")
}

test "a stay that would end after the last date has no season, and can't go on the form" {
  var terms = Contract.sample()
  terms.seasons = [
    Season {
      name: "Low",
      first_night: fixtures.date("9999-12-20"),
      last_night: fixtures.date("9999-12-29"),
    },
    Season {
      name: "Mid",
      first_night: fixtures.date("9999-12-30"),
      last_night: fixtures.date("9999-12-30"),
    },
    Season {
      name: "High",
      first_night: fixtures.date("9999-12-31"),
      last_night: fixtures.date("9999-12-31"),
    },
  ]
  var planner = start_on(json.encode(terms))
  expect planner.press_and_wait("{add_family}5").contains("9999-12-25 9999-12-31 no season")
  expect planner.press("{end}\r").contains("The form can't take a stay that ends after")
}

test "an unfinished calendar shows how far it has got, and none of it outlasts its party" {
  set_time_limit(120s)
  var planner = Planner()
  expect planner.press("{add_adults(8)}5").contains("0 of 214 arrivals done")
  price_some_arrivals(3)
  expect planner.press("").contains("3 of 214 arrivals done")
  expect planner.calendar_rows() == ["04-01 04-03 2,304.00 Double + Double + Double + Double"]

  late = Day((Pricer.next_job() else panic("it's unfinished")).inquiry, fixtures.date("2027-04-01"))
  _ = planner.press("1x5")
  Pricer.deliver(late)
  expect planner.calendar_rows().is_empty()
  _ = planner.press_and_wait("")
  rows = planner.calendar_rows()
  with Pricer = pricer.Workbench.new() {
    var fresh = Planner()
    _ = fresh.press_and_wait("{add_adults(7)}5")
    expect rows == fresh.calendar_rows()
  }
}

test "a calendar is priced once it's opened, and again only after a change that matters" {
  set_time_limit(120s)
  var planner = Planner()
  _ = planner.press("aAnn\r41\raBob\r39\rs234")
  expect Pricer.next_job() is none

  // It's finished behind another page.
  _ = planner.press_and_wait("54")
  expect planner.press("1]s3r5").contains("208 of 214 arrivals priced")
    and Pricer.next_job() is none

  amend_contract("48", "49")
  _ = planner.press("1{each("+", "x", "wa\r", ">", "r")}")
  expect Pricer.next_job() is none
  expect planner.press("5").contains("0 of 214 arrivals done") and Pricer.next_job() is not none
  _ = planner.press("1>")
  expect Pricer.next_job() is none
}

test "comparing shows the arrivals that went up, and both sides follow the party" {
  set_time_limit(120s)
  var planner = Planner()
  _ = planner.press("{add_family}{set_dates("2027-07-17", "7")}sx>")
  saved_file = copy Fs.files["quotes.json"]
  amend_contract("07-09", "07-02")
  amend_contract("07-10", "07-03")
  screen = planner.press_and_wait("r3c")
  expect screen.contains("Party of 3, 7 nights, compared with quote 1")
  expect screen.contains("12 up, 0 down, 196 unchanged, 0 newly possible, 0 no longer possible")
  expect planner.calendar_rows().has("06-27 06-27 1,072.50 1,141.25 up 68.75")
  expect planner.calendar_rows().has("07-02 07-03 1,072.50 1,485.00 up 412.50")

  expect planner.press("1").contains("Arrive Sat 2027-07-17")
  _ = planner.press_and_wait("{end}x5")
  expect planner.calendar_rows().has("07-02 07-03 792.00 1,104.00 up 312.00")
  expect planner.press("c").contains("208 of 214 arrivals priced, from 576.00 to 1,104.00")
  expect Fs.files["quotes.json"] == saved_file
}

test "a comparison covers the arrivals of both contracts" {
  var planner = compare_after([("04-01", "04-08"), ("10-31", "11-03")])
  expect planner.press(down)
    .contains("0 up, 0 down, 201 unchanged, 3 newly possible, 7 no longer possible")
  expect planner.style_of("no longer possible") == styles.bad
  rows = planner.calendar_rows()
  expect rows[0] == "04-01 04-07 624.00 no season no longer possible"
  expect rows.last_items(2)
    == ["10-26 10-28 no season 624.00 newly possible", "10-29 11-03 no season no season"]
}

test "only Now follows a reload, and another hotel's prices aren't counted as changes" {
  var planner = compare_after([("52", "50")])
  expect planner.calendar_rows()[0] == "04-01 05-22 624.00 600.00 down 24.00"
  expect planner.style_of("down") == styles.good
  amend_contract("Miramar", "Alpenblick")
  screen = planner.press_and_wait("r")
  expect screen.contains("Was: Hotel Miramar, in EUR. Now: Hotel Alpenblick, in EUR.")
  expect not screen.contains("unchanged") and planner.style_of("at another hotel") == styles.plain
  expect planner.calendar_rows()[0] == "04-01 05-22 624.00 600.00 at another hotel"
}

test "comparing lasts until that very quote leaves the list" {
  var planner = Planner()
  expect planner.press("{add_family}s3c>s3\r3xy5").contains("8 nights, compared with quote 1")
  if each(true, false) {
    _ = planner.press("3xy")
  } else {
    _ = Fs.files.swap_remove("quotes.json")
    expect planner.press("s").contains("Saved as quote 1.")
  }

  screen = planner.press("5")
  expect screen.contains("From To Price Rooms") and not screen.contains("compared")
}

test "the calendar's dates and amounts are whole at 80 columns, up to the largest" {
  set_time_limit(120s)
  rate = money.Money(10.pow(each(0..10)))
  season = Season {
    name: "All",
    first_night: fixtures.date("2027-04-01"),
    last_night: fixtures.date("2030-04-04"),
  }

  rates: Map<Text, Rate> =
    Map.of_pairs([("All", Rate { per_person: rate, single_supplement: rate })])
  var terms = Contract {
    hotel: "Dear",
    currency: "EUR",
    adult_age: 18,
    seasons: [season],
    rooms: [RoomType { name: "Single 山", available: 8, beds: 1, rates }],
  }

  var planner = start_on(json.encode(terms))
  (was, half) = (money.format(rate * 16 * 1099), money.format(rate * 8 * 1099))
  plain = planner.press_and_wait("{add_adults(8)}{set_dates("2027-04-01", "1099")}s5")
  expect plain.contains("2027-04-01 2027-04-02 {was} Single 山 + ") and plain.contains("… │")
  expect plain.count(was) == 3

  terms.rooms[0].rates["All"].single_supplement = 0
  write_contract(json.encode(terms))
  compared = planner.press_and_wait("r3c")
  expect compared.contains("2027-04-01 2027-04-02 {was} {half} ")
  expect compared.contains(" down {half} │") and not compared.contains("…")
}

// The hotel, party and wishes of an exported line.
const family_cells = "Hotel Miramar,Ann 41 + Bob 39 + Cy 11,"

test "an export has a line for each arrival, with its names quoted" {
  amend_contract("Triple", `Triple, \"sea\"`)
  var planner = Planner()
  _ = planner.press_and_wait("{add_family}5")
  lines = planner.export()
  expect lines.size == 215
    and lines[0] == "arrival,nights,price,currency,rooms,reason,hotel,party,wishes"
  expect lines.has(`2027-07-17,7,1485.00,EUR,"Triple, ""sea""",,` + family_cells)
  expect lines[214] == "2027-10-31,7,,EUR,,no season,{family_cells}"
}

test "a comparison's export adds what it was, and the change" {
  var planner = compare_after([("04-01", "04-08"), ("10-31", "11-03")])
  lines = planner.export()
  expect lines.size == 218
  expect lines[0]
    == "arrival,nights,price,currency,rooms,reason,was,was_currency,change,hotel,party,wishes,was_hotel"
  expect lines[1] == "2027-04-01,7,,EUR,,no season,624.00,EUR,,{family_cells},Hotel Miramar"
  expect lines[8] == "2027-04-08,7,624.00,EUR,Triple,,624.00,EUR,0.00,{family_cells},Hotel Miramar"
  expect lines.has("2027-10-26,7,624.00,EUR,Triple,,,EUR,,{family_cells},Hotel Miramar")
}

test "an exported fall is negative, and another hotel's price has no change" {
  var planner = compare_after([("52", "50")])
  expect planner.export()[1]
    == "2027-04-01,7,600.00,EUR,Triple,,624.00,EUR,-24.00,{family_cells},Hotel Miramar"
  amend_contract("Miramar", "Alpenblick")
  _ = planner.press_and_wait("r")
  expect planner.export()[1]
    == "2027-04-01,7,600.00,EUR,Triple,,624.00,EUR,,Hotel Alpenblick,Ann 41 + Bob 39 + Cy 11,,Hotel Miramar"
}

test "each exported line names the hotel, the party and the wishes" {
  var planner = Planner()
  _ = planner.press_and_wait("{add_family}{add_wishes}5")
  lines = planner.export()
  context = "Hotel Miramar,Ann 41 + Bob 39 + Cy 11,Ann apart from Bob + Ann with Cy"
  expect lines[0] == "arrival,nights,price,currency,rooms,reason,hotel,party,wishes"
  expect lines[1] == "2027-04-01,7,820.80,EUR,Double + Double,,{context}"
  expect lines.last() == "2027-10-31,7,,EUR,,no season,{context}"
}

test "a comparison's export names both hotels" {
  (hotel, change) = each(("Hotel Alpenblick", ""), ("Hotel Miramar", "36.00"))
  var planner = compare_after([("Hotel Miramar", hotel), ("52", "55")])
  expect planner.export()[..2] == [
    "arrival,nights,price,currency,rooms,reason,was,was_currency,change,hotel,party,wishes,was_hotel",
    "2027-04-01,7,660.00,EUR,Triple,,624.00,EUR,{change},{hotel},Ann 41 + Bob 39 + Cy 11,,Hotel Miramar",
  ]
}

test "nothing is exported with no rows, or until the present calendar is finished" {
  var planner = Planner()
  expect planner.press("5e").contains("since it has no rows")
  _ = planner.press("1aCy\r11\r5")
  price_some_arrivals(213)
  expect planner.press("e").contains("until it's finished")
  price_some_arrivals(1)
  expect planner.press(">e").contains("until it's finished")
  amend_contract("2027-10-31", "2030-04-05")
  expect planner.press("re").contains("since it has no rows")
  expect not Fs.files.has("calendar.csv")
}

test "an export over the quotes is refused, and they still open" {
  var planner = Planner("./quotes.json")
  _ = planner.press_and_wait("{add_family}s5")
  expect planner.press("e")
    .contains("Couldn't export the calendar. ./quotes.json is the quotes file.")
  expect quotes_on_disk().size == 1
}

test "an export that fails says so, and leaves the earlier one" {
  var planner = Planner()
  _ = planner.press_and_wait("aCy\r11\r5")
  Fs.files["calendar.csv"] = copy "earlier".bytes
  Fs.free_bytes = 100
  expect planner.press("e").contains("Couldn't export the calendar. calendar.csv: ")
  expect Fs.files["calendar.csv"] == "earlier"
}

type Choices = List<u8> where it.size <= 40

test "a child pays a fixed price, which the breakdown names and the contract shows" {
  var planner = start_on(sample_with(kids_rate))
  planner.show_whole_pages()
  expect planner.press(add_family + set_dates("2027-07-17", "7")).contains(
    each(
      "1. Cheapest 1,428.00",
      "Triple: Ann, Bob, Cy (11) 1,428.00",
      "2. 24.00 more 1,452.00",
      "Single: Bob 660.00",
      "Double: Ann, Cy (11) 792.00",
    )
  )

  nights = planner.press("2")
  expect nights.count("High 238.00 99.00 99.00 40.00") == 6
  expect nights.contains("Cy (11): Kids rate in High season")
  expect planner.press("4").contains("Kids rate: 40.00 a night, ages 2-11, with 1 adult")
}

test "a percentage or a fixed price is chosen for each season" {
  var planner = start_on(sample_with(kids_rate))
  planner.show_whole_pages()
  expect planner.press("{add_family}{set_dates("2027-07-05", "7")}2").contains(
    each(
      "1. Cheapest: 1,191.00",
      "Triple: Ann, Bob, Cy (11)",
      "2027-07-08 Mid 178.75 71.50 71.50 35.75",
      "2027-07-09 Mid free",
      "2027-07-10 High 238.00 99.00 99.00 40.00",
      "Cy (11): First child in Mid season, Kids rate in High season",
    )
  )
}

test "the lower fare wins, and at equal fares the discount that's listed first" {
  var planner = start_on(sample_with(kids_rate.replace("40", `49.50, "seasons": ["High"]`)))
  planner.show_whole_pages()
  last = planner.press("{add_family}{set_dates("2027-07-17", "7")}2")
  expect last.contains("Cheapest: 1,485.00") and last.contains("Cy (11): First child in High")

  var terms = Contract.parse(Fs.files["hotel.json"])
  terms.child_discounts.insert(0, terms.child_discounts.remove(6))
  var at_top = start_on(json.encode(terms))
  first = at_top.press("{add_family}{set_dates("2027-07-17", "7")}2")
  expect first.contains("Cheapest: 1,485.00") and first.contains("Cy (11): Kids rate in High")

  write_contract(sample_with(kids_rate.replace("40", `49.49, "seasons": ["High"]`)))
  lower = planner.press("r")
  expect lower.contains("Cheapest: 1,484.94") and lower.contains("Cy (11): Kids rate in High")
}

test "a fixed price needs its paying adults in the child's room" {
  var planner = start_on(sample_with(kids_rate))
  planner.show_whole_pages()
  expect planner.press(add_ann_and_cy + set_dates("2027-07-17", "7"))
    .contains(each("1. Cheapest 792.00", "Double: Ann, Cy (11) 792.00"))
  amend_contract(kids_rate, kids_rate.replace(`"paying_adults": 1`, `"paying_adults": 2`))
  expect planner.press("r").contains("1. Cheapest 1,104.00")
  family = planner.press("aBob\r39\r")
  expect ["1. Cheapest 1,428.00", "2. 156.00 more 1,584.00", "3. 336.00 more 1,764.00"].all(
    line => family.contains(line)
  )
}

test "a room gives up a fixed price for an offer only if that's cheaper" {
  var planner = start_on(sample_with(kids_rate))
  planner.show_whole_pages()
  expect planner.press("{add_ann_and_cy}{set_dates("2027-06-05", "4")}2").contains(
    each(
      "Cheapest: 396.00",
      "Double: Ann, Cy (11)",
      "Mid 132.00 66.00 66.00",
      "4 for 3: 1 night free",
    )
  )

  amend_contract(`"fixed_price": 40`, `"fixed_price": 30`)
  screen = planner.press("r")
  expect screen.contains("Cheapest: 384.00") and not screen.contains("free")
  amend_contract(`"fixed_price": 30`, `"fixed_price": 0`)
  expect planner.press("r").contains("Cheapest: 264.00")
}

test "a reload keeps the earlier contract if a fixed price is invalid" {
  var planner = start_on(sample_with(kids_rate))
  planner.show_whole_pages()
  _ = planner.press(add_family + set_dates("2027-07-17", "7"))
  for (discount, complaint) in fixtures.invalid_kids_rates() {
    write_contract(sample_with(discount))
    screen = planner.press("r")
    expect screen.contains("Still using the earlier contract.") and screen.contains(complaint)
    expect screen.contains("1. Cheapest 1,428.00")
  }
}

test "a raised fixed price shows on Saved and on the Calendar" {
  var planner = start_on(sample_with(kids_rate))
  planner.show_whole_pages()
  _ = planner.press("{add_family}{set_dates("2027-07-17", "7")}s")
  var next_run = start_on(sample_with(kids_rate.replace("40", "45")))
  next_run.show_whole_pages()
  saved = next_run.press("3")
  for line in [
    "Saved: 1,428.00 EUR",
    "Now: 1,458.00 EUR, up 30.00",
    "- Kids rate: 40.00 a night, ages 2-11, with 1 adult",
    "+ Kids rate: 45.00 a night, ages 2-11, with 1 adult",
  ] {
    expect saved.contains(line)
  }

  expect next_run.press_and_wait("c")
    .contains("55 up, 0 down, 153 unchanged, 0 newly possible, 0 no longer possible")
  expect next_run.calendar_rows().has("07-09 08-22 1,428.00 1,458.00 up 30.00")
}

test "no keys make the screen panic, at any size" (choices: Choices, columns: u8, rows: u8) {
  set_time_limit(120s)
  var planner = Planner()
  _ = planner.press(add_family)
  planner.session.resize((columns % 100, rows % 30))
  for choice in choices {
    events = planner.session.active_events()
    planner.session.send_event(events[choice % events.size])
    price_some_arrivals(2)
    _ = planner.press("")
  }
}

test "a comparison can be moved through and opened on the form, however small the screen" {
  set_time_limit(120s)
  var planner = compare_after([("52", "50")])
  for size in [(0, 0), (1, 1), (5, 24), (80, 5), (30, 10)] {
    planner.session.resize(size)
    _ = planner.press("{down}{end}")
  }

  _ = planner.press("\r")
  expect planner.app.page is :form and planner.app.form.stay.arrival == fixtures.date("2027-10-26")
}
