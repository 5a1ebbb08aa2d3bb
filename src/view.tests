// These tests press keys and read the screen, with no terminal and a fake disk.
import io
import json
import random
import ./contract { Contract }
import ./fixtures { kids_rate, sample_with }
import ./form { Outcome }
import ./keys { add_ann_and_cy, add_family, down, end, escape, left, set_dates, up }
import ./planner {
  Planner, amend_contract, disk_with_contract, price_some_arrivals, quotes_on_disk, restore,
  start_on, write_contract,
}
import ./storage { Storage }

with Fs, Disk, FileInfo, FileControl = disk_with_contract()

test "r loads a changed contract, and keeps the earlier one if that's invalid" {
  var planner = Planner()
  expect planner.press("r").contains("The contract is unchanged.")
  amend_contract("Miramar", "Bellevue")
  expect planner.press("r").contains("Hotel Bellevue · EUR")
  amend_contract("2027-05-28", "2027-05-29")
  expect planner.press("r")
    .contains("Still using the earlier contract. hotel.json: 2027-05-29 is in both")
  screen = planner.press(end)
  expect screen.contains("Hotel Bellevue · EUR") and not screen.contains("Still using")
}

const warning = "The contract's file has changed. Press r to load it."

test "every page warns of a changed contract file, until r loads it" {
  var planner = Planner()
  _ = planner.press("{add_family}s")
  amend_contract("52", "55")
  expect planner.press("3").contains(each(warning, "624.00 EUR, unchanged"))
  for page in ["1", "2", "4", "5"] { expect planner.press(page).contains(warning) }
  expect not planner.press("r").contains(warning)
  loaded = planner.press("3")
  expect loaded.contains("660.00 EUR, up 36.00") and not loaded.contains(warning)
  amend_contract(`"per_person": 55`, `"per_person": 56`)
  expect planner.press(down).contains(warning)
}

test "the warning goes by the file's text, and outlasts a reload that fails" {
  var planner = Planner()
  _ = planner.press(add_family)
  io.save("hotel.json", contract.sample_source)
  expect not planner.press(down).contains(warning)

  if each(true, false) {
    io.save("hotel.json", contract.sample_source[..100])
  } else {
    io.remove("hotel.json")
  }

  expect planner.press(down).contains(warning)
  expect planner.press("r").contains("Still using the earlier contract. hotel.json: ")
  expect planner.press(down).contains(warning)
  io.save("hotel.json", contract.sample_source)
  expect not planner.press(down).contains(warning)

  io.save("hotel.json", concat([contract.sample_source, " "]))
  expect planner.press(down).contains(warning)
  reloaded = planner.press("r")
  expect reloaded.contains("The contract is unchanged.") and not reloaded.contains(warning)
  expect not planner.press(down).contains(warning)
}

test "under the warning, a save and an export are still at the loaded contract's prices" {
  var planner = Planner()
  _ = planner.press_and_wait("{add_family}5")
  amend_contract("52", "55")
  expect planner.press("s").contains("Saved as quote 1.")
  expect quotes_on_disk()[0].quote.lowest_price() == 624
  expect planner.export()[1].starts_with("2027-04-01,7,624.00,")
  expect planner.press(down).contains(warning)
}

// What the contract's file may hold, and whether that can be loaded. With none, it's missing.
fn contract_versions() -> List<(List<u8>?, Bool)> {
  sample = contract.sample_source
  [
    (copy sample, true),
    (sample.replace("52", "55"), true),
    (concat([sample, " "]), true),
    (copy sample[..100], false),
    (List<u8>(), false),
    (none, false),
  ]
}

test "after any key, on any page or dialog, it warns just if the file isn't what was loaded" (
  seed: u64,
) {
  set_time_limit(120s)
  versions = contract_versions()
  var rng = random.new(seed), planner = Planner(), on_disk = 0, loaded = 0
  _ = planner.press("{add_family}s")
  for _ in 0..60 {
    if rng.below(4) == 0 {
      on_disk = rng.below(versions.size)
      restore("hotel.json", versions[on_disk].0)
    }

    keys = planner.session.active_events().filter(event => event is :key(_, _))
    key = keys[rng.below(keys.size)]
    if key is :key(:char('q'), _) { continue }
    if key is :key(:char('r'), _) and planner.app.dialog is none and versions[on_disk].1 {
      loaded = on_disk
    }

    planner.session.send_event(key)
    expect planner.press("").contains(warning) == (on_disk != loaded)
    expect planner.app.form.terms == Contract.parse(versions[loaded].0 else panic("it was loaded"))
  }
}

test "the built-in sample never warns, and nor does a contract that isn't from an ordinary file" {
  Fs.files["/dev/contract"] = copy contract.sample_source
  contract_file: Path? = if each(true, false) { "/dev/contract" } else { none }
  var planner = Planner()
  planner.app = App.open(Storage { ..planner.app.storage, contract_file })
  Fs.files.clear()
  expect not planner.press(add_family).contains(warning)
}

test "a hotel's name that doesn't fit beside the tabs is cut, and its currency isn't" {
  amend_contract("Hotel Miramar", "Grand Hotel Miramar Palace")
  var planner = Planner()
  expect planner.press("").lines()[0].ends_with("5 Calendar Grand Hotel Miram… · EUR")
}

test "a saved quote is the same in the next run, whatever has happened to the contract" {
  var planner = Planner()
  expect planner.press("s").contains("There's no quote to save.")
  expect planner.press("{add_family}wt\rs").contains("Saved as quote 1.")
  amend_contract("52", "55")
  expect quotes_on_disk().map(saved => Outcome.quoted(saved.quote)) == [planner.app.form.outcome]
}

test "a save that fails says so, and can be tried again" {
  var planner = Planner()
  Fs.free_bytes = 0
  expect planner.press("{add_family}s").contains("Couldn't save the quote.")
  expect planner.app.archive.quotes.is_empty()
  Fs.free_bytes = 1 << 20
  expect planner.press("s").contains("Saved as quote 1.")
}

test "a file that isn't saved quotes is never replaced" {
  var planner = Planner()
  contents = each("", "\{}", "shopping list")
  Fs.files["quotes.json"] = copy contents.bytes
  expect planner.press("{add_family}s").contains("doesn't hold saved quotes")
  expect Fs.files["quotes.json"] == contents
  expect Planner() fails storage.StorageError { .. }
}

test "a file with a fare missing from a quote is refused, and never replaced" {
  var planner = Planner()
  damaged = fixtures.saved_file.replace(`"fares":[{"price":52.00},`, `"fares":[`)
  Fs.files["quotes.json"] = copy damaged.bytes
  expect Planner() fails storage.StorageError {
    message: "quotes.json is damaged: quote 1 has a bill without one fare for each guest",
  }

  expect planner.press("{add_family}s").contains("Couldn't save the quote. quotes.json is damaged")
  expect Fs.files["quotes.json"] == damaged
}

test "a quote that can't be read is named by its number, and not by its place in the file" {
  var planner = Planner()
  expect planner.press("{add_family}ss>s3{end}xyxy").contains("Deleted quote 2.")
  Fs.files["quotes.json"] = Fs.files["quotes.json"].replace("2027-04-09", "2027-04-31")
  message = {
    _ = Planner()
    "accepted"
  } catch e {
    e.message
  }

  expect message.starts_with("quotes.json: quote 3 can't be read: quote.stay.departure: ")
}

test "a save is refused if the file has used its last quote number" {
  full = fixtures.saved_file.replace(`"next_number":2`, `"next_number":9223372036854775807`)
  Fs.files["quotes.json"] = copy full.bytes
  var planner = Planner()
  expect planner.press("{add_family}s").contains("quotes.json has no quote numbers left")
  expect Fs.files["quotes.json"] == full
}

test "a file that the first version saved is still read" {
  Fs.files["quotes.json"] = copy fixtures.saved_file.bytes
  var planner = Planner()
  expect planner.press("3").contains("Now: 624.00 EUR, unchanged")
}

test "deleting asks first, and leaves a quote that another planner has saved meanwhile" {
  var planner = Planner(), colleague = Planner()
  expect planner.press("{add_family}s>s3x").contains("Delete quote 2 for good?")
  expect planner.press(each("n", escape)).contains("Quote 2 under today's contract")
  _ = colleague.press("{add_family}s")
  expect planner.press("xy").contains("Deleted quote 2.")
  expect quotes_on_disk().map(saved => saved.number) == [1, 3]
  expect planner.press("{end}xyxy").contains("None yet.")
  expect planner.press("s").contains("Saved as quote 4.")
}

test "deleting leaves another quote that has the same number in a replaced file" {
  var planner = Planner()
  expect planner.press("{add_family}s3").contains("Quote 1 under today's contract")
  _ = Fs.files.swap_remove("quotes.json")
  var colleague = Planner()
  expect colleague.press("aZed\r50\rs").contains("Saved as quote 1.")

  screen = planner.press("xy")
  expect quotes_on_disk() == colleague.app.archive.quotes
  expect screen.contains("Quote 1 has been changed or removed, so nothing was deleted.")
  expect screen.contains("Zed")
}

test "whatever is done to the file meanwhile, a planner removes only the quote that they chose" (
  seed: u64,
) {
  set_time_limit(120s)
  var rng = random.new(seed), planners = [Planner(), Planner()], versions: List<List<u8>?> = [none]
  _ = planners[0].press("aAnn\r41\r3")
  _ = planners[1].press("aZed\r50\r3")
  for _ in 0..20 {
    if rng.below(3) == 0 { restore("quotes.json", versions[rng.below(versions.size)]) }
    before = quotes_on_disk()
    edit planner = planners[rng.below(2)]
    if rng.below(2) == 0 and planner.app.archive.quotes.last() is some(newest) {
      chosen = copy newest
      screen = planner.press("xy")
      expect quotes_on_disk() == before.filter(saved => saved != chosen)
      expect screen.contains("Deleted quote") == before.has(chosen)
    } else {
      _ = planner.press("s")
      after = quotes_on_disk()
      expect after.size == before.size + 1 and after[..before.size] == before
    }

    versions.push(Fs.files.get("quotes.json"))
  }
}

type Choices = List<u8> where it.size <= 40

test "a child pays a fixed price, which the breakdown names and the contract shows" {
  var planner = start_on(sample_with(kids_rate))
  planner.show_whole_pages()
  expect planner.press(add_family + set_dates("2027-07-17", "7")).contains(
    each(
      "1. Cheapest 1,428.00",
      "Triple: Ann, Bob, Cy (11) 1,428.00",
      "2. 24.00 more 1,452.00",
      "Single: Bob 660.00",
      "Double: Ann, Cy (11) 792.00",
    )
  )

  nights = planner.press("2")
  expect nights.count("High 238.00 99.00 99.00 40.00") == 6
  expect nights.contains("Cy (11): Kids rate in High season")
  expect planner.press("4").contains("Kids rate: 40.00 a night, ages 2-11, with 1 adult")
}

test "a percentage or a fixed price is chosen for each season" {
  var planner = start_on(sample_with(kids_rate))
  planner.show_whole_pages()
  expect planner.press("{add_family}{set_dates("2027-07-05", "7")}2").contains(
    each(
      "1. Cheapest: 1,191.00",
      "Triple: Ann, Bob, Cy (11)",
      "2027-07-08 Mid 178.75 71.50 71.50 35.75",
      "2027-07-09 Mid free",
      "2027-07-10 High 238.00 99.00 99.00 40.00",
      "Cy (11): First child in Mid season, Kids rate in High season",
    )
  )
}

test "the lower fare wins, and at equal fares the discount that's listed first" {
  var planner = start_on(sample_with(kids_rate.replace("40", `49.50, "seasons": ["High"]`)))
  planner.show_whole_pages()
  last = planner.press("{add_family}{set_dates("2027-07-17", "7")}2")
  expect last.contains("Cheapest: 1,485.00") and last.contains("Cy (11): First child in High")

  var terms = Contract.parse(Fs.files["hotel.json"])
  terms.child_discounts.insert(0, terms.child_discounts.remove(6))
  var at_top = start_on(json.encode(terms))
  first = at_top.press("{add_family}{set_dates("2027-07-17", "7")}2")
  expect first.contains("Cheapest: 1,485.00") and first.contains("Cy (11): Kids rate in High")

  write_contract(sample_with(kids_rate.replace("40", `49.49, "seasons": ["High"]`)))
  lower = planner.press("r")
  expect lower.contains("Cheapest: 1,484.94") and lower.contains("Cy (11): Kids rate in High")
}

test "a fixed price needs its paying adults in the child's room" {
  var planner = start_on(sample_with(kids_rate))
  planner.show_whole_pages()
  expect planner.press(add_ann_and_cy + set_dates("2027-07-17", "7"))
    .contains(each("1. Cheapest 792.00", "Double: Ann, Cy (11) 792.00"))
  amend_contract(kids_rate, kids_rate.replace(`"paying_adults": 1`, `"paying_adults": 2`))
  expect planner.press("r").contains("1. Cheapest 1,104.00")
  family = planner.press("aBob\r39\r")
  expect ["1. Cheapest 1,428.00", "2. 156.00 more 1,584.00", "3. 336.00 more 1,764.00"].all(
    line => family.contains(line)
  )
}

test "a room gives up a fixed price for an offer only if that's cheaper" {
  var planner = start_on(sample_with(kids_rate))
  planner.show_whole_pages()
  expect planner.press("{add_ann_and_cy}{set_dates("2027-06-05", "4")}2").contains(
    each(
      "Cheapest: 396.00",
      "Double: Ann, Cy (11)",
      "Mid 132.00 66.00 66.00",
      "4 for 3: 1 night free",
    )
  )

  amend_contract(`"fixed_price": 40`, `"fixed_price": 30`)
  screen = planner.press("r")
  expect screen.contains("Cheapest: 384.00") and not screen.contains("free")
  amend_contract(`"fixed_price": 30`, `"fixed_price": 0`)
  expect planner.press("r").contains("Cheapest: 264.00")
}

test "a reload keeps the earlier contract if a fixed price is invalid" {
  var planner = start_on(sample_with(kids_rate))
  planner.show_whole_pages()
  _ = planner.press(add_family + set_dates("2027-07-17", "7"))
  for (discount, complaint) in fixtures.invalid_kids_rates() {
    write_contract(sample_with(discount))
    screen = planner.press("r")
    expect screen.contains("Still using the earlier contract.") and screen.contains(complaint)
    expect screen.contains("1. Cheapest 1,428.00")
  }
}

test "a raised fixed price shows on Saved and on the Calendar" {
  var planner = start_on(sample_with(kids_rate))
  planner.show_whole_pages()
  _ = planner.press("{add_family}{set_dates("2027-07-17", "7")}s")
  var next_run = start_on(sample_with(kids_rate.replace("40", "45")))
  next_run.show_whole_pages()
  saved = next_run.press("3")
  for line in [
    "Saved: 1,428.00 EUR",
    "Now: 1,458.00 EUR, up 30.00",
    "- Kids rate: 40.00 a night, ages 2-11, with 1 adult",
    "+ Kids rate: 45.00 a night, ages 2-11, with 1 adult",
  ] {
    expect saved.contains(line)
  }

  expect next_run.press_and_wait("c")
    .contains("55 up, 0 down, 153 unchanged, 0 newly possible, 0 no longer possible")
  expect next_run.calendar_rows().has("07-09 08-22 1,428.00 1,458.00 up 30.00")
}

test "no keys make the screen panic, at any size" (choices: Choices, columns: u8, rows: u8) {
  set_time_limit(120s)
  var planner = Planner()
  _ = planner.press(add_family)
  planner.session.resize((columns % 100, rows % 30))
  for choice in choices {
    events = planner.session.active_events()
    planner.session.send_event(events[choice % events.size])
    price_some_arrivals(2)
    _ = planner.press("")
  }
}
