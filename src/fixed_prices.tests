// A child's fixed price, on each page that shows one.
import json
import ./contract { Contract }
import ./fixtures { kids_rate, sample_with }
import ./keys { add_ann_and_cy, add_family, set_dates }
import ./planner { amend_contract, disk_with_contract, start_on, write_contract }

with Fs, Disk, FileInfo, FileControl = disk_with_contract()

test "a child pays a fixed price, which the breakdown names and the contract shows" {
  var planner = start_on(sample_with(kids_rate))
  planner.show_whole_pages()
  expect planner.press(add_family + set_dates("2027-07-17", "7")).contains(
    each(
      "1. Cheapest 1,428.00",
      "Triple: Ann, Bob, Cy (11) 1,428.00",
      "2. 24.00 more 1,452.00",
      "Single: Bob 660.00",
      "Double: Ann, Cy (11) 792.00",
    )
  )

  nights = planner.press("2")
  expect nights.count("High 238.00 99.00 99.00 40.00") == 6
  expect nights.contains("Cy (11): Kids rate in High season")
  expect planner.press("4").contains("Kids rate: 40.00 a night, ages 2-11, with 1 adult")
}

test "a percentage or a fixed price is chosen for each season" {
  var planner = start_on(sample_with(kids_rate))
  planner.show_whole_pages()
  expect planner.press("{add_family}{set_dates("2027-07-05", "7")}2").contains(
    each(
      "1. Cheapest: 1,191.00",
      "Triple: Ann, Bob, Cy (11)",
      "2027-07-08 Mid 178.75 71.50 71.50 35.75",
      "2027-07-09 Mid free",
      "2027-07-10 High 238.00 99.00 99.00 40.00",
      "Cy (11): First child in Mid season, Kids rate in High season",
    )
  )
}

test "the lower fare wins, and at equal fares the discount that's listed first" {
  var planner = start_on(sample_with(kids_rate.replace("40", `49.50, "seasons": ["High"]`)))
  planner.show_whole_pages()
  last = planner.press("{add_family}{set_dates("2027-07-17", "7")}2")
  expect last.contains("Cheapest: 1,485.00") and last.contains("Cy (11): First child in High")

  var terms = Contract.parse(Fs.files["hotel.json"])
  terms.child_discounts.insert(0, terms.child_discounts.remove(6))
  var at_top = start_on(json.encode(terms))
  first = at_top.press("{add_family}{set_dates("2027-07-17", "7")}2")
  expect first.contains("Cheapest: 1,485.00") and first.contains("Cy (11): Kids rate in High")

  write_contract(sample_with(kids_rate.replace("40", `49.49, "seasons": ["High"]`)))
  lower = planner.press("r")
  expect lower.contains("Cheapest: 1,484.94") and lower.contains("Cy (11): Kids rate in High")
}

test "a fixed price is only given in a room whose rate isn't below it" {
  var planner = start_on(sample_with(kids_rate.replace("40", "95")))
  double = planner.press("{add_ann_and_cy}{set_dates("2027-07-17", "7")}2")
  triple = planner.press(" ")
  expect double.contains(each("Cheapest: 1,104.00", "Double: Ann, Cy (11)", "Cy (11): no discount"))
  expect triple.contains("2. 60.00 more: 1,164.00") and triple.contains("Triple: Ann, Cy (11)")
  expect triple.count("High 194.00 99.00 95.00") == 6
  expect triple.contains("Cy (11): Kids rate in High season")
}

test "a fixed price needs its paying adults in the child's room" {
  var planner = start_on(sample_with(kids_rate))
  planner.show_whole_pages()
  expect planner.press(add_ann_and_cy + set_dates("2027-07-17", "7"))
    .contains(each("1. Cheapest 792.00", "Double: Ann, Cy (11) 792.00"))
  amend_contract(kids_rate, kids_rate.replace(`"paying_adults": 1`, `"paying_adults": 2`))
  expect planner.press("r").contains("1. Cheapest 1,104.00")
  family = planner.press("aBob\r39\r")
  expect ["1. Cheapest 1,428.00", "2. 156.00 more 1,584.00", "3. 336.00 more 1,764.00"].all(
    line => family.contains(line)
  )
}

test "a room gives up a fixed price for an offer only if that's cheaper" {
  var planner = start_on(sample_with(kids_rate))
  planner.show_whole_pages()
  expect planner.press("{add_ann_and_cy}{set_dates("2027-06-05", "4")}2").contains(
    each(
      "Cheapest: 396.00",
      "Double: Ann, Cy (11)",
      "Mid 132.00 66.00 66.00",
      "4 for 3: 1 night free",
    )
  )

  amend_contract(`"fixed_price": 40`, `"fixed_price": 30`)
  screen = planner.press("r")
  expect screen.contains("Cheapest: 384.00") and not screen.contains("free")
  amend_contract(`"fixed_price": 30`, `"fixed_price": 0`)
  expect planner.press("r").contains("Cheapest: 264.00")
}

test "a reload keeps the earlier contract if a fixed price is invalid" {
  var planner = start_on(sample_with(kids_rate))
  planner.show_whole_pages()
  _ = planner.press(add_family + set_dates("2027-07-17", "7"))
  for (discount, complaint) in fixtures.invalid_kids_rates() {
    write_contract(sample_with(discount))
    screen = planner.press("r")
    expect screen.contains("Still using the earlier contract.") and screen.contains(complaint)
    expect screen.contains("1. Cheapest 1,428.00")
  }
}

test "a raised fixed price shows on Saved and on the Calendar" {
  var planner = start_on(sample_with(kids_rate))
  planner.show_whole_pages()
  _ = planner.press("{add_family}{set_dates("2027-07-17", "7")}s")
  var next_run = start_on(sample_with(kids_rate.replace("40", "45")))
  next_run.show_whole_pages()
  saved = next_run.press("3")
  for line in [
    "Saved: 1,428.00 EUR",
    "Now: 1,458.00 EUR, up 30.00",
    "- Kids rate: 40.00 a night, ages 2-11, with 1 adult",
    "+ Kids rate: 45.00 a night, ages 2-11, with 1 adult",
  ] {
    expect saved.contains(line)
  }

  expect next_run.press_and_wait("c")
    .contains("55 up, 0 down, 153 unchanged, 0 newly possible, 0 no longer possible")
  expect next_run.calendar_rows().has("07-09 08-22 1,428.00 1,458.00 up 30.00")
}
