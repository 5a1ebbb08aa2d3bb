// The calendar by itself, and then compared with a saved quote.
import json
import /src/contract { Contract, Rate, RoomType, Season }
import /src/fixtures
import /src/keys { add_adults, add_family, down, end, set_dates }
import /src/money
import /src/planner {
  Planner, amend_contract, compare_after, disk_with_contract, price_some_arrivals, start_on,
  write_contract,
}
import /src/pricer { Pricer }
import /src/prices { Day }
import ./styles

with Fs, Disk, FileInfo, FileControl = disk_with_contract()

test "the calendar prices every arrival, opens one on the form, and follows the nights" {
  var planner = Planner()
  summary = "208 of 214 arrivals priced, from 624.00 to 1,485.00"
  expect planner.press_and_wait("{add_family}5").contains(summary)
  rows = planner.calendar_rows()
  expect rows.size == 26 and rows[25] == "10-26 10-31 no season"
  expect rows[..2] == ["04-01 05-22 624.00 Triple", "05-23 05-23 698.75 Triple"]

  on_form = planner.press("{down}\r")
  expect on_form.contains("Arrive Sun 2027-05-23") and on_form.contains("1. Cheapest 698.75")
  longer = "201 of 214 arrivals priced, from 1,248.00 to 2,970.00"
  expect planner.press_and_wait("5>>>>>>>").contains(longer)
  expect planner.calendar_rows()[0] == "04-01 05-15 1,248.00 Triple"

  // The summary doesn't scroll away.
  at_end = planner.press(end)
  expect at_end.contains(longer) and at_end.contains("2027-10-19 2027-10-31 no season")
  expect planner.press_and_wait("<<<<<<<").contains(summary)
}

test "the calendar follows closed rooms and wishes" {
  var terms = Contract.sample()
  for edit room in terms.rooms[2..] { _ = room.rates.swap_remove("High") }
  var planner = start_on(json.encode(terms))
  _ = planner.press_and_wait("{add_family}5")
  expect planner.calendar_rows().has("07-09 08-22 1,764.00 Single + Double")
  expect planner.press_and_wait("1wt{down}t\r5")
    .contains("153 of 214 arrivals priced, from 624.00 to 1,072.50")
  expect planner.calendar_rows().has("07-04 08-27 wishes unmet")
}

test "nobody has no calendar, and a child alone has one with no prices" {
  var planner = Planner()
  expect planner.press("5").contains("Nobody is in the party yet.")
  expect planner.calendar_rows().is_empty() and Pricer.next_job() is none
  expect planner.press_and_wait("1aCy\r11\r5").contains("│ 0 of 214 arrivals priced │")
  expect planner.calendar_rows() == ["04-01 10-25 no adult", "10-26 10-31 no season"]
}

test "a calendar has at most 1,100 arrivals" {
  set_time_limit(120s)
  amend_contract("2027-10-31", "2030-04-04")
  var planner = Planner()
  expect planner.press_and_wait("{add_family}5").contains("1,094 of 1,100 arrivals priced")
  amend_contract("2030-04-04", "2030-04-05")
  expect planner.press("r").contains("too many arrivals for a calendar: 1,101. The most is 1,100.")
  expect planner.calendar_rows().is_empty() and Pricer.next_job() is none
  expect planner.press("1").contains("1. Cheapest 624.00")
}

test "a stay that would end after the last date has no season, and can't go on the form" {
  var terms = Contract.sample()
  terms.seasons = [
    Season {
      name: "Low",
      first_night: fixtures.date("9999-12-20"),
      last_night: fixtures.date("9999-12-29"),
    },
    Season {
      name: "Mid",
      first_night: fixtures.date("9999-12-30"),
      last_night: fixtures.date("9999-12-30"),
    },
    Season {
      name: "High",
      first_night: fixtures.date("9999-12-31"),
      last_night: fixtures.date("9999-12-31"),
    },
  ]
  var planner = start_on(json.encode(terms))
  expect planner.press_and_wait("{add_family}5").contains("9999-12-25 9999-12-31 no season")
  expect planner.press("{end}\r").contains("The form can't take a stay that ends after")
}

test "an unfinished calendar shows how far it has got, and none of it outlasts its party" {
  set_time_limit(120s)
  var planner = Planner()
  expect planner.press("{add_adults(8)}5").contains("0 of 214 arrivals done")
  price_some_arrivals(3)
  expect planner.press("").contains("3 of 214 arrivals done")
  expect planner.calendar_rows() == ["04-01 04-03 2,304.00 Double + Double + Double + Double"]

  late = Day((Pricer.next_job() else panic("it's unfinished")).inquiry, fixtures.date("2027-04-01"))
  _ = planner.press("1x5")
  Pricer.deliver(late)
  expect planner.calendar_rows().is_empty()
  _ = planner.press_and_wait("")
  rows = planner.calendar_rows()
  with Pricer = pricer.Workbench.new() {
    var fresh = Planner()
    _ = fresh.press_and_wait("{add_adults(7)}5")
    expect rows == fresh.calendar_rows()
  }
}

test "a calendar is priced once it's opened, and again only after a change that matters" {
  set_time_limit(120s)
  var planner = Planner()
  _ = planner.press("aAnn\r41\raBob\r39\rs234")
  expect Pricer.next_job() is none

  // It's finished behind another page.
  _ = planner.press_and_wait("54")
  expect planner.press("1]s3r5").contains("208 of 214 arrivals priced")
    and Pricer.next_job() is none

  amend_contract("48", "49")
  _ = planner.press("1{each("+", "x", "wa\r", ">", "r")}")
  expect Pricer.next_job() is none
  expect planner.press("5").contains("0 of 214 arrivals done") and Pricer.next_job() is not none
  _ = planner.press("1>")
  expect Pricer.next_job() is none
}

test "comparing shows the arrivals that went up, and both sides follow the party" {
  set_time_limit(120s)
  var planner = Planner()
  _ = planner.press("{add_family}{set_dates("2027-07-17", "7")}sx>")
  saved_file = copy Fs.files["quotes.json"]
  amend_contract("07-09", "07-02")
  amend_contract("07-10", "07-03")
  screen = planner.press_and_wait("r3c")
  expect screen.contains("Party of 3, 7 nights, compared with quote 1")
  expect screen.contains("12 up, 0 down, 196 unchanged, 0 newly possible, 0 no longer possible")
  expect planner.calendar_rows().has("06-27 06-27 1,072.50 1,141.25 up 68.75")
  expect planner.calendar_rows().has("07-02 07-03 1,072.50 1,485.00 up 412.50")

  expect planner.press("1").contains("Arrive Sat 2027-07-17")
  _ = planner.press_and_wait("{end}x5")
  expect planner.calendar_rows().has("07-02 07-03 792.00 1,104.00 up 312.00")
  expect planner.press("c").contains("208 of 214 arrivals priced, from 576.00 to 1,104.00")
  expect Fs.files["quotes.json"] == saved_file
}

test "a comparison covers the arrivals of both contracts" {
  var planner = compare_after([("04-01", "04-08"), ("10-31", "11-03")])
  expect planner.press(down)
    .contains("0 up, 0 down, 201 unchanged, 3 newly possible, 7 no longer possible")
  expect planner.style_of("no longer possible") == styles.bad
  rows = planner.calendar_rows()
  expect rows[0] == "04-01 04-07 624.00 no season no longer possible"
  expect rows.last_items(2)
    == ["10-26 10-28 no season 624.00 newly possible", "10-29 11-03 no season no season"]
}

test "only Now follows a reload, and another hotel's prices aren't counted as changes" {
  var planner = compare_after([("52", "50")])
  expect planner.calendar_rows()[0] == "04-01 05-22 624.00 600.00 down 24.00"
  expect planner.style_of("down") == styles.good
  amend_contract("Miramar", "Alpenblick")
  screen = planner.press_and_wait("r")
  expect screen.contains("Was: Hotel Miramar, in EUR. Now: Hotel Alpenblick, in EUR.")
  expect not screen.contains("unchanged") and planner.style_of("at another hotel") == styles.plain
  expect planner.calendar_rows()[0] == "04-01 05-22 624.00 600.00 at another hotel"
}

test "prices in another currency aren't counted as changes" {
  var planner = compare_after([("EUR", "CHF")])
  expect planner.press("").contains("Was: Hotel Miramar, in EUR. Now: Hotel Miramar, in CHF.")
  expect planner.calendar_rows()[0] == "04-01 05-22 624.00 624.00 in another currency"
}

test "comparing lasts until that very quote leaves the list" {
  var planner = Planner()
  expect planner.press("{add_family}s3c>s3\r3xy5").contains("8 nights, compared with quote 1")
  if each(true, false) {
    _ = planner.press("3xy")
  } else {
    _ = Fs.files.swap_remove("quotes.json")
    expect planner.press("s").contains("Saved as quote 1.")
  }

  screen = planner.press("5")
  expect screen.contains("From To Price Rooms") and not screen.contains("compared")
}

test "the calendar's dates and amounts are whole at 80 columns, up to the largest" {
  set_time_limit(120s)
  rate = money.Money(10.pow(each(0..10)))
  season = Season {
    name: "All",
    first_night: fixtures.date("2027-04-01"),
    last_night: fixtures.date("2030-04-04"),
  }

  rates: Map<Text, Rate> =
    Map.of_pairs([("All", Rate { per_person: rate, single_supplement: rate })])
  var terms = Contract {
    hotel: "Dear",
    currency: "EUR",
    adult_age: 18,
    seasons: [season],
    rooms: [RoomType { name: "Single 山", available: 8, beds: 1, rates }],
  }

  var planner = start_on(json.encode(terms))
  (was, half) = (money.format(rate * 16 * 1099), money.format(rate * 8 * 1099))
  plain = planner.press_and_wait("{add_adults(8)}{set_dates("2027-04-01", "1099")}s5")
  expect plain.contains("2027-04-01 2027-04-02 {was} Single 山 + ") and plain.contains("… │")
  expect plain.count(was) == 3

  terms.rooms[0].rates["All"].single_supplement = 0
  write_contract(json.encode(terms))
  compared = planner.press_and_wait("r3c")
  expect compared.contains("2027-04-01 2027-04-02 {was} {half} ")
  expect compared.contains(" down {half} │") and not compared.contains("…")
}

test "a comparison can be moved through and opened on the form, however small the screen" {
  set_time_limit(120s)
  var planner = compare_after([("52", "50")])
  for size in [(0, 0), (1, 1), (5, 24), (80, 5), (30, 10)] {
    planner.session.resize(size)
    _ = planner.press("{down}{end}")
  }

  _ = planner.press("\r")
  expect planner.app.page is :form and planner.app.form.stay.arrival == fixtures.date("2027-10-26")
}
