// Checks drawn quotes, their refusals and their breakdowns against the slow model.
import json
import random
import time { Date }
import /src/archive { Archive }
import /src/audit
import /src/billing { Bill }
import /src/breakdown
import /src/contract { ChildDiscount, Contract, RoomType }
import /src/fixtures { party_aged, report_lines }
import /src/form { Outcome }
import /src/model { Case, Room, shown }
import /src/money { Money }
import /src/quote { Arrangement, Quote }
import /src/report { Report }
import /src/repricing
import ./generators { SmallParty, random_case }

// Each room's table has each night once, in its season. A night is free or at the model's price,
// and together they come to the model's total.
fn Case.check_breakdown(self, arrangement: Arrangement) {
  var report = Report.new()
  breakdown.add_breakdown(edit report, arrangement, @terms)
  rows = report_lines(report)
    .map(line => line.words().map(word => Text(word)))
    .filter(cells => cells.size > 1 and Date.parse(cells[1]) is not none)
  dates = @night_dates()
  expect rows.size == dates.size * arrangement.bookings.size
  for number, booking in arrangement.bookings {
    room = @room_of(booking.bill) else panic("no such room")
    with_discounts =
      booking.bill.charges.any(charge => charge.fares.any(fare => fare.discount is not none))
    var total = 0
    for at, (season, cents) in @nights(room, with_discounts) else panic("the room is closed") {
      cells = rows[number * dates.size + at]
      expect cells[1] == "{dates[at]}" and cells[2] == season
      if cells[3] == "free" { continue }
      expect cells[3] == shown(cents)
      total += cents
    }

    expect @price(room) == total
  }
}

// Each guest has the model's price, by the model's discount. Only an offer takes discounts away.
fn Case.check_fares(self, room: Room, bill: Bill) {
  with_discounts = bill.offer is none
    or bill.charges.any(charge => charge.fares.any(fare => fare.discount is not none))
  for charge in bill.charges {
    expect charge.fares
      == room.people.map(person => @fare(room, person, charge.stretch.season, with_discounts))
  }
}

fn check_against_model(case: Case) -> Outcome {
  ranking = case.ranking()
  quoted = Quote(case.terms, case.party, case.stay) catch reason {
    expect ranking.is_empty() or case.party.travelers.is_empty()
    expect reason == case.refusal()
    return :refused(reason)
  }

  expect quoted.arrangements.map(each => (each.total().units, Int(each.bookings.size)))
    == ranking.first_items(5)
  for arrangement in quoted.arrangements {
    var sleepers = List<Size>()
    for booking in arrangement.bookings {
      room = case.room_of(booking.bill) else panic("no such room")
      expect case.price(room) == booking.bill.total().units
      case.check_fares(room, booking.bill)
      expect arrangement.bookings.count(each => each.bill.room == booking.bill.room)
        <= case.terms.rooms[room.kind].available
      sleepers += room.people
    }

    expect sleepers.sorted() == case.people()
    expect repricing.reprice(quoted, arrangement, case.terms) == arrangement.total()
  }

  case.check_breakdown(quoted.arrangements[0])

  // Whatever is quoted can be saved and read back.
  var archive = Archive.new()
  archive.add(quoted, Moment.epoch())
  read_back = json.decode_saved<Archive>(json.encode(archive)).quotes[0].quote
  expect read_back == quoted and audit.flaw_in(read_back) is none
  :quoted(quoted)
}

fn check_drawn_case(seed: u64, size: Int) -> Outcome {
  var rng = random.new(seed)
  check_against_model(random_case(edit rng, size))
}

test "quotes match the model" (seed: u64, size: SmallParty) { _ = check_drawn_case(seed, size) }

test "quotes for seven and eight match the model, and most have an answer" {
  set_time_limit(120s)
  var quoted = 0
  for seed in 0..100 {
    if check_drawn_case(u64(seed), 7 + seed % 2) is :quoted(_) { quoted += 1 }
  }

  expect quoted > 50
}

// Several children seldom share one of the drawn rooms, and that's where their places matter.
test "eight in one room match the model" (seed: u64) {
  var rng = random.new(seed)
  var case = random_case(edit rng, 8)
  case.party = case.party.without_wishes()
  case.terms.rooms = [
    RoomType { name: "A", available: 1, beds: 8, rates: case.terms.rooms[0].rates },
  ]
  _ = check_against_model(case)
}

// Here a child earns every discount. The amounts are so small that many fares are equal, even those
// of different percentages.
test "a child's choice among many discounts matches the model" (seed: u64) {
  var rng = random.new(seed), terms = Contract.sample()
  terms.rooms = [RoomType { ..terms.rooms[1], available: 1 }]
  terms.rooms[0].rates["High"].per_person = Money.units(rng.below(5))
  terms.child_discounts = List.filled_by(rng.below(7), number => {
    is_fixed = rng.below(2) == 0
    ChildDiscount {
      name: "Child {number}",
      max_age: 11,
      percent_off: if is_fixed { none } else { 10 * rng.below(11) },
      fixed_price: if is_fixed { Money.units(rng.below(5)) } else { none },
      paying_adults: 1,
    }
  })

  case = Case { terms, party: party_aged([40, 8]), stay: fixtures.stay_from("2027-07-17", 1) }
  expect check_against_model(case) is :quoted(_)
}

// The rules that came into play.
fn features(outcome: Outcome) -> List<Str> {
  match outcome {
    :refused(:nobody) => ["nobody"]
    :refused(:no_adult) => ["no adult"]
    :refused(:no_season(_)) => ["no season"]
    :refused(:wishes_unmet) => ["wishes unmet"]
    :refused(:no_rooms) => ["no rooms"]
    :quoted(quoted) => {
      var found = List<Str>()
      for booking in quoted.arrangements[0].bookings {
        charges = booking.bill.charges
        if charges.any(each => each.supplement > 0) { found.push("supplement") }
        if charges.any(each => each.fares.count(fare => fare.discount is not none) > 1) {
          found.push("two discounts")
        }

        if charges.count(each => each.free_nights > 0) > 1 {
          found.push("free nights in two seasons")
        }
      }

      found
    }
  }
}

test "the drawn cases reach each refusal and each kind of charge" {
  set_time_limit(120s)
  var counts = Map<Text, Int>()
  for seed in 0..500 {
    for feature in features(check_drawn_case(u64(seed), seed % 6)) { counts.increment(feature) }
  }

  expect counts.size == 8 and counts.all((_, count) => count >= 5)
}
