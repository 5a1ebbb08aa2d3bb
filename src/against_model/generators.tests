// Draws contracts, parties, stays and changes to a contract, for the checks in this folder.
import json
import random
import time { Date }
import /src/contract { Age, ChildDiscount, Contract, Name, Names, Offer, Rate, RoomType, Season }
import /src/fixtures { date, party_aged }
import /src/model { Case }
import /src/money { Money, Price }
import /src/stay { Stay }

// The drawn dates run over the end of a year.
fn day(number: Int) -> Date {
  date("2027-12-20").plus_days(number) else panic("it's a small number")
}

fn some_of(edit rng: random.Rng, names: [Name]) -> Names? {
  if rng.below(2) == 0 { none } else { Names.of(names.filter(_ => rng.below(3) > 0)) }
}

fn season_names(terms: Contract) -> List<Name> {
  Set.of(terms.seasons.map(each => each.name)).keys()
}

fn random_room(edit rng: random.Rng, name: Name, seasons: [Name]) -> RoomType {
  var rates = Map<Text, Rate>()
  for season in seasons {
    if rng.below(15) == 0 { continue }

    // Round prices make ties likely, and odd ones need rounding.
    cents = if rng.below(2) == 0 { 5000 * rng.below(3) } else { rng.below(15_000) }
    rates[season] = Rate {
      per_person: Money.units(cents),
      single_supplement: Money(10 * rng.below(4)),
    }
  }

  beds = 1 + rng.below(5)
  RoomType {
    name,
    available: rng.below(5),
    beds,
    min_guests: if rng.below(3) == 0 { 1 + rng.below(beds) } else { 1 },
    max_adults: if rng.below(3) == 0 { 1 + rng.below(3) } else { none },
    rates,
  }
}

// Seasons of one night or more, in any order. There may be gaps, and neighbors may share a name.
fn random_seasons(edit rng: random.Rng) -> List<Season> {
  names: List<Name> = ["Low", "Mid", "High", "Fair"]
  longest = [2, 6, 12, 40][rng.below(4)]
  has_gaps = rng.below(4) == 0
  var seasons = List<Season>(), first = 0
  while first < 30 {
    last = first + rng.below(longest)
    seasons.push(Season {
      name: names[rng.below(4)],
      first_night: day(first),
      last_night: day(last),
    })

    first = last + 1 + (if has_gaps { rng.below(2) * rng.below(3) } else { 0 })
  }

  rng.shuffle(edit seasons)
  seasons
}

// Round ones tie with round rates and percentages of them, and any may be above a room's rate.
fn random_fixed_price(edit rng: random.Rng) -> Price {
  Money.units(if rng.below(2) == 0 { 2500 * rng.below(5) } else { rng.below(12_000) })
}

// Half of the age ranges are wide, so that they overlap, and the rest are anywhere.
fn random_discount(edit rng: random.Rng, name: Name, terms: Contract) -> ChildDiscount {
  (one, other) = if rng.below(2) == 0 {
    (rng.below(terms.adult_age / 3), terms.adult_age - 1 - rng.below(terms.adult_age / 2))
  } else {
    (rng.below(terms.adult_age), rng.below(terms.adult_age))
  }

  percent = if rng.below(2) == 0 { 25 * rng.below(5) } else { rng.below(101) }
  is_fixed = rng.below(3) == 0
  ChildDiscount {
    name,
    min_age: min(one, other),
    max_age: max(one, other),
    nth_child: if rng.below(2) == 0 { 1 + rng.below(3) } else { none },
    percent_off: if is_fixed { none } else { percent },
    fixed_price: if is_fixed { random_fixed_price(edit rng) } else { none },
    paying_adults: [1, 1, 2, 2, 3][rng.below(5)],
    seasons: some_of(edit rng, season_names(terms)),
    rooms: some_of(edit rng, terms.rooms.map(room => room.name)),
  }
}

fn random_offer(edit rng: random.Rng, name: Name, terms: Contract) -> Offer {
  pay = 1 + rng.below(5)
  Offer {
    name,
    stay: pay + 1 + rng.below(3),
    pay,
    repeats: rng.below(2) == 0,
    with_child_discounts: rng.below(2) == 0,
    seasons: some_of(edit rng, season_names(terms)),
    rooms: some_of(edit rng, terms.rooms.map(room => room.name)),
  }
}

// Two discounts, or two offers, may have one name.
fn draw_discounts_and_offers(edit rng: random.Rng, edit terms: Contract) {
  terms.child_discounts =
    List.filled_by(rng.below(7), _ => random_discount(edit rng, "Child {rng.below(4)}", terms))
  terms.free_night_offers =
    List.filled_by(rng.below(4), _ => random_offer(edit rng, "Offer {rng.below(3)}", terms))
}

fn random_contract(edit rng: random.Rng) -> Contract {
  var terms = Contract {
    hotel: "Random",
    currency: "EUR",
    adult_age: [6, 12, 16, 17, 18, 21][rng.below(6)],
    seasons: random_seasons(edit rng),
    rooms: [],
  }

  for name in ["A", "B", "C"] {
    terms.rooms.push(random_room(edit rng, name, season_names(terms)))
  }

  draw_discounts_and_offers(edit rng, edit terms)

  // Going through the reader shows that a planner could have written it.
  Contract.parse(json.encode(terms))
}

// Ages lean toward twins, and toward either side of a limit in the contract.
fn random_ages(edit rng: random.Rng, size: Int, terms: Contract) -> List<Age> {
  limits = terms.child_discounts.flat_map(each => [Int(each.min_age), each.max_age + 1])
    + [terms.adult_age]
  var ages = List<Age>()
  for _ in 0..size {
    age = match rng.below(10) {
      0..=4 => terms.adult_age + rng.below(2) * rng.below(70)
      5 => rng.choice(ages) else 40
      6 | 7 => max(limits[rng.below(limits.size)] - rng.below(2), 0)
      else => rng.below(terms.adult_age)
    }

    ages.push(age)
  }

  ages
}

pub type SmallParty = Int where 0 <= it <= 6

pub fn random_case(edit rng: random.Rng, size: Int) -> Case {
  terms = random_contract(edit rng)
  var party = party_aged(random_ages(edit rng, size, terms))
  for _ in 0..rng.below(min(size, 3) + 1) {
    (one, other) = (rng.below(size), rng.below(size))
    if one != other {
      party.set_wish(one, other, if rng.below(2) == 0 { :together } else { :apart })
    }
  }

  // A few stays begin before the first season, or end after the last.
  arrival = rng.below(18) - 1
  stay = Stay { arrival: day(arrival), departure: day(arrival + 1 + rng.below(17)) }
  Case { terms, party, stay }
}

// Changes one thing, as a hotel might between two versions of its contract.
pub fn amend(edit rng: random.Rng, edit terms: Contract) {
  at = rng.below(terms.rooms.size)
  other = random_room(edit rng, terms.rooms[at].name, season_names(terms))
  match rng.below(9) {
    0 => terms.rooms[at].rates = other.rates
    1 => terms.rooms[at].available = rng.below(3)
    2 => terms.rooms[at] = RoomType { ..other, rates: terms.rooms[at].rates }
    3 => terms.rooms[at].name = "New {terms.rooms[at].name}"
    4 => rng.shuffle(edit terms.rooms)
    5 => terms.seasons = random_seasons(edit rng)
    6 => terms.adult_age += 1 + rng.below(3)
    7 => if terms.rooms.size > 1 { _ = terms.rooms.remove(at) }
    else => draw_discounts_and_offers(edit rng, edit terms)
  }
}
