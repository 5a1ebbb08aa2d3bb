// Quotes a party's stay: works out who may have each room and at what price, and has the search
// choose among those.
part proofs/quote

import time { Date }
import ./billing { Bill }
import ./contract { Age, Contract, RoomType }
import ./fares { count_adults }
import ./money { Money }
import ./party { Group, Party, includes, is_part_of, max_travelers }
import ./search { Letting, Plan, Vacancy }
import ./stay { Stay, Stretch }

pub data Booking { room_type: Size, group: Group, bill: Bill }

pub data Arrangement { bookings: List<Booking> }

// The best arrangements, cheapest first, with all that they were worked out from.
pub data Quote { terms: Contract, party: Party, stay: Stay, arrangements: List<Arrangement> }
  where arrangements.size > 0

pub type NoQuote = nobody | no_adult | no_season(Date) | wishes_unmet | no_rooms

pub fn Arrangement.total(self) -> Money {
  claim result.units == cents(@bookings)

  @bookings.sum(booking => booking.bill.total())
}

pub fn Quote.lowest_price(self) -> Money { @arrangements[0].total() }

// Who may have a room to themselves.
pub spec fn is_allowed(party: Party, group: Group, room: RoomType, adult_age: Age) -> Bool {
  guests = party.members(group)
  is_part_of(group, party.everyone())
    and room.min_guests <= guests.size <= room.beds
    and (any guest in guests { guest.age >= adult_age })
    and (if room.max_adults is some(most) {
      guests.count(guest => guest.age >= adult_age) <= most
    } else {
      true
    })
    and every wish in party.wishes {
      if wish.sharing is :together {
        includes(group, wish.first) == includes(group, wish.second)
      } else {
        not includes(group, wish.first) or not includes(group, wish.second)
      }
    }
}

// The room is open, these guests may have it, and their bill is one that the contract allows.
spec fn is_valid_booking(
  terms: Contract,
  party: Party,
  stretches: [Stretch],
  booking: Booking,
) -> Bool {
  terms.rooms.get(booking.room_type) is some(room)
    and billing.has_rates(room, stretches)
    and is_allowed(party, booking.group, room, terms.adult_age)
    and booking.bill.is_by_contract(terms, room, stretches, party.members(booking.group))
}

// Each room has the bill that's best for its guests.
pub spec fn is_billed(
  terms: Contract,
  party: Party,
  stretches: [Stretch],
  bookings: [Booking],
) -> Bool {
  every booking in bookings {
    terms.rooms.get(booking.room_type) is some(room)
      and booking.bill == billing.bill_for(terms, room, stretches, party.members(booking.group))
  }
}

// Every traveler is in exactly one room, the hotel has that many, and each is validly booked.
pub spec fn is_valid(
  terms: Contract,
  party: Party,
  stretches: [Stretch],
  bookings: [Booking],
) -> Bool {
  (every position in 0..max_travelers {
    bookings.count(booking => includes(booking.group, position))
      == (if position < party.travelers.size { 1 } else { 0 })
  })
    and (every room_type, room in terms.rooms {
      bookings.count(booking => booking.room_type == room_type) <= room.available
    })
    and every booking in bookings { is_valid_booking(terms, party, stretches, booking) }
}

spec fn can_house(terms: Contract, party: Party, stretches: [Stretch]) -> Bool {
  any arrangement: Arrangement { is_valid(terms, party, stretches, arrangement.bookings) }
}

spec fn cents(bookings: [Booking]) -> Int { bookings.sum(booking => booking.bill.cents()) }

// If there's any valid arrangement, then there's a first one here, and it costs no more.
spec fn starts_with_cheapest(
  terms: Contract,
  party: Party,
  stretches: [Stretch],
  arrangements: [Arrangement],
) -> Bool {
  every rival: Arrangement {
    if is_valid(terms, party, stretches, rival.bookings) {
      arrangements.size > 0 and cents(arrangements[0].bookings) <= cents(rival.bookings)
    }
  }
}

pub spec fn is_cheapest_first(arrangements: [Arrangement]) -> Bool {
  every at in 1..arrangements.size {
    cents(arrangements[at - 1].bookings) <= cents(arrangements[at].bookings)
  }
}

// Whether just this group may sleep in such a room.
pub fn may_occupy(party: Party, group: Group, room: RoomType, adult_age: Age) -> Bool {
  claim result == is_allowed(party, group, room, adult_age)

  if not is_part_of(group, party.everyone()) { return false }
  guests = party.members(group)
  adults = count_adults(guests, adult_age)
  room.min_guests <= guests.size <= room.beds
    and 1 <= adults <= (room.max_adults else room.beds)
    and party.wishes.all(wish => wish.allows(group))
}

fn letting_for(
  terms: Contract,
  party: Party,
  stretches: [Stretch],
  room_type: Size,
  group: Group,
) -> Letting? {
  // No time goes on billing a group with someone who isn't in the party.
  claim before billing.bill_for(_, _, _, _) { group < 1 << party.travelers.size }
  claim (result is not none) == is_allowed(party, group, terms.rooms[room_type], terms.adult_age)
  claim if result is some(letting) {
    letting.price
        == billing.bill_for(terms, terms.rooms[room_type], stretches, party.members(group)).total()
      and billing.no_bill_is_under(
        letting.price.units,
        terms,
        terms.rooms[room_type],
        stretches,
        party.members(group),
      )
  }

  room = terms.rooms[room_type]
  if not may_occupy(party, group, room, terms.adult_age) { return none }
  guests = party.members(group)
  Letting {
    room_type,
    adults: count_adults(guests, terms.adult_age),
    guests: guests.size,
    price: billing.bill_for(terms, room, stretches, guests).total(),
  }
}

// Every room that's open, up to one of each type for each traveler, which is all that they could
// use.
fn find_vacancies(terms: Contract, party: Party, stretches: [Stretch]) -> List<Vacancy> {
  claim is_stock(terms, party, stretches, result)

  var vacancies = List<Vacancy>()
  for room_type, room in terms.rooms {
    invariant every vacancy in vacancies { is_priced(terms, party, stretches, vacancy) }
    invariant every kind, each in terms.rooms {
      vacancies.count(vacancy => vacancy.room_type == kind)
        == (if kind < room_type { usable(each, party, stretches) } else { 0 })
    }

    if not billing.is_open(room, stretches) { continue }
    lettings = List.filled_by(
      search.group_count,
      group => letting_for(terms, party, stretches, room_type, u8(group)),
    )
    vacancies.grow_by(min(room.available, party.travelers.size), Vacancy { room_type, lettings })
  }

  vacancies
}

fn itemize(
  terms: Contract,
  party: Party,
  stretches: [Stretch],
  vacancies: [Vacancy],
  plan: Plan,
) -> Arrangement {
  proved require is_stock(terms, party, stretches, vacancies)
  proved require search.is_sound(vacancies, vacancies.size, party.everyone(), plan)

  claim is_valid(terms, party, stretches, result.bookings)
  claim is_billed(terms, party, stretches, result.bookings)
  claim cents(result.bookings) == plan.total.units

  var bookings = List<Booking>()
  for at, group in plan.groups {
    invariant every position in 0..max_travelers {
      bookings.count(booking => includes(booking.group, position))
        == plan.groups[..at].count(each => includes(each, position))
    }

    invariant every booking in bookings { is_valid_booking(terms, party, stretches, booking) }
    invariant is_billed(terms, party, stretches, bookings)
    invariant every kind: Size {
      bookings.count(booking => booking.room_type == kind)
        <= vacancies[..at].count(vacancy => vacancy.room_type == kind)
    }

    invariant cents(bookings) == search.cents(vacancies, plan.groups[..at])

    if group == 0 { continue }
    room_type = vacancies[at].room_type
    bill = billing.bill_for(terms, terms.rooms[room_type], stretches, party.members(group))
    bookings.push(Booking { room_type, group, bill })
  }

  Arrangement { bookings }
}

fn best_arrangements(terms: Contract, party: Party, stretches: [Stretch]) -> List<Arrangement> {
  claim every arrangement in result { is_valid(terms, party, stretches, arrangement.bookings) }
  claim every arrangement in result { is_billed(terms, party, stretches, arrangement.bookings) }
  claim starts_with_cheapest(terms, party, stretches, result)
  claim is_cheapest_first(result)
  claim (result.size > 0) == can_house(terms, party, stretches)

  vacancies = find_vacancies(terms, party, stretches)
  plans = search.best_plans(vacancies, party.everyone())
  prove every rival: Arrangement {
    if is_valid(terms, party, stretches, rival.bookings) {
      search.starts_at_most(plans, cents(rival.bookings))
    }
  } by {
    the_search_covers(terms, party, stretches, vacancies, plans, rival)
  }

  plans.map(plan => itemize(terms, party, stretches, vacancies, plan))
}

pub fn Quote.new(terms: Contract, party: Party, stay: Stay) -> Quote {
  claim if succeeds {
    every arrangement in result.arrangements {
      is_valid(terms, party, stay.stretches(terms.seasons), arrangement.bookings)
        and is_billed(terms, party, stay.stretches(terms.seasons), arrangement.bookings)
    }
  }

  claim if succeeds {
    starts_with_cheapest(terms, party, stay.stretches(terms.seasons), result.arrangements)
  }

  claim if succeeds { is_cheapest_first(result.arrangements) }
  claim if succeeds {
    result.terms == terms and result.party == party and result.stay == stay
  }

  // A party is only turned away if its dates have no season, or there's no valid way to house it.
  claim if fails and party.travelers.size > 0 and stay.stretches(terms.seasons) returns nights {
    every rival: Arrangement { not is_valid(terms, party, nights, rival.bookings) }
  }

  // The reason that's given is true.
  claim (fails NoQuote.nobody) == party.travelers.is_empty()
  claim if party.travelers.size > 0 {
    (fails NoQuote.no_season(_)) == not stay.is_in_season(terms.seasons)
  }

  claim if fails NoQuote.no_season(night) { stay.is_first_without_season(terms.seasons, night) }
  claim if party.travelers.size > 0 and stay.is_in_season(terms.seasons) {
    (fails NoQuote.no_adult) == every traveler in party.travelers { traveler.age < terms.adult_age }
  }

  claim if fails NoQuote.wishes_unmet {
    can_house(terms, party.without_wishes(), stay.stretches(terms.seasons))
  }

  claim if fails NoQuote.no_rooms {
    not can_house(terms, party.without_wishes(), stay.stretches(terms.seasons))
  }

  if party.travelers.is_empty() { fail NoQuote.nobody }
  stretches = stay.stretches(terms.seasons) catch e { fail NoQuote.no_season(e.night) }
  if count_adults(party.travelers, terms.adult_age) == 0 {
    prove every rival: Arrangement { not is_valid(terms, party, stretches, rival.bookings) } by {
      if is_valid(terms, party, stretches, rival.bookings) {
        someone_is_an_adult(terms, party, stretches, rival)
      }
    }

    fail NoQuote.no_adult
  }

  arrangements = best_arrangements(terms, party, stretches)
  if arrangements.is_empty() {
    if best_arrangements(terms, party.without_wishes(), stretches).is_empty() {
      fail NoQuote.no_rooms
    }

    fail NoQuote.wishes_unmet
  }

  Quote { terms: copy terms, party: copy party, stay, arrangements }
}
