// Quotes a party's stay: works out who may have each room and at what price, and has the search
// choose among those.
import time { Date }
import ./billing { Bill }
import ./contract { Age, Contract, RoomType }
import ./fares { count_adults }
import ./money { Money }
import ./party { Group, Party }
import ./search { Letting, Plan, Vacancy }
import ./stay { Stay, Stretch }

pub data Booking { group: Group, bill: Bill }

pub data Arrangement { bookings: List<Booking> }

// The best arrangements, cheapest first, with all that they were worked out from.
pub data Quote { terms: Contract, party: Party, stay: Stay, arrangements: List<Arrangement> }
  where arrangements.size > 0

pub type NoQuote = nobody | no_adult | no_season(Date) | wishes_unmet | no_rooms

pub fn Arrangement.total(self) -> Money { @bookings.sum(booking => booking.bill.total()) }

pub fn Quote.lowest_price(self) -> Money { @arrangements[0].total() }

// Whether just this group may sleep in such a room.
pub fn may_occupy(party: Party, group: Group, room: RoomType, adult_age: Age) -> Bool {
  guests = party.members(group)
  adults = count_adults(guests, adult_age)
  room.min_guests <= guests.size <= room.beds
    and 1 <= adults <= (room.max_adults else room.beds)
    and party.wishes.all(wish => wish.allows(group))
}

fn letting_for(
  terms: Contract,
  party: Party,
  stretches: [Stretch],
  room_type: Size,
  group: Group,
) -> Letting? {
  room = terms.rooms[room_type]
  if not may_occupy(party, group, room, terms.adult_age) { return none }
  guests = party.members(group)
  Letting {
    room_type,
    adults: count_adults(guests, terms.adult_age),
    guests: guests.size,
    price: billing.bill_for(terms, room, stretches, guests).total(),
  }
}

// Every room that's open, up to one of each type for each traveler, which is all that they could
// use.
fn find_vacancies(terms: Contract, party: Party, stretches: [Stretch]) -> List<Vacancy> {
  var vacancies = List<Vacancy>()
  for room_type, room in terms.rooms {
    if not billing.is_open(room, stretches) { continue }
    lettings = List.filled_by(
      search.group_count,
      group => letting_for(terms, party, stretches, room_type, u8(group)),
    )
    vacancies.grow_by(min(room.available, party.travelers.size), Vacancy { room_type, lettings })
  }

  vacancies
}

fn itemize(
  terms: Contract,
  party: Party,
  stretches: [Stretch],
  vacancies: [Vacancy],
  plan: Plan,
) -> Arrangement {
  var bookings = List<Booking>()
  for at, group in plan.groups {
    if group == 0 { continue }
    room = terms.rooms[vacancies[at].room_type]
    bill = billing.bill_for(terms, room, stretches, party.members(group))
    bookings.push(Booking { group, bill })
  }

  Arrangement { bookings }
}

fn best_arrangements(terms: Contract, party: Party, stretches: [Stretch]) -> List<Arrangement> {
  vacancies = find_vacancies(terms, party, stretches)
  plans = search.best_plans(vacancies, party.everyone())
  plans.map(plan => itemize(terms, party, stretches, vacancies, plan))
}

pub fn Quote.new(terms: Contract, party: Party, stay: Stay) -> Quote {
  if party.travelers.is_empty() { fail NoQuote.nobody }
  if count_adults(party.travelers, terms.adult_age) == 0 { fail NoQuote.no_adult }
  stretches = stay.stretches(terms.seasons) catch e { fail NoQuote.no_season(e.night) }
  arrangements = best_arrangements(terms, party, stretches)
  if arrangements.is_empty() {
    if best_arrangements(terms, party.without_wishes(), stretches).is_empty() {
      fail NoQuote.no_rooms
    }

    fail NoQuote.wishes_unmet
  }

  Quote { terms, party, stay, arrangements }
}
