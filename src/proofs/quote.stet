// Ties the search's proof, which is about a list of vacancies, to the contract.
part of quote

spec fn is_priced(terms: Contract, party: Party, stretches: [Stretch], vacancy: Vacancy) -> Bool {
  vacancy.room_type < terms.rooms.size
    and billing.has_rates(terms.rooms[vacancy.room_type], stretches)
    and every group: Group {
      vacancy.lettings[group] == letting_for(terms, party, stretches, vacancy.room_type, group)
        and (vacancy.lettings[group] is not none)
          == is_allowed(party, group, terms.rooms[vacancy.room_type], terms.adult_age)
    }
}

spec fn usable(room: RoomType, party: Party, stretches: [Stretch]) -> Int {
  if billing.has_rates(room, stretches) { min(room.available, party.travelers.size) } else { 0 }
}

spec fn is_stock(
  terms: Contract,
  party: Party,
  stretches: [Stretch],
  vacancies: [Vacancy],
) -> Bool {
  (every vacancy in vacancies { is_priced(terms, party, stretches, vacancy) })
    and every kind, room in terms.rooms {
      vacancies.count(vacancy => vacancy.room_type == kind) == usable(room, party, stretches)
    }
}

spec fn beds_of(bookings: [Booking], position: party.Position) -> Int {
  bookings.count(booking => includes(booking.group, position))
}

proof fn each_room_has_someone(bookings: [Booking]) {
  require every booking in bookings { booking.group != 0 }

  claim bookings.size
    <= beds_of(bookings, 0)
      + beds_of(bookings, 1)
      + beds_of(bookings, 2)
      + beds_of(bookings, 3)
      + beds_of(bookings, 4)
      + beds_of(bookings, 5)
      + beds_of(bookings, 6)
      + beds_of(bookings, 7)

  if bookings.size > 0 { each_room_has_someone(bookings[..bookings.size - 1]) }
}

// Puts each booking's group in a vacancy of its type.
spec fn placed(vacancies: [Vacancy], used: Int, bookings: [Booking]) -> [Group] {
  if not (0 < used <= vacancies.size) { return [] }
  match bookings.find_where(booking => booking.room_type == vacancies[used - 1].room_type) {
    some(at) => placed(vacancies, used - 1, bookings.without(at)) + [bookings[at].group]
    none => placed(vacancies, used - 1, bookings) + [0]
  }
}

proof fn placing_costs_no_more(vacancies: [Vacancy], used: Size, bookings: [Booking]) {
  require used <= vacancies.size
  require every kind: Size {
    bookings.count(booking => booking.room_type == kind)
      <= vacancies[..used].count(vacancy => vacancy.room_type == kind)
  }

  require every booking in bookings { is_listed(vacancies, booking) }

  spec groups = placed(vacancies, used, bookings)
  claim groups.size == used
  claim search.fits(vacancies, groups)
  claim every position in 0..max_travelers {
    groups.count(group => includes(group, position)) == beds_of(bookings, position)
  }

  claim search.cents(vacancies, groups) <= cents(bookings)

  if used == 0 {
    if bookings.size > 0 {
      prove bookings.count(booking => booking.room_type == bookings[0].room_type) > 0
    }

    prove bookings.size == 0
    return
  }

  match bookings.find_where(booking => booking.room_type == vacancies[used - 1].room_type) {
    some(at) => placing_costs_no_more(vacancies, used - 1, bookings.without(at))
    none => placing_costs_no_more(vacancies, used - 1, bookings)
  }
}

// Any vacancy of the booking's type is open to its group, at no more than its bill.
spec fn is_listed(vacancies: [Vacancy], booking: Booking) -> Bool {
  every at, vacancy in vacancies {
    if vacancy.room_type == booking.room_type {
      search.price_at(vacancies, at, booking.group) is some(price)
        and price.units <= booking.bill.cents()
    }
  }
}

proof fn the_search_covers(
  terms: Contract,
  party: Party,
  stretches: [Stretch],
  vacancies: [Vacancy],
  plans: [Plan],
  rival: Arrangement,
) {
  require is_stock(terms, party, stretches, vacancies)
  require search.is_unbeaten(vacancies, vacancies.size, party.everyone(), plans)
  require is_valid(terms, party, stretches, rival.bookings)

  claim search.starts_at_most(plans, cents(rival.bookings))

  each_room_has_someone(rival.bookings)
  prove rival.bookings.size <= party.travelers.size
  placing_costs_no_more(vacancies, vacancies.size, rival.bookings)
  prove search.divides(placed(vacancies, vacancies.size, rival.bookings), party.everyone())
}

proof fn someone_is_an_adult(
  terms: Contract,
  party: Party,
  stretches: [Stretch],
  rival: Arrangement,
) {
  require party.travelers.size > 0 and is_valid(terms, party, stretches, rival.bookings)

  claim party.travelers.count(traveler => traveler.age >= terms.adult_age) > 0

  prove is_valid_booking(terms, party, stretches, rival.bookings[0])
}
