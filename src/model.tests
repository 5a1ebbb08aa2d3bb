// Compares quotes with a slow model that lists every way of sharing rooms and prices each night by
// itself. It's written from the rules in README.md, and shares only types with the program.
import random
import time { Date }
import ./comparison
import ./contract { ChildDiscount, Contract, Name, Names, Offer, Rate, RoomType, Season }
import ./fixtures { date, party_aged }
import ./money { Money }
import ./party { Party }
import ./quote { Quote }
import ./stay { Stay }

data Case { terms: Contract, party: Party, stay: Stay }

// A type of room, and the positions of those who sleep in it.
data Room { kind: Size, people: List<Size> }

fn allows(limit: Names?, name: Name) -> Bool { (limit else [name]).has(name) }

fn Case.age(self, person: Size) -> Int { @party.travelers[person].age }

fn Case.adults(self, room: Room) -> Int {
  room.people.count(person => @age(person) >= @terms.adult_age)
}

fn Case.percent_off(self, room: Room, person: Size, season: Name) -> Int {
  var best = 0
  for discount in @terms.child_discounts {
    eldest_first = room.people
      .filter(each => discount.min_age <= @age(each) <= discount.max_age)
      .sorted_by(each => -@age(each))
    place = eldest_first.find(person) else continue
    if discount.nth_child is some(nth) and nth != place + 1 { continue }
    if @adults(room) < discount.paying_adults { continue }
    if allows(discount.seasons, season) and allows(discount.rooms, @terms.rooms[room.kind].name) {
      best = max(best, discount.percent_off)
    }
  }

  best
}

// Each night's season and price in cents, or none if the room is ever closed.
fn Case.nights(self, room: Room, with_discounts: Bool) -> List<(Name, Int)>? {
  var nights = List<(Name, Int)>()
  for night in @stay.arrival.through(@stay.departure) {
    if night == @stay.departure { break }
    season = try @terms.seasons.first_where(each => each.first_night <= night <= each.last_night)
    rate = try @terms.rooms[room.kind].rates.get(season.name)
    var cents = if room.people.size == 1 { rate.single_supplement.units } else { 0 }
    for person in room.people {
      off = if with_discounts { @percent_off(room, person, season.name) } else { 0 }
      cents += rate.per_person.units.mul_div(100 - off, 100, :half_up) else panic("it's small")
    }

    nights.push((season.name, cents))
  }

  nights
}

// The room's price in cents, or none if these people may not have it.
fn Case.price(self, room: Room) -> Int? {
  kind = @terms.rooms[room.kind]
  if not (kind.min_guests <= room.people.size <= kind.beds) or @adults(room) == 0 { return none }
  if kind.max_adults is some(most) and @adults(room) > most { return none }
  for wish in @party.wishes {
    here = room.people.count(person => person == wish.first or person == wish.second)
    if here == (if wish.sharing is :together { 1 } else { 2 }) { return none }
  }

  var best = (try @nights(room, true)).sum(night => night.1)
  for offer in @terms.free_night_offers.filter(each => allows(each.rooms, kind.name)) {
    nights = try @nights(room, offer.with_child_discounts)
    counted = nights.filter(night => allows(offer.seasons, night.0)).map(night => night.1).sorted()
    var free = 0
    for stayed in 1..=counted.size {
      if stayed == offer.stay or (offer.repeats and stayed % offer.stay == 0) {
        free += offer.stay - offer.pay
      }
    }

    best = min(best, nights.sum(night => night.1) - counted[..free].sum())
  }

  best
}

// What makes two arrangements alike: each room's type, adults, guests and price, in order.
type Shape = List<(Int, Int, Int, Int)>

data Listing { prices: Map<Room, Int?> = Map(), totals: Map<Shape, Int> = Map() }

// Puts this person in each room so far, and then in a new room of each type.
fn Case.list_from(self, person: Size, edit rooms: List<Room>, edit listing: Listing) {
  if person == @party.travelers.size {
    var shape: Shape = []
    for room in rooms {
      price = listing.prices.get_or_insert_by(room, () => @price(room)) else return
      shape.push((room.kind, @adults(room), room.people.size, price))
    }

    listing.totals[shape.sorted()] = shape.sum(room => room.3)
    return
  }

  for at in 0..rooms.size {
    if rooms[at].people.size == @terms.rooms[rooms[at].kind].beds { continue }
    rooms[at].people.push(person)
    @list_from(person + 1, edit rooms, edit listing)
    _ = rooms[at].people.pop()
  }

  for kind, room_type in @terms.rooms {
    if rooms.count(room => room.kind == kind) == room_type.available { continue }
    rooms.push(Room { kind, people: [person] })
    @list_from(person + 1, edit rooms, edit listing)
    _ = rooms.pop()
  }
}

// Returns whether there was a quote.
fn check_against_model(case: Case) -> Bool {
  var listing = Listing {}, no_rooms = List<Room>()
  case.list_from(0, edit no_rooms, edit listing)
  totals = listing.totals.values().sorted()
  quoted = Quote(case.terms, case.party, case.stay) catch _ {
    expect totals.is_empty()
    return false
  }

  expect quoted.arrangements.map(each => each.total().units) == totals.first_items(5)
  people = List.filled_by(case.party.travelers.size, person => Size(person))
  for arrangement in quoted.arrangements {
    var sleepers = List<Size>()
    for booking in arrangement.bookings {
      bill = booking.bill
      kind = case.terms.rooms.find_where(each => each.name == bill.room) else panic("no such room")
      room = Room {
        kind,
        people: people.filter(person => bill.guests.has(case.party.travelers[person])),
      }

      expect case.price(room) == bill.total().units
      expect arrangement.bookings.count(each => each.bill.room == bill.room)
        <= case.terms.rooms[kind].available
      sleepers += room.people
    }

    expect sleepers.sorted() == people
    expect comparison.reprice(quoted, arrangement, case.terms) == arrangement.total()
  }

  true
}

fn june(day: Int) -> Date { Date.of(2027, 6, day) else panic("June has that day") }

fn some_of(edit rng: random.Rng, names: [Name]) -> Names? {
  if rng.below(2) == 0 { none } else { Names.of(names.filter(_ => rng.below(3) > 0)) }
}

fn random_room(edit rng: random.Rng, name: Name, seasons: [Name]) -> RoomType {
  var rates = Map<Text, Rate>()
  for season in seasons {
    if rng.below(15) == 0 { continue }

    // Round prices make ties likely, and odd ones need rounding.
    cents = if rng.below(2) == 0 { 5000 * rng.below(3) } else { rng.below(15_000) }
    rates[season] = Rate {
      per_person: Money.units(cents),
      single_supplement: Money(10 * rng.below(4)),
    }
  }

  beds = 1 + rng.below(5)
  RoomType {
    name,
    available: rng.below(5),
    beds,
    min_guests: if rng.below(3) == 0 { 1 + rng.below(beds) } else { 1 },
    max_adults: if rng.below(3) == 0 { 1 + rng.below(3) } else { none },
    rates,
  }
}

fn random_contract(edit rng: random.Rng) -> Contract {
  seasons: List<Name> = ["Low", "Mid", "High"]
  rooms: List<Name> = ["A", "B", "C"]
  Contract {
    hotel: "Random",
    currency: "EUR",
    adult_age: 16 + rng.below(3),
    seasons: List.filled_by(6, at => Season {
      name: seasons[at % 3],
      first_night: june(1 + 5 * at),
      last_night: june(5 + 5 * at),
    }),
    rooms: rooms.map(name => random_room(edit rng, name, seasons)),
    child_discounts: List.filled_by(rng.below(5), _ => ChildDiscount {
      name: "Child",
      min_age: rng.below(6),
      max_age: 6 + rng.below(10),
      nth_child: if rng.below(2) == 0 { 1 + rng.below(3) } else { none },
      percent_off: 5 * rng.below(21),
      paying_adults: 1 + rng.below(2),
      seasons: some_of(edit rng, seasons),
      rooms: some_of(edit rng, rooms),
    }),
    free_night_offers: List.filled_by(rng.below(4), _ => {
      pay = 1 + rng.below(5)
      Offer {
        name: "Offer",
        stay: pay + 1 + rng.below(3),
        pay,
        repeats: rng.below(2) == 0,
        with_child_discounts: rng.below(2) == 0,
        seasons: some_of(edit rng, seasons),
        rooms: some_of(edit rng, rooms),
      }
    }),
  }
}

fn random_case(seed: u64, size: Int) -> Case {
  var rng = random.new(seed)
  var party =
    party_aged(List.filled_by(size, _ => if rng.below(2) == 0 { 40 } else { rng.below(19) }))
  for _ in 0..rng.below(4) {
    (one, other) = (rng.below(size), rng.below(size))
    if one != other {
      party.set_wish(one, other, if rng.below(2) == 0 { :together } else { :apart })
    }
  }

  arrival = 1 + rng.below(14)
  stay = Stay { arrival: june(arrival), departure: june(arrival + 1 + rng.below(15)) }
  Case { terms: random_contract(edit rng), party, stay }
}

type SmallParty = Int where 1 <= it <= 6

test "quotes match the model" (seed: u64, size: SmallParty) {
  _ = check_against_model(random_case(seed, size))
}

test "quotes for seven and eight match the model, and most have an answer" {
  set_time_limit(120s)
  var quoted = 0
  for seed in 0..100 {
    if check_against_model(random_case(u64(seed), 7 + seed % 2)) { quoted += 1 }
  }

  expect quoted > 50
}
