// A slow model of the rules, which lists every way of sharing rooms and prices each night by
// itself. It also says what Saved, the Calendar and an export should make of those prices. It's
// written from README.md, and shares only types with the program. The tests that use it are in
// against_model/.
import time { Date }
import ./billing { Bill }
import ./contract { ChildDiscount, Contract, Name, Names, Rate, Season }
import ./fares { Fare }
import ./fixtures { party_aged }
import ./money { Money }
import ./party { Party }
import ./quote { Arrangement, NoQuote }
import ./report { Tone }
import ./stay { Stay }

pub data Case { terms: Contract, party: Party, stay: Stay }

// A type of room, and the positions of those who sleep in it.
pub data Room { kind: Size, people: List<Size> }

fn allows(limit: Names?, name: Name) -> Bool { (limit else [name]).has(name) }

pub fn Case.age(self, person: Size) -> Int { @party.travelers[person].age }

fn Case.adults(self, room: Room) -> Int {
  room.people.count(person => @age(person) >= @terms.adult_age)
}

// The discounts that this person could have, in the contract's order.
fn Case.earned(self, room: Room, person: Size, season: Name) -> List<ChildDiscount> {
  @terms.child_discounts.filter(discount => {
    eldest_first = room.people
      .filter(each => discount.min_age <= @age(each) <= discount.max_age)
      .sorted_by(each => -@age(each))
    place = eldest_first.find(person) else return false
    if discount.nth_child is some(nth) and nth != place + 1 { return false }
    if @adults(room) < discount.paying_adults { return false }
    allows(discount.seasons, season) and allows(discount.rooms, @terms.rooms[room.kind].name)
  })
}

pub fn fare_under(discount: ChildDiscount, rate: Rate) -> Fare {
  cents = if discount.percent_off is some(off) {
    rate.per_person.units.mul_div(100 - off, 100, :half_up)
  } else {
    discount.fixed_price?.units
  }

  Fare { price: Money.units(cents else panic("it has a price")), discount: discount.name }
}

pub fn Case.fare(self, room: Room, person: Size, season: Name, with_discounts: Bool) -> Fare {
  rate = @terms.rooms[room.kind].rates[season]
  earned: List<ChildDiscount> = if with_discounts { @earned(room, person, season) } else { [] }
  var percentage: Int? = none, largest = -1
  for at, discount in earned {
    if discount.percent_off is some(off) and off > largest {
      largest = off
      percentage = at
    }
  }

  // Going backward leaves the first of equal fares, and never one that's above the room's rate.
  var fare = Fare { price: rate.per_person }
  for at, discount in reverse earned {
    if discount.fixed_price is none and percentage != at { continue }
    rival = fare_under(discount, rate)
    if rival.price <= fare.price { fare = rival }
  }

  fare
}

pub fn Case.night_dates(self) -> List<Date> {
  @stay.arrival.through(@stay.departure).filter(night => night != @stay.departure)
}

fn Case.season_on(self, night: Date) -> Name? {
  @terms.seasons.first_where(each => each.first_night <= night <= each.last_night)?.name
}

// Each night's season and price in cents, or none if the room is ever closed.
pub fn Case.nights(self, room: Room, with_discounts: Bool) -> List<(Name, Int)>? {
  var nights = List<(Name, Int)>()
  for night in @night_dates() {
    season = try @season_on(night)
    rate = try @terms.rooms[room.kind].rates.get(season)
    var cents = if room.people.size == 1 { rate.single_supplement.units } else { 0 }
    cents += room.people.sum(person => @fare(room, person, season, with_discounts).price.units)
    nights.push((season, cents))
  }

  nights
}

// The room's price in cents, or none if these people may not have it.
pub fn Case.price(self, room: Room) -> Int? {
  kind = @terms.rooms[room.kind]
  if not (kind.min_guests <= room.people.size <= kind.beds) or @adults(room) == 0 { return none }
  if kind.max_adults is some(most) and @adults(room) > most { return none }
  for wish in @party.wishes {
    here = room.people.count(person => person == wish.first or person == wish.second)
    if here == (if wish.sharing is :together { 1 } else { 2 }) { return none }
  }

  var best = (try @nights(room, true)).sum(night => night.1)
  for offer in @terms.free_night_offers.filter(each => allows(each.rooms, kind.name)) {
    nights = try @nights(room, offer.with_child_discounts)
    counted = nights.filter(night => allows(offer.seasons, night.0)).map(night => night.1).sorted()
    var free = 0
    for stayed in 1..=counted.size {
      if stayed == offer.stay or (offer.repeats and stayed % offer.stay == 0) {
        free += offer.stay - offer.pay
      }
    }

    best = min(best, nights.sum(night => night.1) - counted[..free].sum())
  }

  best
}

// What makes two arrangements alike: each room's type, adults, guests and price, in order.
type Shape = List<(Int, Int, Int, Int)>

data Listing { prices: Map<Room, Int?> = Map(), totals: Map<Shape, Int> = Map() }

// Puts this person in each room so far, and then in a new room of each type.
fn Case.list_from(self, person: Size, edit rooms: List<Room>, edit listing: Listing) {
  if person == @party.travelers.size {
    var shape: Shape = []
    for room in rooms {
      price = listing.prices.get_or_insert_by(room, () => @price(room)) else return
      shape.push((room.kind, @adults(room), room.people.size, price))
    }

    listing.totals[shape.sorted()] = shape.sum(room => room.3)
    return
  }

  for at in 0..rooms.size {
    if rooms[at].people.size == @terms.rooms[rooms[at].kind].beds { continue }
    rooms[at].people.push(person)
    @list_from(person + 1, edit rooms, edit listing)
    _ = rooms[at].people.pop()
  }

  for kind, room_type in @terms.rooms {
    if rooms.count(room => room.kind == kind) == room_type.available { continue }
    rooms.push(Room { kind, people: [person] })
    @list_from(person + 1, edit rooms, edit listing)
    _ = rooms.pop()
  }
}

// Each different arrangement's price in cents and number of rooms, with the best first.
pub fn Case.ranking(self) -> List<(Int, Int)> {
  var listing = Listing {}, no_rooms = List<Room>()
  @list_from(0, edit no_rooms, edit listing)
  listing.totals.map((shape, total) => (total, Int(shape.size))).sorted()
}

// What the planner should be told, given that there's no arrangement.
pub fn Case.refusal(self) -> NoQuote {
  if @party.travelers.is_empty() { return :nobody }
  if @night_dates().first_where(night => @season_on(night) is none) is some(night) {
    return :no_season(night)
  }

  if @party.travelers.all(traveler => traveler.age < @terms.adult_age) { return :no_adult }
  easygoing = Case { ..self, party: party_aged(@party.travelers.map(traveler => traveler.age)) }
  if easygoing.ranking().is_empty() { :no_rooms } else { :wishes_unmet }
}

pub fn Case.people(self) -> List<Size> {
  List.filled_by(@party.travelers.size, person => Size(person))
}

// Goes by the names on the bill, as a planner would.
pub fn Case.room_of(self, bill: Bill) -> Room? {
  kind = try @terms.rooms.find_where(each => each.name == bill.room)
  Room { kind, people: @people().filter(person => bill.guests.has(@party.travelers[person])) }
}

// What the same people pay for the same rooms in cents, or none if they can't have them.
pub fn Case.price_of(self, arrangement: Arrangement) -> Int? {
  var total = 0, left = @terms.rooms.map(room => Int(room.available))
  for booking in arrangement.bookings {
    room = try @room_of(booking.bill)
    total += try @price(room)
    left[room.kind] -= 1
  }

  if left.all(count => count >= 0) { total } else { none }
}

pub fn shown(cents: Int) -> Text { Money.units(cents).text().with_commas() }

// What's said of a price under the open contract, beside the one that was saved.
pub fn Case.movement(self, saved: Contract, before: Int, after: Int) -> (Text, Tone) {
  if saved.hotel != @terms.hotel { return ("at another hotel", :plain) }
  if saved.currency != @terms.currency { return ("in another currency", :plain) }
  if after == before { return ("unchanged", :plain) }
  difference = shown((after - before).abs())
  if after > before { ("up {difference}", :bad) } else { ("down {difference}", :good) }
}

// The wishes in the form's words and order.
pub fn Case.wishes(self) -> List<Text> {
  @party.wishes.map(wish => {
    relation = if wish.sharing is :together { "with" } else { "apart from" }
    "{@party.travelers[wish.first].name} {relation} {@party.travelers[wish.second].name}"
  })
}

// What the Calendar should have for an arrival: a price in cents and rooms, or a reason.
pub data Expected { cents: Int? = none, rooms: Text = "", reason: Text = "" }

pub fn Expected.cell(self) -> Text {
  if @cents is some(cents) { shown(cents) } else { @reason }
}

pub fn Case.verdict(self, saved: Contract, was: Expected, now: Expected) -> (Text, Tone) {
  is_same_hotel = saved.hotel == @terms.hotel
  match (was.cents, now.cents) {
    (none, none) => ("", :plain)
    (some(before), some(after)) => @movement(saved, before, after)
    (some(_), none) =>
      (if is_same_hotel { "no longer possible" } else { "not possible at this hotel" }, :bad)
    (none, some(_)) => if is_same_hotel {
      ("newly possible", :good)
    } else {
      ("at another hotel", :plain)
    }
  }
}

pub fn arrivals_of(seasons: [Season]) -> List<Date> {
  ends = seasons.flat_map(each => [each.first_night, each.last_night]).sorted()
  ends[0].through(ends[ends.size - 1])
}

pub fn exported(cents: Int?) -> Text { shown(cents else return "").replace(",", "") }

pub fn Case.exported_line(self, arrival: Date, now: Expected) -> List<Text> {
  [
    "{arrival}",
    "{@night_dates().size}",
    exported(now.cents),
    @terms.currency,
    now.rooms,
    now.reason,
  ]
}

// What someone who has only one exported line needs, to tell whose price it is and where.
pub fn Case.exported_context(self) -> List<Text> {
  people = @people().map(person => "{@party.travelers[person].name} {@age(person)}")
  [@terms.hotel, people.join(" + "), @wishes().join(" + ")]
}
