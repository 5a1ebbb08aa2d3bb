// What each guest of one room pays for a night. Nothing here is told about the rest of the party,
// so an adult in another room can't earn a discount.
part proofs/fares

import ./contract { Age, ChildDiscount, Name, Percent }
import ./money { Money, Price }
import ./party { Traveler }

pub data Fare { price: Price, discount: Name? = none }

pub fn count_adults(guests: [Traveler], adult_age: Age) -> Size {
  guests.count(guest => guest.age >= adult_age)
}

// Rounds to the nearest cent, and a half cent up.
pub fn discounted(price: Price, percent_off: Percent) -> Price {
  claim result <= price
  claim -50 < result.units * 100 - price.units * (100 - percent_off) <= 50

  Money.units((price.units * (100 - percent_off) + 50) / 100)
}

// A fixed price may be above the full price, and then it's never given.
pub fn price_under(discount: ChildDiscount, full_price: Price) -> Price {
  claim result.units == cents_under(discount, full_price)

  match discount.reduction() {
    :percent_off(percent) => discounted(full_price, percent)
    :fixed_price(price) => price
  }
}

// The discount's fixed price, or else the full price less its percentage, to the nearest cent.
spec fn cents_under(discount: ChildDiscount, full_price: Price) -> Int {
  if discount.fixed_price is some(price) { return price.units }
  (2 * full_price.units * (100 - (discount.percent_off else 0)) + 100) / 200
}

// This guest's place among the room's children in the discount's age range, where 1 is the eldest.
spec fn place_of(discount: ChildDiscount, guests: [Traveler], at: Int) -> Int {
  range_list(0, guests.size).count(other => is_no_later(discount, guests, other, at))
}

spec fn is_no_later(discount: ChildDiscount, guests: [Traveler], other: Int, at: Int) -> Bool {
  guests.get(other) is some(child)
    and guests.get(at) is some(guest)
    and discount.min_age <= child.age <= discount.max_age
    and (child.age > guest.age or (child.age == guest.age and other <= at))
}

// The discount is for this guest's age and place, and its paying adults are among these guests.
spec fn earns(discount: ChildDiscount, adult_age: Age, guests: [Traveler], at: Int) -> Bool {
  0 <= at < guests.size
    and discount.min_age <= guests[at].age <= discount.max_age
    and guests.count(guest => guest.age >= adult_age) >= discount.paying_adults
    and (if discount.nth_child is some(nth) { place_of(discount, guests, at) == nth } else { true })
}

// Of the discounts that a guest earns, those that compete are the largest percentage, and each
// fixed price that isn't above the full price.
spec fn competes(discount: ChildDiscount, earned: [ChildDiscount], full_price: Price) -> Bool {
  percent = discount.percent_off else return cents_under(discount, full_price) <= full_price.units
  every other in earned { (other.percent_off else 0) <= percent }
}

// The fare is by the cheapest discount that competes, and the first listed of those at that price.
// If none does, it's the full price.
spec fn Fare.is_best_of(self, earned: [ChildDiscount], full_price: Price) -> Bool {
  rivals = earned.filter(discount => competes(discount, earned, full_price))
  name = @discount else return rivals.is_empty() and @price == full_price
  any place, given in rivals {
    given.name == name
      and @price.units == cents_under(given, full_price)
      and (every other in rivals { @price.units <= cents_under(other, full_price) })
      and every earlier in 0..place { @price.units < cents_under(rivals[earlier], full_price) }
  }
}

// The fare is by the best discount that the guest earns.
pub spec fn Fare.is_due(
  self,
  full_price: Price,
  discounts: [ChildDiscount],
  adult_age: Age,
  guests: [Traveler],
  at: Int,
) -> Bool {
  @is_best_of(discounts.filter(discount => earns(discount, adult_age, guests, at)), full_price)
}

fn is_for_age(discount: ChildDiscount, age: Age) -> Bool {
  discount.min_age <= age <= discount.max_age
}

// Counts from the eldest child in the discount's age range. Twins go in the party's order.
fn children_ahead(discount: ChildDiscount, guests: [Traveler], at: Size) -> Int {
  require at < guests.size

  claim if is_for_age(discount, guests[at].age) {
    result + 1 == place_of(discount, guests, at)
  } by {
    elders_and_twins_come_first(discount, guests, at, guests.size)
  }

  age = guests[at].age
  guests.count(guest => guest.age > age and is_for_age(discount, guest.age))
    + guests[..at].count(guest => guest.age == age)
}

fn qualifies(discount: ChildDiscount, adult_age: Age, guests: [Traveler], at: Size) -> Bool {
  require at < guests.size

  claim result == earns(discount, adult_age, guests, at)

  is_for_age(discount, guests[at].age)
    and count_adults(guests, adult_age) >= discount.paying_adults
    and (discount.nth_child is none
      or discount.nth_child == children_ahead(discount, guests, at) + 1)
}

// It's 0 if none of them is a percentage.
fn largest_percentage(discounts: [ChildDiscount]) -> Percent {
  claim every discount in discounts { (discount.percent_off else 0) <= result }
  claim result == 0 or any discount in discounts { discount.percent_off == result }

  var largest: Percent = 0
  for discount in discounts {
    if discount.reduction() is :percent_off(percent) { largest = max(largest, percent) }
  }

  largest
}

fn best_fare(take earned: List<ChildDiscount>, full_price: Price) -> Fare {
  claim result.is_best_of(old earned, full_price)

  // Nobody would have paid less by another discount that they've earned.
  claim every discount in old earned { result.price.units <= cents_under(discount, full_price) }

  // Most guests have nothing to choose from, and this runs for each of them in every room.
  if earned.is_empty() { return Fare { price: full_price } }

  // A smaller percentage drops out even if it rounds to the same fare, as saved quotes expect.
  largest = largest_percentage(earned)
  earned.retain(discount => match discount.reduction() {
    :percent_off(percent) => percent == largest
    :fixed_price(price) => price <= full_price
  })

  best = earned.min_by(discount => price_under(discount, full_price))
    else return Fare { price: full_price }
  Fare { price: price_under(best, full_price), discount: best.name }
}

// The fare of the guest at this position, with the best discount that they qualify for.
pub fn fare_of(
  full_price: Price,
  discounts: [ChildDiscount],
  adult_age: Age,
  guests: [Traveler],
  at: Size,
) -> Fare {
  require at < guests.size

  claim result.is_due(full_price, discounts, adult_age, guests, at)
  claim result.price <= full_price

  // Whoever pays less than the full price does so by a discount that's for their age, and whose
  // paying adults are all among this room's guests.
  claim result.price == full_price or any discount in discounts {
    guests.count(guest => guest.age >= adult_age) >= discount.paying_adults
      and discount.min_age <= guests[at].age <= discount.max_age
      and result.price == price_under(discount, full_price)
  }

  best_fare(discounts.filter(discount => qualifies(discount, adult_age, guests, at)), full_price)
}

// However many of a room's children are of one age, only one of them is the first, or the second.
pub proof fn one_child_has_each_place(
  discount: ChildDiscount,
  adult_age: Age,
  guests: [Traveler],
  one: Size,
  other: Size,
) {
  require discount.nth_child is not none
  require earns(discount, adult_age, guests, one), earns(discount, adult_age, guests, other)

  claim one == other
}
