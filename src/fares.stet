// What each guest of one room pays for a night. Nothing here is told about the rest of the party,
// so an adult in another room can't earn a discount.
import ./contract { Age, ChildDiscount, Name, Percent }
import ./money { Money, Price }
import ./party { Traveler }

pub data Fare { price: Price, discount: Name? = none }

pub fn count_adults(guests: [Traveler], adult_age: Age) -> Size {
  guests.count(guest => guest.age >= adult_age)
}

// Rounds to the nearest cent, and a half cent up.
pub fn discounted(price: Price, percent_off: Percent) -> Price {
  claim result <= price
  claim -50 < result.units * 100 - price.units * (100 - percent_off) <= 50

  Money.units((price.units * (100 - percent_off) + 50) / 100)
}

fn is_for_age(discount: ChildDiscount, age: Age) -> Bool {
  discount.min_age <= age <= discount.max_age
}

// Counts from the eldest child in the discount's age range. Twins go in the party's order.
fn children_ahead(discount: ChildDiscount, guests: [Traveler], at: Size) -> Int {
  age = guests[at].age
  guests.count(guest => guest.age > age and is_for_age(discount, guest.age))
    + guests[..at].count(guest => guest.age == age)
}

fn qualifies(discount: ChildDiscount, adult_age: Age, guests: [Traveler], at: Size) -> Bool {
  is_for_age(discount, guests[at].age)
    and count_adults(guests, adult_age) >= discount.paying_adults
    and (discount.nth_child is none
      or discount.nth_child == children_ahead(discount, guests, at) + 1)
}

// The fare of the guest at this position, with the largest discount that they qualify for.
pub fn fare_of(
  full_price: Price,
  discounts: [ChildDiscount],
  adult_age: Age,
  guests: [Traveler],
  at: Size,
) -> Fare {
  require at < guests.size

  claim result.price <= full_price

  // Whoever pays less than the full price does so by a discount that's for their age, and whose
  // paying adults are all among this room's guests.
  claim result.price == full_price or any discount in discounts {
    guests.count(guest => guest.age >= adult_age) >= discount.paying_adults
      and discount.min_age <= guests[at].age <= discount.max_age
      and result.price == discounted(full_price, discount.percent_off)
  }

  earned = discounts.filter(discount => qualifies(discount, adult_age, guests, at))
  best = earned.max_by(discount => discount.percent_off) else return Fare { price: full_price }
  Fare { price: discounted(full_price, best.percent_off), discount: best.name }
}
