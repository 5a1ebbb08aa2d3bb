// Ties the code's way of counting a room's children to their places.
part of fares

proof fn elders_and_twins_come_first(
  discount: ChildDiscount,
  guests: [Traveler],
  at: Size,
  counted: Size,
) {
  require at < guests.size and counted <= guests.size and is_for_age(discount, guests[at].age)

  claim range_list(0, counted).count(other => is_no_later(discount, guests, other, at))
    == guests[..counted].count(
      guest => guest.age > guests[at].age and is_for_age(discount, guest.age)
    ) + guests[..min(counted, at + 1)].count(guest => guest.age == guests[at].age)
}
