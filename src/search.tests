// A room that these groups of adults may have, at these prices.
fn vacancy(room_type: Size, prices: [(Group, Money)]) -> Vacancy {
  var lettings: List<Letting?> = List.filled(group_count, none)
  for (group, price) in prices {
    guests = group.to_radix(2, 0).count("1")
    lettings[group] = Letting { room_type, adults: guests, guests, price }
  }

  Vacancy { room_type, lettings }
}

test "the cheapest room for one traveler isn't taken if that's dear for the rest" {
  small = vacancy(0, [(0b01, 10), (0b10, 11)])
  large = vacancy(1, [(0b01, 12), (0b10, 50), (0b11, 40)])
  expect best_plans([small, large], 0b11).map(plan => (plan.groups, plan.total))
    == [([0b10, 0b01], 23), ([0, 0b11], 40), ([0b01, 0b10], 60)]
}

test "a room is only let once" {
  expect best_plans([vacancy(0, [(0b01, 10), (0b10, 10)])], 0b11).is_empty()
}

test "swapping people or rooms of one type doesn't make another plan" {
  single = vacancy(0, [(0b01, 10), (0b10, 10)])
  expect best_plans([single, single, single], 0b11).size == 1
}

test "at one price, fewer rooms come first" {
  single = vacancy(0, [(0b01, 10), (0b10, 10)])
  plans = best_plans([single, single, vacancy(1, [(0b11, 20)])], 0b11)
  expect plans.map(plan => plan.lettings.size) == [1, 2]
}

test "only the five cheapest are kept" {
  rooms = List.filled_by(7, at => vacancy(at, [(1, Money(70 - 10 * at))]))
  expect best_plans(rooms, 1).map(plan => plan.total) == [10, 20, 30, 40, 50]
}
