import ./fixtures { party_aged }

test "a ninth traveler is refused" {
  var party = party_aged([40, 40, 40, 40, 9, 9, 9, 9])
  expect party.add(Traveler { name: "Ivy", age: 30 }) fails :full
  expect party.everyone() == 255
}

test "two travelers can't have one name, but one can keep their own" {
  var party = party_aged([40, 9])
  expect party.add(Traveler { name: "ANN", age: 30 }) fails :name_taken
  expect party.change(1, Traveler { name: "ann", age: 9 }) fails :name_taken
  party.change(1, Traveler { name: "Bob", age: 10 })
  expect party.members(0b10) == [Traveler { name: "Bob", age: 10 }]
}

test "two people have one wish, whichever is named first" {
  var party = party_aged([40, 40, 9])
  party.set_wish(2, 0, :together)
  party.set_wish(0, 2, :apart)
  expect party.wishes.size == 1 and party.wish_between(2, 0) == :apart
  party.set_wish(2, 0, none)
  expect party.wishes.is_empty()
}

fn Party.wishes_by_name(self) -> List<(Name, Name, Sharing)> {
  @wishes.map(wish => (@travelers[wish.first].name, @travelers[wish.second].name, wish.sharing))
}

test "wishes stay with the same people when someone leaves" (wishes: List<Wish>, leaver: Position) {
  var party = party_aged([40, 40, 40, 40, 9, 9, 9, 9])
  for wish in wishes { party.set_wish(wish.first, wish.second, wish.sharing) }
  name = party.travelers[leaver].name
  expected = party.wishes_by_name().filter(((one, other, _)) => one != name and other != name)
  party.remove(leaver)
  expect party.wishes_by_name() == expected and party.position_of(name) is none
}
