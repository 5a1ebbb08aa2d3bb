// Helpers that the other tests share.
import ./contract { Age }
import ./party { Party, Traveler }

const names = ["Ann", "Bob", "Cy", "Di", "Ed", "Flo", "Gus", "Hal"]

// Names the travelers Ann, Bob, Cy and so on.
pub fn travelers_aged(ages: [Age]) -> List<Traveler> {
  List.filled_by(ages.size, at => Traveler { name: names[at], age: ages[at] })
}

pub fn party_aged(ages: [Age]) -> Party {
  var party = Party.new()
  for traveler in travelers_aged(ages) { party.add(traveler) }
  party
}
