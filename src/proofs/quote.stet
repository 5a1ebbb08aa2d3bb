// Ties the search's proof, which is about a list of vacancies, to the contract.
part of quote

spec fn is_priced(terms: Contract, party: Party, stretches: [Stretch], vacancy: Vacancy) -> Bool {
  vacancy.room_type < terms.rooms.size
    and billing.is_open(terms.rooms[vacancy.room_type], stretches)
    and every group: Group {
      vacancy.lettings[group] == letting_for(terms, party, stretches, vacancy.room_type, group)
    }
}

spec fn usable(room: RoomType, party: Party, stretches: [Stretch]) -> Int {
  if billing.is_open(room, stretches) { min(room.available, party.travelers.size) } else { 0 }
}

spec fn is_stock(
  terms: Contract,
  party: Party,
  stretches: [Stretch],
  vacancies: [Vacancy],
) -> Bool {
  (every vacancy in vacancies { is_priced(terms, party, stretches, vacancy) })
    and every kind, room in terms.rooms {
      vacancies.count(vacancy => vacancy.room_type == kind) == usable(room, party, stretches)
    }
}
