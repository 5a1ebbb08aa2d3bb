// Finds the cheapest ways to divide a party among rooms, given what each room would charge each
// group. It takes the rooms one at a time, and keeps a shortlist for every part of the party that
// the rooms so far could house. So its time grows with the rooms, and not with the arrangements.
import ./money { Money }
import ./party { Group, includes, max_travelers }

pub const shortlist_size = 5
pub const group_count = 1 << max_travelers

// A room let to a group, without saying who they are.
pub data Letting { room_type: Size, adults: Size, guests: Size, price: Money }

Letting is Ordered

// One of the hotel's rooms. It has a letting for each group that may have it to themselves.
pub data Vacancy { room_type: Size, lettings: List<Letting?> } where lettings.size == group_count

pub data Plan {
  // Who sleeps in each of the vacancies, which for most is nobody.
  groups: List<Group> = [],
  // Sorted, so that two plans have equal lists if they differ only in who takes which bed.
  lettings: List<Letting> = [],
  total: Money = 0,
}

// Of two plans with one price, the one with fewer rooms is better.
fn Plan.is_better_than(self, other: Plan) -> Bool {
  @total < other.total or (@total == other.total and @lettings.size < other.lettings.size)
}

fn Plan.with_empty_room(self) -> Plan { Plan { ..self, groups: @groups + [0] } }

fn Plan.with_room(self, group: Group, letting: Letting) -> Plan {
  Plan {
    groups: @groups + [group],
    lettings: (@lettings + [letting]).sorted(),
    total: @total + letting.price,
  }
}

// Adds the plan if it's among the best, and isn't just one of them with people swapped.
fn consider(edit shortlist: List<Plan>, take plan: Plan) {
  if shortlist.any(other => other.total == plan.total and other.lettings == plan.lettings) {
    return
  }

  place = shortlist.find_where(other => plan.is_better_than(other)) else shortlist.size
  shortlist.insert(place, plan)
  shortlist.truncate(shortlist_size)
}

// The best plans for `housed` once the vacancy at `next` can be used too. `earlier` has each
// group's shortlist for the vacancies before it.
fn extend(vacancies: [Vacancy], next: Size, earlier: [List<Plan>], housed: Group) -> List<Plan> {
  var shortlist = earlier[housed].map(plan => plan.with_empty_room())
  for number in 1..group_count {
    group = u8(number)
    if group & housed != group { continue }
    letting = vacancies[next].lettings[group] else continue
    for plan in earlier[housed ^ group] {
      // Most plans are too dear, and this saves building them.
      is_full = shortlist.size >= shortlist_size
      if is_full and shortlist[shortlist_size - 1].total < plan.total + letting.price { break }
      consider(edit shortlist, plan.with_room(group, letting))
    }
  }

  shortlist
}

// Returns the best few plans, cheapest first, or none if the party can't be housed.
pub fn best_plans(vacancies: [Vacancy], everyone: Group) -> List<Plan> {
  var shortlists = List.filled(group_count, List<Plan>())
  shortlists[0] = [Plan {}]
  for next in 0..vacancies.size {
    shortlists =
      List.filled_by(group_count, housed => extend(vacancies, next, shortlists, u8(housed)))
  }

  shortlists[everyone]
}
