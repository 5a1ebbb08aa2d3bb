// Finds the cheapest ways to divide a party among rooms, given what each room would charge each
// group. It takes the rooms one at a time, and keeps a shortlist for every part of the party that
// the rooms so far could house. So its time grows with the rooms, and not with the arrangements.
part proofs/search

import ./money { Money }
import ./party { Group, includes, is_part_of, max_travelers }

pub const shortlist_size = 5
pub const group_count = 1 << max_travelers

// A room let to a group, without saying who they are.
pub data Letting { room_type: Size, adults: Size, guests: Size, price: Money }

Letting is Ordered

// One of the hotel's rooms. It has a letting for each group that may have it to themselves.
pub data Vacancy { room_type: Size, lettings: List<Letting?> } where lettings.size == group_count

pub data Plan {
  // Who sleeps in each of the vacancies, which for most is nobody.
  groups: List<Group> = [],
  // Sorted, so that two plans have equal lists if they differ only in who takes which bed.
  lettings: List<Letting> = [],
  total: Money = 0,
}

// Each member of `housed` is in exactly one of the groups, and nobody else is in any.
pub spec fn divides(groups: [Group], housed: Group) -> Bool {
  every position in 0..max_travelers {
    groups.count(group => includes(group, position))
      == (if includes(housed, position) { 1 } else { 0 })
  }
}

// What this vacancy charges the group, or none if they can't have it.
pub spec fn price_at(vacancies: [Vacancy], at: Int, group: Group) -> Money? {
  if not (0 <= at < vacancies.size) { return none }
  if group == 0 { Money(0) } else { vacancies[at].lettings[group]?.price }
}

// Each group may have the vacancy at its position.
pub spec fn fits(vacancies: [Vacancy], groups: [Group]) -> Bool {
  every at in 0..groups.size { price_at(vacancies, at, groups[at]) is not none }
}

pub spec fn cents(vacancies: [Vacancy], groups: [Group]) -> Int {
  last = groups.last() else return 0
  at = groups.size - 1
  cents(vacancies, groups[..at]) + (price_at(vacancies, at, last) else Money(0)).units
}

// The plan houses just these people in the first `used` vacancies, and its total is right.
pub spec fn is_sound(vacancies: [Vacancy], used: Int, housed: Group, plan: Plan) -> Bool {
  plan.groups.size == used
    and divides(plan.groups, housed)
    and fits(vacancies, plan.groups)
    and plan.total.units == cents(vacancies, plan.groups)
}

pub spec fn is_cheapest_first(plans: [Plan]) -> Bool {
  every later in 0..plans.size {
    every at in 0..later { plans[at].total <= plans[later].total }
  }
}

pub spec fn starts_at_most(plans: [Plan], limit: Int) -> Bool {
  plans.size > 0 and plans[0].total.units <= limit
}

// If there's any way to house these people in the first `used` vacancies, there's a first plan, and
// it costs no more.
pub spec fn is_unbeaten(vacancies: [Vacancy], used: Int, housed: Group, plans: [Plan]) -> Bool {
  every rival: List<Group> {
    if rival.size == used and divides(rival, housed) and fits(vacancies, rival) {
      starts_at_most(plans, cents(vacancies, rival))
    }
  }
}

// Of two plans with one price, the one with fewer rooms is better.
fn Plan.is_better_than(self, other: Plan) -> Bool {
  @total < other.total or (@total == other.total and @lettings.size < other.lettings.size)
}

fn Plan.with_empty_room(self) -> Plan { Plan { ..self, groups: @groups + [0] } }

fn Plan.with_room(self, group: Group, letting: Letting) -> Plan {
  Plan {
    groups: @groups + [group],
    lettings: (@lettings + [letting]).sorted(),
    total: @total + letting.price,
  }
}

// Adds the plan if it's among the best, and isn't just one of them with people swapped.
fn consider(edit shortlist: List<Plan>, take plan: Plan) {
  proved require is_cheapest_first(shortlist)

  claim is_cheapest_first(shortlist) and starts_at_most(shortlist, plan.total.units)
  claim if (old shortlist).size > 0 { shortlist[0].total <= (old shortlist)[0].total }
  claim every kept in shortlist { kept == plan or (old shortlist).has(kept) }

  if shortlist.any(other => other.total == plan.total and other.lettings == plan.lettings) {
    return
  }

  place = shortlist.find_where(other => plan.is_better_than(other)) else shortlist.size
  shortlist.insert(place, plan)
  shortlist.truncate(shortlist_size)
}

// The best plans for `housed` once the vacancy at `next` can be used too. `earlier` has each
// group's shortlist for the vacancies before it.
fn extend(vacancies: [Vacancy], next: Size, earlier: [List<Plan>], housed: Group) -> List<Plan> {
  proved require next < vacancies.size and earlier.size == group_count
  proved require are_shortlists(vacancies, next, housed, earlier)

  claim every plan in result { is_sound(vacancies, next + 1, housed, plan) }
  claim is_cheapest_first(result)
  claim is_unbeaten(vacancies, next + 1, housed, result)

  var shortlist = earlier[housed].map(plan => plan.with_empty_room())
  for number in 1..group_count {
    // The first plan is as cheap as any that puts one of the groups so far in this vacancy.
    invariant every group: Group {
      if group < number {
        has_tried(vacancies, next, earlier, housed, group, shortlist)
      }
    }

    group = u8(number)
    if not is_part_of(group, housed) { continue }
    letting = vacancies[next].lettings[group] else continue
    spec before = shortlist
    for rank, plan in earlier[housed ^ group] {
      invariant if before.size > 0 { starts_at_most(shortlist, before[0].total.units) }
      invariant if rank > 0 {
        has_tried(vacancies, next, earlier, housed, group, shortlist)
      }

      // Most plans are too dear, and this saves building them.
      is_full = shortlist.size >= shortlist_size
      if is_full and shortlist[shortlist_size - 1].total < plan.total + letting.price { break }
      consider(edit shortlist, plan.with_room(group, letting))
    }
  }

  proof trying_every_group_is_enough(vacancies, next, earlier, housed, shortlist)
  shortlist
}

// Returns the best few plans, cheapest first, or none if the party can't be housed.
pub fn best_plans(vacancies: [Vacancy], everyone: Group) -> List<Plan> {
  claim every plan in result { is_sound(vacancies, vacancies.size, everyone, plan) }
  claim is_cheapest_first(result)
  claim is_unbeaten(vacancies, vacancies.size, everyone, result)

  // No time goes on housing someone who isn't in the party.
  claim before extend(_, _, _, housed) {
    every position in 0..max_travelers {
      if includes(housed, position) { includes(everyone, position) }
    }
  }

  var shortlists = List.filled(group_count, List<Plan>())
  shortlists[0] = [Plan {}]
  for next in 0..vacancies.size {
    // Each shortlist starts with the cheapest way to house its group in the vacancies so far.
    invariant are_shortlists(vacancies, next, everyone, shortlists)

    shortlists = List.filled_by(group_count, number => {
      housed = u8(number)
      if is_part_of(housed, everyone) { extend(vacancies, next, shortlists, housed) } else { [] }
    })
  }

  shortlists[everyone]
}
