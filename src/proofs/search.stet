// Why the search's first plan is the cheapest: any rival is some way to fill the earlier vacancies,
// which the earlier shortlists already match, and then a group that the search tries in the last.
part of search

spec fn is_shortlist(vacancies: [Vacancy], used: Int, housed: Group, plans: [Plan]) -> Bool {
  (every plan in plans { is_sound(vacancies, used, housed, plan) })
    and is_cheapest_first(plans)
    and is_unbeaten(vacancies, used, housed, plans)
}

// There's a shortlist for each part of `whole`.
spec fn are_shortlists(vacancies: [Vacancy], used: Int, whole: Group, lists: [List<Plan>]) -> Bool {
  lists.size == group_count and every group: Group {
    if is_part_of(group, whole) { is_shortlist(vacancies, used, group, lists[group]) }
  }
}

proof fn dividing_with_one_more(groups: [Group], group: Group, housed: Group) {
  claim divides(groups + [group], housed)
    == (group & housed == group and divides(groups, housed ^ group))
}

// `plans` starts no dearer than this group in the vacancy at `next`, after the best plan for the
// rest.
spec fn has_tried(
  vacancies: [Vacancy],
  next: Int,
  earlier: [List<Plan>],
  housed: Group,
  group: Group,
  plans: [Plan],
) -> Bool {
  if group & housed == group
      and price_at(vacancies, next, group) is some(price)
      and earlier.get(housed ^ group) is some(rest)
      and rest.size > 0 {
    starts_at_most(plans, rest[0].total.units + price.units)
  } else {
    true
  }
}

proof fn trying_every_group_is_enough(
  vacancies: [Vacancy],
  next: Size,
  earlier: [List<Plan>],
  housed: Group,
  plans: [Plan],
) {
  require earlier.size == group_count
  require are_shortlists(vacancies, next, housed, earlier)
  require every group: Group { has_tried(vacancies, next, earlier, housed, group, plans) }

  claim is_unbeaten(vacancies, next + 1, housed, plans)

  prove every rival: List<Group> {
    if rival.size == next + 1 and divides(rival, housed) and fits(vacancies, rival) {
      starts_at_most(plans, cents(vacancies, rival))
    }
  } by {
    dividing_with_one_more(rival[..next], rival[next], housed)
    prove has_tried(vacancies, next, earlier, housed, rival[next], plans)
  }
}
