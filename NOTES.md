# Notes

## Open questions
SPEC.md is a short brief, so these were decided without the owner.
- **Who is a "paying adult"?** Anyone of the contract's `adult_age` or over, since only children get discounts. A teenager who pays the full rate is still a child: they don't earn a sibling's discount, and can't be the adult in a room.
- **Does a baby need a bed?** Yes. "Every traveler has exactly one bed" is taken at its word, so a cot has to be counted in a room's `beds`.
- **Which nights does an offer make free when the seasons change?** The room's cheapest ones, among those that the offer counts.
- **Who is the "first child"?** The eldest in that room whose age is in the discount's range.
- **How does a contract change?** It's a JSON file, which the planner edits elsewhere and reloads. The program never writes it.

## Rules that must always hold
1. Every traveler has exactly one bed: each is in one room, no room is over its limits, and no more rooms are used than the hotel has.
2. No child is in a room without an adult.
3. People who must share are in the same room, and people who must stay apart never are.
4. A discount that needs two paying adults is only given when both are in the child's own room.
5. The first arrangement shown is the cheapest valid one, and if there is a valid one, it's found.
6. The nights in a breakdown add up to the price quoted, and no discount or offer makes a room dearer.
7. A saved quote keeps its prices whatever happens to the contract, and is only lost if a planner deletes it.
