# Notes

## Open questions
None.

## Rules that must always hold
1. Every traveler has exactly one bed: each is in one room, no room is over its limits, and no more rooms are used than the hotel has.
2. No child is in a room without an adult.
3. People who must share are in the same room, and people who must stay apart never are.
4. A discount that needs two paying adults is only given when both are in the child's own room.
5. The first arrangement shown is the cheapest valid one, and if there is a valid one, it's found.
6. The nights in a breakdown add up to the price quoted, and no discount or offer makes a room dearer.
7. A saved quote keeps its prices whatever happens to the contract, and is only lost if a planner deletes it.
8. A saved quote is only shown if its travelers, rooms and dates agree, and each of its bills is what its own copy of the contract gives: who gets which discount, which offer is taken, and which nights are free.
9. A price is only called up, down or unchanged against a quote for the same hotel, in the same currency.
10. Every quote that any version of the program has saved still opens at its saved prices. With rule 8, that means that the way a room is billed can't change for quotes that are already saved.
11. Each price or reason on the Calendar is what the form gives the present party and nights, on that arrival, under that contract. None is left over from earlier ones.
12. Each arrival is in exactly one row of a finished calendar, and its summary and exported file agree with its rows.
13. An export replaces its file whole or leaves it as it was. It's never of an unfinished or empty calendar, and never goes to the contract or the quotes file, even one that doesn't exist yet.
14. No key waits for a calendar. One isn't priced until it's opened, or again unless the party, wishes, nights or contracts change.
15. A child who gets a fixed price pays just that amount on each such night that isn't free.
16. After a key, prices from an outdated contract file are never shown without the warning. Only `r` loads the file.
17. If any term of the contract has changed, Saved lists a change, whatever the names contain.
18. Each exported line names the hotel, party and wishes that its prices are for, and both hotels if it's comparing.

## Other rules that a planner would notice
- Only an adult is a paying adult, which is anyone of the contract's `adult_age` or over. A teenager who pays the full rate doesn't earn a sibling's discount, and can't be the adult in a room.
- A baby needs a bed, so a cot has to be counted in a room's `beds`.
- An offer frees the room's cheapest nights, among those that it counts.
- The first child is the eldest in that room whose age is in the discount's range.
- The contract is a JSON file, which the planner edits elsewhere and reloads. The program never writes it.
- The warning of a changed contract file takes the place of the bottom row of keys. It stays under any other message, and behind a dialog. A click doesn't look at the file.
- One damaged quote has the whole file refused, until the planner mends or removes it by hand. The message gives the quote's number, unless the JSON itself or the numbering is broken.
- An unsaved form is dropped without asking, both on quitting and when Enter puts a saved quote on the form.
- Everyone keeps one room for the whole stay, and their age on arrival holds throughout.
- A discounted fare is rounded to the cent for each guest and night, with half a cent going up.
- A child discount has a percentage or a fixed price, and never both. A contract with both or neither is refused by that discount's name, and a saved quote with one is damaged.
- A fixed price that equals the room's rate is given and named, as 0% off is.
- Of a child's percentages only the largest counts, even if a smaller one rounds to the same fare. Between that and their fixed prices, the lowest fare after rounding wins.
- Of two equal percentages or offers, the one that's listed first is given. So it is when a fixed price ties with the largest percentage, or with another fixed price. An offer that saves nothing isn't taken. A saved bill that chooses otherwise is damaged, even at the same price.
- A free night is wholly free, single supplement included. Among nights at one price, the latest is the free one.
- Arrangements count as one if they have the same types of room, with the same numbers of adults and children, at the same prices. So swapping two adults doesn't fill the list. At one total, fewer rooms come first.
- Any adult may be the one in a child's room. A wish is what keeps a child with a parent.
- A stay with any night outside the contract's seasons isn't quoted.
- Ages are 0 to 130, and a rate, a fixed price or a supplement is at most 1,000,000,000, so that no total can overflow.
- Names in a party differ by more than case. A blank one becomes "Guest 1", "Guest 2" and so on.
- A contract with an unknown field, season or room is refused. At the start that exits with 2, and at a reload the earlier contract stays in use.
- A quotes file that can't be read is never replaced: the program doesn't start, or the save fails and says so.
- Saving keeps all of the quote's arrangements. Quotes that another run has saved appear at the next save, deletion or start.
- Deleting removes a quote only if the file still has it just as it was shown. Otherwise the planner is told, and the list shows what the file has now.
- Each row of the Saved list names its hotel. If a row is too wide, its party and hotel are cut with an ellipsis, and in the last resort the time that it was saved. The number, arrival, nights and price stay whole.
- Changes to the contract go by its terms and not by their wording. So a clause can be listed as removed and added in the same words, as when the rooms `"A` and `B"` become the room `A/B`.
- A table scrolls sideways only as far as its last column, and an ellipsis marks each side that's cut.
- Beside a saved price, today's reads "at another hotel" if the hotels differ, and otherwise "in another currency" if the currencies do. Neither has a difference or a color.
- A saved arrangement that the open contract doesn't allow is "no longer possible", or "not possible at this hotel" if it was saved for another. Both are red, and so is "Now: no quote.", whatever the hotel. The Calendar says the same of an arrival that has lost its price.
- While comparing, other rooms at the same price don't start a new row. The export still has each arrival's own rooms.
- "newly possible" is green.
- An unfinished calendar shows its rows so far. It goes on being priced behind the other pages, until the party, wishes, nights or contracts change.
- The Calendar's chosen row goes by its date, so it stays with that arrival when the rows change. A new comparison starts at the top.
- A stay that would end after 9999-12-31 is "no season" on the Calendar, and Enter says that the form can't take it.
- An export's lines end in LF, and its names are just as the contract and the form have them, even one that a spreadsheet would take for a formula.
