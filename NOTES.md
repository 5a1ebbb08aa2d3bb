# Notes

## Rules that must always hold
1. Every traveler has exactly one bed: each is in one room, no room is over its limits, and no more rooms are used than the hotel has.
2. No child is in a room without an adult.
3. People who must share are in the same room, and people who must stay apart never are.
4. A discount that needs two paying adults is only given when both are in the child's own room.
5. The first arrangement shown is the cheapest valid one, and if there is a valid one, it's found.
6. The nights in a breakdown add up to the price quoted, and no discount or offer makes a room dearer.
7. A child who gets a fixed price pays just that amount on each such night that isn't free.
8. A quote that any version of the program has saved keeps its prices whatever happens to the contract, and is only lost if a planner deletes it.
9. A saved quote is only shown if its travelers, rooms and dates agree, and each of its bills is what its own copy of the contract gives: who gets which discount, which offer is taken, and which nights are free. With rule 8, that means that the way a room is billed can't change for quotes that are already saved.
10. A price is only called up, down or unchanged against a quote for the same hotel, in the same currency.
11. If any term of the contract has changed, Saved lists a change, whatever the names contain.
12. After a key, prices from an outdated contract file are never shown without the warning. Only `r` loads the file.
13. Each price or reason on the Calendar is what the form gives the present party and nights, on that arrival, under that contract. None is left over from earlier ones.
14. Each arrival is in exactly one row of a finished calendar, and its summary and exported file agree with its rows.
15. No key waits for a calendar. One isn't priced until it's opened, or again unless the party, wishes, nights or contracts change.
16. An export replaces its file whole or leaves it as it was. It's never of an unfinished or empty calendar, and never goes to the contract or the quotes file, even one that doesn't exist yet.
17. Each exported line names the hotel, party and wishes that its prices are for, and both hotels if it's comparing.

## Other rules that a planner would notice

### The party and its rooms
- An adult is anyone of the contract's `adult_age` or over. A teenager who pays the full rate isn't a paying adult, and can't be the adult in a room.
- Any adult may be the one in a child's room. A wish is what keeps a child with a parent.
- A baby needs a bed, so a cot has to be counted in a room's `beds`.
- Everyone keeps one room for the whole stay, and their age on arrival holds throughout.
- Names in a party differ by more than case. A blank one becomes "Guest 1", "Guest 2" and so on.
- Arrangements count as one if they have the same types of room, with the same numbers of adults and children, at the same prices. So swapping two adults doesn't fill the list.
- An unsaved form is dropped without asking, both on quitting and when a saved quote is put on the form.

### Prices
- A discounted fare is rounded to the cent for each guest and night, with half a cent going up.
- A free night is wholly free, single supplement included.
- Ties are always broken in the same way, and a saved bill that chooses otherwise is damaged, even at the same price. Of equal percentages or offers, the one that's listed first is given. A discount that saves nothing is still given and named, but an offer that saves nothing isn't taken. Among nights at one price, the latest is the free one.
- Ages are 0 to 130, and a rate or a supplement is at most 1,000,000,000, so that no total can overflow.

### The contract's file
- The program never writes it.
- It's refused if it has an unknown field, season or room. A discount with both a percentage and a fixed price, or neither, is refused by its name. At the start a refusal exits with 2, and at a reload the earlier contract stays in use.
- The warning that it has changed takes the place of the bottom row of keys. It stays under any other message, and behind a dialog. A click doesn't look at the file.

### The quotes file
- A file that can't be read, or has even one damaged quote, is refused whole and never replaced. The program doesn't start, or the save fails and says so, until the planner mends the file by hand. The message gives the quote's number, unless the JSON itself or the numbering is broken. A discount with both a percentage and a fixed price, or neither, counts as damage.
- Saving keeps all of the quote's arrangements. Quotes that another run has saved appear at the next save, deletion or start.
- Deleting removes a quote only if the file still has it just as it was shown. Otherwise the planner is told, and the list shows what the file has now.

### The pages
- A table scrolls sideways only as far as its last column, and an ellipsis marks each side that's cut.
- Each row of the Saved list names its hotel. If a row is too wide, its party and hotel are cut with an ellipsis, and in the last resort the time that it was saved. The number, arrival, nights and price stay whole.
- Changes to the contract go by its terms and not by their wording. So a clause can be listed as removed and added in the same words, as when the rooms `"A` and `B"` become the room `A/B`.
- A price at the same hotel but "in another currency" has no difference and no color, like one "at another hotel". An arrangement or an arrival that has lost its price is "no longer possible", or "not possible at this hotel" if it was saved for another. Both are red, and so is "Now: no quote.", whatever the hotel. An arrival that's "newly possible" is green.
- While the Calendar is comparing, other rooms at the same price don't start a new row. The export still has each arrival's own rooms.
- An unfinished calendar shows its rows so far. It goes on being priced behind the other pages, until the party, wishes, nights or contracts change.
- The Calendar's chosen row goes by its date, so it stays with that arrival when the rows change. A new comparison starts at the top.
- A stay that would end after 9999-12-31 is "no season" on the Calendar, and Enter says that the form can't take it.
- An export's lines end in LF, and its names are just as the contract and the form have them, even one that a spreadsheet would take for a formula.
