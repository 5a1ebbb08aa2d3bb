# Reviews

## 2027-01-08, at 21b274f
One small bug, in the list of changes to a contract. I found no wrong price, lost quote or panic.
"The family" is Ann 41, Bob 39 and Cy 11. Unless it says otherwise, a case uses the sample contract, for
7 nights from 2027-04-01.

### Bug: Saved says that the contract has no changes, beside the rise that a change caused
**Input.** Add these two rooms to the sample, and replace its offers with this one:

    { "name": "Twin", "available": 4, "beds": 2, "rates": { "Low": { "per_person": 48 } } }
    { "name": "Double/Twin", "available": 4, "beds": 2, "rates": { "Low": { "per_person": 45 } } }

    { "name": "7 for 6", "stay": 7, "pay": 6, "rooms": ["Double/Twin"] }

Enter Ann 41 and Bob 39, and press `s`. Change the offer's `rooms` to `["Double", "Twin"]`, and press `r`
and `3`.

**Right answer.** The offer is listed under "Changes to the contract", since it has moved from one room to
two others, and that's why the price rose.

**What it did.** It shows "Saved: 540.00 EUR" and "Now:   576.00 EUR, up 36.00", which are right. But under
"Changes to the contract" it says "None". The Contract page reads "Double/Twin rooms only" for both versions.

### For the owner to decide
These look deliberate, but could hurt a planner. I saw each of them.
- **A fixed price above the room's rate is dropped without a word** (the open question in NOTES.md). With the
  ticket's Kids rate at 95, Ann and Cy from 07-17 get a Double at 1,104.00, where Cy pays 92.00 with "no
  discount". A hotel that does charge its 95.00 would bill 1,122.00.
- **A hand-edited quotes file can show a change that never happened.** Save the family, and delete the first
  arrangement from the file: "Saved: 708.00 EUR" and "down 84.00". Or end the first Mid season on 08-27 in
  the quote's copy of the contract. It opens, though a contract file with overlapping seasons is refused, and
  `c` gives "55 up". README.md names both gaps.
- **A large calendar takes minutes,** though runs of 67 arrivals lie in one season and have one price.
  Comparing three years for eight people, under 15 seasons, 30 rooms, 20 discounts and 10 offers, took 134 s
  on four cores. One such year, not compared, took 23 s. README.md warns of this.
- **A renamed room reads as lost.** Save the family, and rename Triple to "Triple room". The cheapest is
  "unchanged", but the saved Triple is "no longer possible".
- **Saved doesn't show a quote's wishes.** Save the family, and again with Ann apart from Bob. The same party
  and dates are listed at 624.00 and 820.80, and only putting one on the form says why.
- **A name that looks like a formula is exported as it is** (NOTES.md). A room called `=1+1` gives
  `2027-04-01,7,624.00,EUR,=1+1,`. That matters if contract files come from outside.

### What I tried
All on the built program, in a terminal.
- 450 random contracts with fixed prices, percentages, ties and offers, for parties of one to eight with wishes
  and removals, against a model written for this review. The totals and order of each quote's arrangements
  agreed for all 167 quotes, and so did 5,092 exported arrivals, alone and compared.
- 109 random quotes, saved into one file by builds of aaa75aa and 12a3001. It opened, and a further save left
  their arrangements as they were. The three golden files opened too.
- 23 ways to write `fixed_price`, and contracts that were cut short, doubled, in UTF-16 or had a key twice.
  Names with line breaks, escapes, emoji and wide letters. Dates in the years 0000 and 9999.
- Three runs saving 90 quotes at once, two deleting the same quote, and the quotes file cut short or removed
  while in use. Exports aimed at the quotes or the contract through links, at a pipe and at a full disk.
- Reloading with the fifth arrangement chosen, emptying the party and the list, keys behind a dialog, pasting,
  resizing down to 1 by 1, a contract with 365 seasons and 30 rooms, and quitting during a calendar.

## 2027-01-08, at e23e168
A second review of the same code, which looked where the first didn't. I found no new bug. The one above
is still open. "The family" and the default stay are as above.

### For the owner to decide
These follow the written rules, but could hurt a planner. I saw each of them.
- **Two children in one room can both be its first child.** Replace the sample's discounts with two that have
  `nth_child` 1 and two paying adults: 100% off for ages 2-6, and 50% off for 7-11. The family and Fay 6 get
  the Family room at 885.00, with both discounts. A hotel that means one first child, the eldest, would bill
  1,239.00. NOTES.md counts within each discount's ages, but README.md's "Only one child in a room is its
  first" doesn't repeat that.
- **A free baby cancels the single supplement.** From 07-17, Ann alone pays 660.00, or 882.00 in a Double. Add
  Gus 1, and the Double is 552.00. A contract can't say that the supplement is for one paying guest.
- **A small party's calendar is nearly as slow as a large one's,** and README.md gives a time only for eight.
  I copied the sample's rooms to make 30, added the offers "8 for 7" to "15 for 14", and compared 14-night
  stays over three years. With 156 weekly seasons, the family took 45 s on four cores, and eight people 52 s.
  With 1,095 nightly seasons the family took 160 s. A brute-force Python model gave the same prices in 88 s on
  one core.
- **An export names no hotel, party or wishes.** Save the family, change the hotel to Hotel Alpenblick and the
  Triple's Low rate to 55, reload, compare and export. The page says "at another hotel", but the file has only
  `2027-04-01,7,660.00,EUR,Triple,,624.00,EUR,`, which whoever gets it could take for a rise.
- **Saved doesn't warn that the contract's file has changed.** Save the family, raise that rate to 55, and
  press `3` without `r`. It reads "under today's contract", "unchanged" and "None".
- **A discount that nobody can earn is accepted without a word,** such as Teen, which needs two paying adults,
  limited to the two-bed Double.

### What I tried
All on the built program, in a terminal.
- What the Nights, Saved and Calendar pages show, against a new model. There were 115 random quotes for one to
  six people without wishes, around a leap day, each followed by three random changes and reloads. All 3,774
  nightly rows, 1,041 repriced arrangements and 345 compared calendars, with their summaries, agreed. "None"
  was shown just when the contract was the same.
- The mouse: clicks and the wheel on the form, Nights and the Saved list, and behind a dialog. More wishes than
  their panel holds, and jumping through saved quotes of different widths.
- 20 odd ways to type the nights or an age. Counts of 2^63 - 1 in a contract, and eight people for 3,652,424
  nights at the highest rate and supplement, each saved and opened again.
- Control, combining, invisible and right-to-left characters in the names of seasons, rooms, the currency and
  a traveler, through a save and a restart.
- A quotes file that was empty, a folder, the contract, in a missing folder, a dangling or looping link, or
  shared through links. An export aimed at it through a chain of links, and a piped contract, reloaded.
- 20 kills during a run of saves, closing the terminal during a calendar, and keys during a slow one.
- A contract with 32,850 rates: reading it to the end, changing every rate, and saving 31 quotes (57 MB).
