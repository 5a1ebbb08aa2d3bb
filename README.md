# Family Holiday Quote

This is a full-screen terminal form for testing a hotel contract. You enter a party of up to eight and
their dates, and it shows the five cheapest ways to share the rooms, each with its price night by night.
If you save the quote and then change the contract, it shows what the change did, on that date or on
every arrival date.

## A first quote
Build the program, and start it on a copy of the sample contract, in a terminal of at least 80 by 24.

    stet build
    cp contracts/miramar.json tmp/hotel.json
    tmp/main tmp/hotel.json --quotes tmp/quotes.json

1. Press `a`, type `Ann`, Enter, `41` and Enter. Add Bob, 39, and Cy, 11, in the same way. The cheapest
   arrangement is a Triple at 624.00.
2. Press `2` to see its nights, and `s` to save the quote.
3. Leave the program running, and in tmp/hotel.json change the Triple's Low rate from 52 to 55.
4. Press `r` to load the change, and `3` to see the saved quote. The price is now 660.00, up 36.00, and the
   changed rate is listed below it. Press `q` to quit.

## Using it
    tmp/main [CONTRACT] [--quotes FILE] [--export FILE]

With no contract, it uses a built-in copy of the sample. Quotes are kept in quotes.json, or in the file
that `--quotes` names.

| Where | Keys |
|-|-|
| Every page | `1` to `5` choose the page, Tab the panel, and the arrows a row. `s` saves the quote, `r` reloads the contract, Esc goes back and `q` quits. |
| 1 Form | `a` adds a traveler. `d` sets the dates, `[` `]` move them by a day, and `<` `>` change the number of nights. |
| … on a traveler | Enter edits, `+` `-` change the age, and `x` removes. `w` lists the others: `t` must share, `a` must stay apart, `e` either way. |
| … on an arrangement | Enter shows its nights. |
| 2 Nights | Space goes to the next arrangement. Left and Right scroll a wide table. |
| 3 Saved | It lists a saved quote's wishes, and compares it with today's contract. Enter puts its party and dates on the form, `c` does that and compares it on the Calendar, and `x` deletes it. |
| 4 Contract | It shows the terms as the program has read them. In a list of rooms or seasons, a name that has a slash is in double quotes. |
| 5 Calendar | Enter opens the form at the row's first arrival, and `<` `>` change the number of nights. `e` exports it, and `c` stops comparing. |

Only `r` loads the contract again. While its file's text differs from what was loaded, or can't be read,
every page says so from the next key on, and prices, saves and exports stay with what was loaded. The
built-in sample and a piped contract never warn.

Several hotels can share a quotes file. A quote for another hotel is shown beside the open contract's
price, which is marked "at another hotel" and is never called up, down or unchanged. Hotels are told
apart only by their exact names, so a hotel that's been renamed counts as another.

## The calendar
The Calendar page prices the form's party, wishes and nights for every arrival from the contract's
earliest night to its latest. Arrivals in a row with the same price and rooms, or the same reason for
having none, make one row. **There's no calendar of over 1,100 arrivals.**

After `c` on Saved, each arrival has Was, under that quote's copy of the contract, Now, under the open
one, and the change. The arrivals, and their limit, then run from the earliest night of either contract
to the latest of either. If the amounts are too wide for one line, each row takes two.

The sample fills at once. A large contract is priced in the background, on all cores, while the page
counts the arrivals that are done. On four cores, comparing three years of 14-night stays under 156 seasons,
30 room types, six discounts and ten offers takes about 2 seconds for one adult, 4 for a family of three,
and 45 for eight people. Larger rooms or shorter seasons take longer: eight people need about a minute for
one year if every room has eight beds, and the family's comparison takes 40 seconds with a season for each night.

`e` writes a finished calendar to calendar.csv, or to the file that `--export FILE` names, unless that's
the contract or the quotes file. Each arrival has a line of `arrival,nights,price,currency,rooms,reason`,
then `was,was_currency,change` if it's comparing, then `hotel,party,wishes`, and last `was_hotel` if it's
comparing. The party reads `Ann 41 + Bob 39`, and the wishes are in the form's words, joined in the same way.

## The contract
A contract is a JSON file, such as [contracts/miramar.json](contracts/miramar.json). Beside `hotel`,
`currency` and `adult_age`, it has the four lists below. Names in brackets are optional.

**`seasons`.** Each has a `name`, a `first_night` and a `last_night`. A name may come twice, but no night may.

**`rooms`.** Each has `name`, `available`, `beds`, [`min_guests`], [`max_adults`] and `rates`.
- Each season's rate has `per_person` and [`single_supplement`], both for one night. A room is closed in a
  season for which it has no rate.
- The supplement is for someone who sleeps alone. A free baby counts as a guest, and so cancels it.

**[`child_discounts`].** Each has `name`, [`min_age`], `max_age`, either `percent_off` or `fixed_price`,
`paying_adults`, [`nth_child`], [`seasons`] and [`rooms`].
- `percent_off` is a whole number from 0 to 100.
- `fixed_price` is what the child pays for a night in place of `per_person`, from 0 to 1,000,000,000 with at
  most two decimals. **It isn't given where it's above `per_person`,** since no discount makes a room dearer.
- `paying_adults` is at least 1, and those adults have to be in the child's room.
- `nth_child` counts the room's children from the eldest, but only those within that discount's own ages.
  **So a room can have two first children.** With one discount for a first child of 2 to 6, and another for
  a first child of 7 to 11, children of 6 and 11 each get theirs.
- Each night, a child gets one discount. It's whichever has the lowest fare after rounding, of their largest
  percentage and their fixed prices. At equal fares, it's the one that's listed first.

**[`free_night_offers`].** Each has `name`, `stay`, `pay`, [`repeats`], [`with_child_discounts`], [`seasons`]
and [`rooms`].
- Only nights in an offer's seasons count, and the room's cheapest of those are free.
- With `repeats` false it's given once, and with `with_child_discounts` false the room gives up those
  discounts for the whole stay.
- Each room takes the one offer, if any, that makes it cheapest.

## What's proved, and what's tested
The proofs cover the calculations. Reading and writing files, the keys, and everything that's drawn on
the screen are only tested. Nor is it proved that a calculation always finishes, but an overflow would
stop it with an error and never give a wrong price.

These rules are proved for any contract, party and stay:
- **Rooms.** In each arrangement of a quote, every traveler is in exactly one room. Each room has an
  adult, is within its limits and is open on every night. The hotel has that many such rooms, and every
  wish about sharing is kept.
- **Seasons.** Each night of the stay is charged once, at the rate of a season that it falls in. A
  contract that's been accepted has no night in two seasons.
- **Who earns a discount.** It has to be for that season and room, and for the child's age and place
  among the room's children of the discount's ages. Its paying adults have to be in the child's own room.
  A discount that's for a first child, or a second, goes to at most one child in a room. A contract that's
  been accepted has no discount for an adult's age.
- **Fares.** Of the discounts that a child earns, they get the one described under "The contract", and
  no other would have been cheaper. If that's a fixed price, their fare is exactly that amount. With no
  discount, or under an offer that excludes discounts, a guest's fare is the room's per-person rate. No
  fare is above that rate.
- **Supplements.** Someone alone in a room is charged that season's supplement, and nobody else is.
- **Free nights.** An offer frees just as many nights as it says, and they're the cheapest in its
  seasons. Each room takes the offer, or none, that makes it cheapest. Totals are exact to the cent.
- **The cheapest.** No arrangement that keeps those rules costs less than the first, whichever offers
  its rooms take. The others follow in order of price.
- **Refusals.** If a party can be housed under those rules, it gets a quote. Otherwise the reason that's
  given is true: the party is empty, a night has no season, there's no adult, the wishes can't be met, or
  the rooms can't take the party.
- **The form.** Its quote is never left over from an earlier party, dates or contract. That it passes
  those to the calculation unchanged, and keeps the answer unchanged, is only tested.
- **Saved quotes.** Adding one to the list leaves the others as they were. Deleting one removes just
  that quote, and never a different one with its number. A saved arrangement gets a new price if its dates
  are still in season and rooms of the same names can still take the same people, and otherwise gets none.
- **Rises and falls.** Two prices count as up, down or unchanged if their contracts have the same hotel
  and currency, and never otherwise. The difference is exact.
- **The calendar.** A finished one covers every night of its contracts. Each arrival has the form's price
  or reason for that date, and is in exactly one row, which has that price or reason. Prices for another
  party, number of nights or contract are never mixed in. That the page asks for the present ones is only
  tested.
- **Small parties.** A quote's search never prices or houses a group with someone who isn't in the party.
  How much time that saves is only tested.

Each time that the quotes file is read, the program checks that each quote's travelers, rooms and dates
agree, that its arrangements are in order of price, and that each room's bill is what the quote's own copy
of the contract gives. It's proved that a wrong bill never passes, and that every quote the program makes
does. The other checks are mostly only tested.

Some edits to that file go unnoticed, such as deleting an arrangement, or changing a quote's copy of the
contract so that it still gives the same bills. These can show as a rise or a fall that never happened.

These rules are only tested:
- The second to fifth arrangements are the next best, and fewer rooms come first at one price. A slow
  model that lists every arrangement checks these on random contracts, along with each price and each
  reason for a refusal.
- A saved arrangement's new price is right, and so is Saved's report of it. The model checks these under
  randomly changed contracts, hotels and currencies.
- Saved lists a change if any term has changed. That's tried on each kind of term, and on names that can
  pass for a clause's own wording.
- A calendar has the right rooms, changes, summary, export and shortened reasons, and no extra arrivals.
  The model checks these on random contracts, alone and compared.
- A calendar of up to 1,100 arrivals is offered and gets finished, is only priced when it has to be, and
  holds up no key.
- A changed contract file is warned of after every key, and an unchanged one isn't.
- An export replaces its file whole or not at all, and never the contract or the quotes file.
- Quotes saved by earlier versions still open at their prices. Three such files are kept as examples.
- A wish is recorded as it was entered, and stays with the same people when someone is removed.
- Saved lists each of a quote's wishes, and each exported line names its hotel, party and wishes.
- A breakdown shows each night at its price, and the nights add up.
- The quotes file survives a crash, a failing disk and planners who save at the same time.
