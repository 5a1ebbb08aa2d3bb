// The rule for rises and falls, which Saved and the Calendar share.
import ./contract { Contract }
import ./money { Money }
import ./report { Tone }

// A contract has nothing but its name to say which hotel it's for.
pub fn is_same_hotel(saved_terms: Contract, terms: Contract) -> Bool {
  saved_terms.hotel == terms.hotel
}

// How today's price stands to a saved one.
pub type Change =
  | up(Money)
  | down(Money)
  | unchanged
  | other_hotel
  | other_currency
  | newly_possible
  | no_longer_possible
  | not_possible_here

pub fn change(saved_terms: Contract, before: Money, terms: Contract, after: Money) -> Change {
  // A price is called up, down or unchanged just if it's for the same hotel, in the same currency.
  claim (result is :up(_) | :down(_) | :unchanged)
    == (saved_terms.hotel == terms.hotel and saved_terms.currency == terms.currency)
  claim (result is :other_hotel) == (saved_terms.hotel != terms.hotel)
  claim if result is :up(rise) { rise > 0 and after == before + rise }
  claim if result is :down(fall) { fall > 0 and after == before - fall }
  claim if result is :unchanged { after == before }

  if not is_same_hotel(saved_terms, terms) { return :other_hotel }
  if saved_terms.currency != terms.currency { return :other_currency }
  if after > before { return :up(after - before) }
  if after < before { return :down(before - after) }
  :unchanged
}

pub fn loss(saved_terms: Contract, terms: Contract) -> Change {
  if is_same_hotel(saved_terms, terms) { :no_longer_possible } else { :not_possible_here }
}

// Either price may be missing. With neither, there's no change to speak of.
pub fn change_between(
  saved_terms: Contract,
  before: Money?,
  terms: Contract,
  after: Money?,
) -> Change? {
  claim (result is none) == (before is none and after is none)
  claim (result is some(:up(_) | :down(_) | :unchanged))
    == (before is not none
      and after is not none
      and saved_terms.hotel == terms.hotel
      and saved_terms.currency == terms.currency)
  claim if result?.difference() is some(amount) { before is some(was) and after == was + amount }
  claim (result is some(:newly_possible))
    == (before is none and after is not none and saved_terms.hotel == terms.hotel)
  claim (result is some(:no_longer_possible))
    == (before is not none and after is none and saved_terms.hotel == terms.hotel)

  match (before, after) {
    (some(was), some(now)) => change(saved_terms, was, terms, now)
    (some(_), none) => loss(saved_terms, terms)
    (none, some(_)) => if is_same_hotel(saved_terms, terms) {
      :newly_possible
    } else {
      :other_hotel
    }
    (none, none) => none
  }
}

// The new price less the old, if the two can be compared.
pub fn Change.difference(self) -> Money? {
  claim (result is not none) == (self is :up(_) | :down(_) | :unchanged)

  match self {
    :up(rise) => rise
    :down(fall) => -fall
    :unchanged => Money(0)
    :other_hotel | :other_currency | :newly_possible | :no_longer_possible | :not_possible_here =>
      none
  }
}

pub fn Change.describe(self) -> (Text, Tone) {
  match self {
    :up(rise) => ("up {money.format(rise)}", :bad)
    :down(fall) => ("down {money.format(fall)}", :good)
    :unchanged => ("unchanged", :plain)
    :other_hotel => ("at another hotel", :plain)
    :other_currency => ("in another currency", :plain)
    :newly_possible => ("newly possible", :good)
    :no_longer_possible => ("no longer possible", :bad)
    :not_possible_here => ("not possible at this hotel", :bad)
  }
}
