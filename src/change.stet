// The rule for rises and falls, which Saved and the Calendar share.
import ./contract { Contract }
import ./money { Money }
import ./report { Tone }

// A contract has nothing but its name to say which hotel it's for.
pub fn is_same_hotel(saved_terms: Contract, terms: Contract) -> Bool {
  saved_terms.hotel == terms.hotel
}

pub fn are_comparable(saved_terms: Contract, terms: Contract) -> Bool {
  is_same_hotel(saved_terms, terms) and saved_terms.currency == terms.currency
}

// How today's price stands to a saved one.
pub type Change =
  | up(Money)
  | down(Money)
  | unchanged
  | other_hotel
  | other_currency
  | newly_possible
  | no_longer_possible
  | not_possible_here
  | neither_priced

// Either price may be missing.
pub fn Change.new(saved_terms: Contract, before: Money?, terms: Contract, after: Money?) -> Change {
  // A price is called up, down or unchanged just if it's for the same hotel, in the same currency.
  claim (result is :up(_) | :down(_) | :unchanged)
    == (before is not none
      and after is not none
      and saved_terms.hotel == terms.hotel
      and saved_terms.currency == terms.currency)
  claim if result is :up(rise) { rise > 0 and before is some(was) and after == was + rise }
  claim if result is :down(fall) { fall > 0 and before is some(was) and after == was - fall }
  claim if result is :unchanged { after == before }
  claim if result.difference() is some(amount) { before is some(was) and after == was + amount }
  claim (result is :other_hotel) == (after is not none and saved_terms.hotel != terms.hotel)
  claim (result is :newly_possible)
    == (before is none and after is not none and saved_terms.hotel == terms.hotel)
  claim (result is :no_longer_possible)
    == (before is not none and after is none and saved_terms.hotel == terms.hotel)
  claim (result is :neither_priced) == (before is none and after is none)

  if before is none and after is none { return :neither_priced }
  if not is_same_hotel(saved_terms, terms) {
    return if after is none { :not_possible_here } else { :other_hotel }
  }

  was = before else return :newly_possible
  now = after else return :no_longer_possible
  if not are_comparable(saved_terms, terms) { return :other_currency }
  if now > was { return :up(now - was) }
  if now < was { return :down(was - now) }
  :unchanged
}

// The new price less the old, if the two can be compared.
pub fn Change.difference(self) -> Money? {
  claim (result is not none) == (self is :up(_) | :down(_) | :unchanged)

  match self {
    :up(rise) => rise
    :down(fall) => -fall
    :unchanged => Money(0)
    :other_hotel | :other_currency | :newly_possible | :no_longer_possible | :not_possible_here
      | :neither_priced => none
  }
}

pub fn Change.describe(self) -> (Text, Tone) {
  match self {
    :up(rise) => ("up {money.format(rise)}", :bad)
    :down(fall) => ("down {money.format(fall)}", :good)
    :unchanged => ("unchanged", :plain)
    :other_hotel => ("at another hotel", :plain)
    :other_currency => ("in another currency", :plain)
    :newly_possible => ("newly possible", :good)
    :no_longer_possible => ("no longer possible", :bad)
    :not_possible_here => ("not possible at this hotel", :bad)
    :neither_priced => ("", :plain)
  }
}
