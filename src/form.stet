// What the planner has entered, and the quote for it.
import ./contract { Contract }
import ./party { Party }
import ./quote { NoQuote, Quote }
import ./stay { Stay }

pub type Outcome = quoted(Quote) | refused(NoQuote)

pub type Form {
  pub readonly terms: Contract,
  pub readonly party: Party,
  pub readonly stay: Stay,
  pub readonly outcome: Outcome,
  // The arrangement that's being looked at. Any change to the form goes back to the cheapest.
  pub chosen: Size = 0,
}
  // The prices on the form are never left over from an earlier party, stay or contract.
  claim identical(@outcome, outcome_of(@terms, @party, @stay))

pub fn outcome_of(terms: Contract, party: Party, stay: Stay) -> Outcome {
  :quoted(Quote(terms, party, stay) catch reason { return :refused(reason) })
}

pub fn Form.new(terms: Contract, party: Party, stay: Stay) -> Form {
  Form { terms: copy terms, party: copy party, stay, outcome: outcome_of(terms, party, stay) }
}

// Starts with nobody, for the first week of the first season.
pub fn Form.blank(terms: Contract) -> Form {
  Form(terms, Party.new(), Stay.week_from(terms.seasons[0].first_night))
}

pub fn Form.set_terms(edit self, terms: Contract) { self = Form(terms, @party, @stay) }

pub fn Form.set_stay(edit self, stay: Stay) { self = Form(@terms, @party, stay) }

pub fn Form.change_party<E>(edit self, change: fn(edit Party) fails E) {
  var party = copy @party
  change(edit party)
  self = Form(@terms, party, @stay)
}
