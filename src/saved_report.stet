// The Saved page's report, which sets a quote beside what the same party and dates cost under
// today's contract.
import ./breakdown
import ./change { Change }
import ./clauses
import ./contract { Contract }
import ./money
import ./party { Party }
import ./quote { Arrangement, Quote }
import ./report { Report }
import ./repricing
import ./wording

fn add_rooms(edit report: Report, arrangement: Arrangement, terms: Contract) {
  for booking in arrangement.bookings {
    report.add("   {wording.room(booking.bill, terms)}", :muted)
  }
}

fn add_wishes(edit report: Report, party: Party) {
  if party.wishes.is_empty() { return }
  report.add("Wishes", :heading)
  for wish in party.wishes { report.add(wording.wish(party, wish)) }
  report.add("")
}

fn add_cheapest(edit report: Report, saved: Quote, terms: Contract) {
  report.add("Cheapest arrangement", :heading)
  report.add("Saved: {money.format(saved.lowest_price())} {saved.terms.currency}")
  add_rooms(edit report, saved.arrangements[0], saved.terms)
  today = Quote(terms, saved.party, saved.stay) catch reason {
    return report.add("Now: no quote. {wording.refusal(reason, terms)}", :bad)
  }

  (text, tone) = Change(saved.terms, saved.lowest_price(), terms, today.lowest_price()).describe()
  report.add("Now:   {money.format(today.lowest_price())} {terms.currency}, {text}", tone)
  add_rooms(edit report, today.arrangements[0], terms)
}

fn add_contract_changes(edit report: Report, before: Contract, after: Contract) {
  report.add("Changes to the contract", :heading)
  amendments = clauses.amendments(before, after)
  if amendments.is_empty() { report.add("None") }
  for amendment in amendments {
    match amendment {
      :removed(clause) => report.add("- {clause.words()}", :muted)
      :added(clause) => report.add("+ {clause.words()}")
    }
  }
}

fn add_repriced(edit report: Report, saved: Quote, terms: Contract) {
  report.add("The saved arrangements, with the same people in the same rooms", :heading)
  for at, arrangement in saved.arrangements {
    (was, now) = (arrangement.total(), repricing.reprice(saved, arrangement, terms))
    (text, tone) = Change(saved.terms, was, terms, now).describe()
    new_price = if now is some(price) { "now {money.format(price)}, " } else { "" }
    report.add("{at + 1}. Saved {money.format(was)}, {new_price}{text}", tone)
    add_rooms(edit report, arrangement, saved.terms)
  }
}

pub fn write(saved: Quote, terms: Contract) -> Report {
  var report = Report.new()
  if not change.is_same_hotel(saved.terms, terms) {
    report.add("This quote is for {saved.terms.hotel}. The open contract is for {terms.hotel}.")
    report.add("")
  }

  add_wishes(edit report, saved.party)
  add_cheapest(edit report, saved, terms)
  report.add("")
  add_contract_changes(edit report, saved.terms, terms)
  report.add("")
  add_repriced(edit report, saved, terms)
  report.add("")
  report.add("The cheapest arrangement's nights, as saved", :heading)
  breakdown.add_breakdown(edit report, saved.arrangements[0], saved.terms)
  report
}
