import sim
import ./contract { Contract }
import ./fixtures { date, finished_list, party_aged }

// It has ten arrivals.
fn inquiry_for(nights: Int) -> Frozen<Inquiry> {
  var terms = Contract.sample()
  terms.seasons.truncate(1)
  terms.seasons[0].last_night = date("2027-04-10")
  terms.rooms.truncate(1)
  Frozen.of(Inquiry { terms, party: party_aged([40]), nights })
}

fn wait_for_pricer() {
  _ = progress_made.wait_until(forever, () => Pricer.next_job() is none)
}

pub fn price_all_wanted() { tasks.cancel_when(wait_for_pricer, work) }

test "a list that's been stopped goes on from where it was, once it's asked for again" {
  inquiry = inquiry_for(3)
  _ = Pricer.ask([inquiry])
  Pricer.deliver(Day(inquiry, date("2027-04-01")))
  Pricer.stop_all_but([inquiry_for(4)])
  expect Pricer.next_job() is none
  _ = Pricer.ask([inquiry_for(3)])
  expect Pricer.next_job()?.from == date("2027-04-02")
}

test "a finished list isn't priced again when another joins it or leaves" {
  (one, other) = (inquiry_for(3), inquiry_for(4))
  _ = Pricer.ask([one])
  price_all_wanted()
  expect Pricer.ask([other, one]).map(list => list.next_arrival()) == [date("2027-04-01"), none]
  price_all_wanted()
  _ = Pricer.ask([other])
  _ = Pricer.ask([other, one])
  expect Pricer.next_job() is none
}

test "whenever the inquiries change during the work, each list ends as a fresh one would" {
  set_time_limit(120s)
  inquiries = [1, 2, 3].map(nights => inquiry_for(nights))
  simulate(
    only: [],
    () => tasks.cancel_when(() => {
      for at in [0, 1, 0, 2, 1] {
        _ = Pricer.ask([inquiries[at]])
        for _ in 0..Sim.below(6) { _ = tasks.yield_now() }
        if Sim.below(2) == 0 { _ = progress_made.wait(1s) }
      }

      _ = Pricer.ask(inquiries[1..])
      wait_for_pricer()
    }, work),
  )

  (first, last) = (date("2027-04-01"), date("2027-04-10"))
  for at, list in Pricer.ask(inquiries[1..]) {
    expect list.days_between(first, last)
      == finished_list(inquiries[at + 1].value).days_between(first, last)
  }
}

// With no rooms to search, a run is short enough for many orders of the tasks to be tried.
test "a list that's asked for at any moment of another's pricing gets finished" {
  terms = Contract { ..inquiry_for(1).terms, rooms: [] }
  inquiries = [1, 2].map(nights => Frozen.of(Inquiry { terms, party: party_aged([9]), nights }))
  simulate(
    only: [],
    () => tasks.cancel_when(() => {
      _ = Pricer.ask(inquiries[..1])
      for _ in 0..Sim.below(8) { _ = tasks.yield_now() }
      _ = Pricer.ask(inquiries[1..])
      wait_for_pricer()
    }, work),
  )

  expect Pricer.ask(inquiries[1..]) == [finished_list(inquiries[1].value)]
}
