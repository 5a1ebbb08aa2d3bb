// Checks drawn calendars and their exports against the slow model, alone and compared.
import csv
import random
import time { Date }
import /src/calendar { Calendar }
import /src/contract { Contract, Name, Season }
import /src/export
import /src/fixtures { finished_list }
import /src/model { Case, Expected, arrivals_of, exported, shown }
import /src/party { Traveler }
import /src/prices { Inquiry, PriceList }
import /src/quote { Quote }
import ./generators { amend, random_case }

fn Case.expected_on(self, arrival: Date) -> Expected {
  moved = Case { ..self, stay: fixtures.stay_from("{arrival}", @night_dates().size) }
  if moved.ranking().first() is some((cents, _)) {
    // Different rooms can tie on price, so only the form can say which come first.
    booked = Quote(@terms, @party, moved.stay).arrangements[0].bookings.map(each => each.bill.room)
    rooms = @terms.rooms.flat_map(room => booked.filter(name => name == room.name))
    return Expected { cents, rooms: rooms.join(" + ") }
  }

  Expected {
    reason: match moved.refusal() {
      :no_season(_) => "no season"
      :no_adult => "no adult"
      :wishes_unmet => "wishes unmet"
      :no_rooms => "no rooms"
      :nobody => panic("there's no calendar for nobody")
    },
  }
}

fn Case.price_list(self) -> PriceList {
  finished_list(Inquiry { terms: @terms, party: @party, nights: @stay.nights() })
}

type CalendarParty = Int where 1 <= it <= 4

test "a calendar's rows, summary and export match the model" (seed: u64, size: CalendarParty) {
  set_time_limit(120s)
  var rng = random.new(seed)
  var case = random_case(edit rng, size)
  names: List<Name> = ["EUR", "a,b", `"a"`, "a\nb", "a\r\nb", "=€ "]
  case.terms.currency = names[rng.below(6)]
  case.terms.hotel = names[rng.below(6)]
  case.party.change(0, Traveler { name: names[rng.below(6)], age: case.age(0) })
  arrivals = arrivals_of(case.terms.seasons)
  expected = arrivals.map(arrival => case.expected_on(arrival))

  priced = Calendar(calendar.span_for(case.party, case.terms, none), case.price_list(), none)
  rows = priced.rows()
  expect rows.flat_map(row => row.span.first.through(row.span.last)) == arrivals
  expect rows.map(row => (row.span.arrivals(), row.cells.now.describe(), row.cells.rooms))
    == expected.chunks_by(each => each).map(run => (Int(run.size), run[0].cell(), run[0].rooms))

  cents = expected.filter_map(each => each.cents).sorted()
  range = if cents.is_empty() {
    ""
  } else {
    ", from {shown(cents[0])} to {shown(cents[cents.size - 1])}"
  }

  expect priced.summary() == "{cents.size} of {arrivals.size} arrivals priced{range}"
  expect csv.rows(export.to_csv(priced), ',')[1..] == List.filled_by(
    arrivals.size,
    at => case.exported_line(arrivals[at], expected[at]) + case.exported_context(),
  )
}

// Returns what's said of each arrival.
fn check_compared_calendar(seed: u64, size: Int, hotel: Name, currency: Name) -> List<Text> {
  var rng = random.new(seed)
  saved = random_case(edit rng, size)
  var case = Case { ..saved, terms: Contract { ..saved.terms, hotel, currency } }
  for _ in 0..=rng.below(3) { amend(edit rng, edit case.terms) }

  // The seasons may move so far that the two contracts have no night in common.
  shift = [0, 0, 0, -3, 2, 90][rng.below(6)]
  for edit season in case.terms.seasons {
    season = Season {
      name: season.name,
      first_night: Date.from_day_number(season.first_night.day_number() + shift),
      last_night: Date.from_day_number(season.last_night.day_number() + shift),
    }
  }

  arrivals = arrivals_of(saved.terms.seasons + case.terms.seasons)
  sides = arrivals.map(arrival => (saved.expected_on(arrival), case.expected_on(arrival)))
  expected =
    sides.map(((was, now)) => (was.cell(), now.cell(), case.verdict(saved.terms, was, now)))

  (now_list, was_list) = (case.price_list(), saved.price_list())
  compared = Calendar(calendar.span_for(case.party, case.terms, saved.terms), now_list, was_list)
  rows = compared.rows()
  runs = expected.chunks_by(each => (each.0, each.1)).map(run => (Int(run.size), run[0]))
  expect rows.flat_map(row => row.span.first.through(row.span.last)) == arrivals
  expect rows.size == runs.size
  for at, (count, (was, now, verdict)) in runs {
    cells = rows[at].cells
    expect rows[at].span.arrivals() == count and cells.was?.describe() == was
    expect cells.now.describe() == now and (cells.change?.describe() else ("", :plain)) == verdict
  }

  verdicts = expected.map(((_, _, (words, _))) => words)
  lines = csv.rows(export.to_csv(compared), ',')
  expect lines.size == arrivals.size + 1
  for at, (was, now) in sides {
    is_comparable = verdicts[at].cut(' ').0 is "up" | "down" | "unchanged"
    change: Int? = if is_comparable and (was.cents, now.cents) is (some(before), some(after)) {
      after - before
    } else {
      none
    }

    expect lines[at + 1]
      == case.exported_line(arrivals[at], now)
        + [exported(was.cents), "EUR", exported(change)]
        + case.exported_context()
        + [saved.terms.hotel]
  }

  counts = ["up", "down", "unchanged", "newly possible", "no longer possible"].map(
    words => "{verdicts.count(verdict => verdict.starts_with(words))} {words}"
  )
  expect compared.summary()
    == if hotel == "Random" and currency == "EUR" {
      counts.join(", ")
    } else {
      "Was: Random, in EUR. Now: {hotel}, in {currency}."
    }

  verdicts
}

test "a compared calendar matches the model, whatever the hotel and currency" (
  seed: u64,
  size: CalendarParty,
  is_same_hotel: Bool,
  is_same_currency: Bool,
) {
  set_time_limit(120s)
  hotel: Name = if is_same_hotel { "Random" } else { "random" }
  _ = check_compared_calendar(seed, size, hotel, if is_same_currency { "EUR" } else { "CHF" })
}

test "the drawn changes move arrivals in every way" {
  set_time_limit(120s)
  verdicts = List
    .filled_by(100, seed => check_compared_calendar(u64(seed), 1 + seed % 4, "Random", "EUR"))
    .flatten()
  for words in ["up", "down", "unchanged", "newly possible", "no longer possible"] {
    expect verdicts.count(verdict => verdict.starts_with(words)) >= 40
  }
}
