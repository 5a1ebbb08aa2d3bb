// Checks Saved's report on a drawn quote, under a changed contract, against the slow model.
import random
import /src/contract { Name }
import /src/fixtures { report_lines }
import /src/model { shown }
import /src/quote { Quote }
import /src/report { Line, Tone }
import /src/repricing
import /src/saved_report
import ./generators { SmallParty, amend, random_case }

// Names that are only nearly those of a drawn contract count as others.
const other_hotels: List<Name> = ["Elsewhere", "random", "Random ", "Random Inn"]
const other_currencies: List<Name> = ["CHF", "eur"]

// Returns what the Saved page says of each arrangement.
fn check_comparison(
  seed: u64,
  size: Int,
  is_same_hotel: Bool,
  is_same_currency: Bool,
) -> List<Text> {
  var rng = random.new(seed)
  var case = random_case(edit rng, size)
  saved = Quote(case.terms, case.party, case.stay) catch _ { return [] }
  for _ in 0..=rng.below(3) { amend(edit rng, edit case.terms) }
  if not is_same_hotel {
    case.terms.hotel = other_hotels[rng.below(other_hotels.size)]
  }

  if not is_same_currency {
    case.terms.currency = other_currencies[rng.below(other_currencies.size)]
  }

  report = saved_report.write(saved, case.terms)
  lines = List.filled_by(report.line_count(), at => report.line(at))

  // Before any price, the page says what the list of quotes doesn't: another hotel, and each wish.
  var opening = List<Text>()
  if not is_same_hotel {
    opening += ["This quote is for Random. The open contract is for {case.terms.hotel}.", ""]
  }

  if case.party.wishes.size > 0 { opening += ["Wishes"] + case.wishes() + [""] }
  opening.push("Cheapest arrangement")
  expect report_lines(report)[..opening.size] == opening

  // Nothing anywhere on the page speaks of a change between prices that can't be compared.
  if not (is_same_hotel and is_same_currency) {
    expect not lines.any(line => line.text.words().any(word => word is "up" | "down" | "unchanged"))
  }

  expect lines.any(line => line.text == "Saved: {shown(saved.lowest_price().units)} EUR")
  if case.ranking().first() is some((lowest, _)) {
    (words, tone) = case.movement(saved.terms, saved.lowest_price().units, lowest)
    expect lines.has(Line { text: "Now:   {shown(lowest)} {case.terms.currency}, {words}", tone })
  } else {
    expect lines.any(line => line.text.starts_with("Now: no quote."))
  }

  var verdicts = List<Text>()
  for at, arrangement in saved.arrangements {
    (was, now) = (arrangement.total().units, case.price_of(arrangement))
    expect repricing.reprice(saved, arrangement, case.terms)?.units == now
    (verdict, tone) = if now is some(price) {
      (words, color) = case.movement(saved.terms, was, price)
      ("now {shown(price)}, {words}", color)
    } else {
      (if is_same_hotel { "no longer possible" } else { "not possible at this hotel" }, Tone.bad)
    }

    expect lines.has(Line { text: "{at + 1}. Saved {shown(was)}, {verdict}", tone })
    verdicts.push(verdict)
  }

  verdicts
}

test "a saved quote is priced under a changed contract as the model prices it" (
  seed: u64,
  size: SmallParty,
) {
  _ = check_comparison(seed, size, is_same_hotel: true, is_same_currency: true)
}

test "a price at another hotel or in another currency is shown, but never as a change" (
  seed: u64,
  size: SmallParty,
) {
  (is_same_hotel, is_same_currency) = each((false, true), (true, false), (false, false))
  _ = check_comparison(seed, size, is_same_hotel, is_same_currency)
}

test "the drawn changes make arrangements dearer, cheaper and impossible" {
  set_time_limit(120s)
  verdicts = List
    .filled_by(
      400,
      seed => check_comparison(
        u64(seed),
        1 + seed % 6,
        is_same_hotel: true,
        is_same_currency: true,
      ),
    )
    .flat_map(each => each)
  for word in ["up", "down", "unchanged", "no longer"] {
    expect verdicts.count(verdict => verdict.contains(word)) >= 40
  }
}
