import ./contract { Name, Names, Offer }
import ./fixtures { one_night_quote, report_lines, sample_amended }

fn text_under(terms: Contract) -> Text { report_lines(write(one_night_quote(), terms)).join("\n") }

test "a rise in one rate shows the clause, the new price and the new cheapest" {
  text = text_under(sample_amended("99", "120"))
  expect text.starts_with("""
    Cheapest arrangement
    Saved: 247.50 EUR
       Triple: Ann, Bob, Cy (8)
    Now:   280.00 EUR, up 32.50
       Family: Ann, Bob, Cy (8)

    Changes to the contract
    - Triple, High: 99.00 each
    + Triple, High: 120.00 each

    The saved arrangements, with the same people in the same rooms
    1. Saved 247.50, now 300.00, up 52.50
       Triple: Ann, Bob, Cy (8)
    2. Saved 280.00, now 280.00, unchanged
    """)
  expect text.contains("247.50  99.00  99.00   49.50")
}

test "a fall is shown, but not a difference between currencies" {
  expect text_under(sample_amended("99", "90")).contains("225.00 EUR, down 22.50")
  expect text_under(sample_amended("EUR", "GBP")).contains("247.50 GBP, in another currency")
}

test "dates that have lost their season are explained" {
  text = text_under(sample_amended("2027-07-10", "2027-07-20"))
  expect text.contains("Now: no quote. The contract has no season for the night of Sat 2027-07-17.")
  expect text.contains("1. Saved 247.50, no longer possible")
}

// The sample, and then the sample with each kind of term changed, added, dropped or moved.
fn versions_of_the_sample() -> List<Contract> {
  edits = [
    ("Miramar", "Miramar "),
    ("EUR", "eur"),
    (`"adult_age": 18`, `"adult_age": 17`),
    ("High", "Peak"),
    ("04-01", "04-02"),
    ("10-31", "10-30"),
    ("Single", "Solo"),
    (`"available": 4`, `"available": 3`),
    (`"beds": 5`, `"beds": 6`),
    (`"min_guests": 2`, `"min_guests": 1`),
    (`, "max_adults": 3`, ""),
    ("71.5", "71.51"),
    (`, "single_supplement": 28`, ""),
    (`"Low": { "per_person": 59 },`, ""),
    ("Infant", "Baby"),
    (`"min_age": 12`, `"min_age": 13`),
    (`"max_age": 15`, `"max_age": 16`),
    (`"nth_child": 2, `, ""),
    (`"percent_off": 30`, `"percent_off": 31`),
    (`"percent_off": 30`, `"fixed_price": 30`),
    (`"percent_off": 30`, `"fixed_price": 30.01`),
    (`15, "paying_adults": 1`, `15, "paying_adults": 2`),
    (`["Low"]`, `["Mid"]`),
    (`, "rooms": ["Family"]`, ""),
    ("7 for 6", "Week"),
    (`"stay": 7`, `"stay": 8`),
    (`"pay": 6`, `"pay": 5`),
    (`"repeats": false, `, ""),
    (`"with_child_discounts": false, `, ""),
    (`{ "name": "7 for 6", "stay": 7, "pay": 6 },`, ""),
  ]
  sample = Contract.sample()
  [
    sample,
    Contract { ..sample, child_discounts: sample.child_discounts.reversed() },
    Contract { ..sample, rooms: sample.rooms.reversed() },
  ] + edits.map(((part, replacement)) => sample_amended(part, replacement))
}

fn check_changes_between_any_two(versions: [Contract]) {
  for one, before in versions {
    for other, after in versions {
      var report = Report.new()
      add_contract_changes(edit report, before, after)
      lines = report_lines(report)[1..]
      if one == other {
        expect lines == ["None"]
      } else {
        expect lines.size > 0
          and lines.all(line => line.starts_with("- ") or line.starts_with("+ "))
      }
    }
  }
}

test "any term that's changed is listed" { check_changes_between_any_two(versions_of_the_sample()) }

// Each of these can pass for part of a clause's own wording.
const odd_names: List<Name> = [
  "A",
  "B",
  "A/B",
  `"A`,
  `B"`,
  `"A/B"`,
  "A season only, B",
  "no child discounts, A",
]

fn lists_of_odd_names() -> List<Names?> {
  var lists: List<Names?> = [none, ["A", "B"], ["B", "A"], [`"A`, `B"`]]
  for name in odd_names { lists.push([name]) }
  lists
}

test "a change is listed whatever the names contain" {
  set_time_limit(120s)
  bare = Contract { ..Contract.sample(), rooms: [], child_discounts: [], free_night_offers: [] }
  offer = Offer { name: "A", stay: 7, pay: 6 }
  var offers: List<List<Offer>> = [
    [offer, offer],
    [Offer { ..offer, name: "A: stay 7, pay 6, repeats\nA" }],
    [Offer { ..offer, with_child_discounts: false, seasons: ["A"] }],
  ]
  var versions = List<Contract>()
  discount = Contract.sample().child_discounts[0]
  for seasons in lists_of_odd_names() {
    for rooms in lists_of_odd_names() {
      offers.push([Offer { ..offer, seasons, rooms }])
      versions.push(Contract {
        ..bare,
        child_discounts: [contract.ChildDiscount { ..discount, seasons, rooms }],
      })
    }
  }

  check_changes_between_any_two(versions)
  check_changes_between_any_two(offers.map(each => Contract { ..bare, free_night_offers: each }))
}
