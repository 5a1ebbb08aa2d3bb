import json
import ./archive { Archive }
import ./fixtures { report_lines, saved_file, saved_fixed_prices, saved_ties }
import ./saved_report

fn read_quote(file: Str) -> Quote { json.decode_saved<Archive>(file).quotes[0].quote }

fn flaw_after(part: Str, replacement: Str) -> Flaw? {
  flaw_in(read_quote(saved_file.replace(part, replacement)))
}

test flaw_after {
  `"group":7`, `"group":7`                                   => none
  `"group":7`, `"group":3`                                   => :beds
  `"group":7`, `"group":15`                                  => :beds
  `"group":1,`, `"group":3,`                                 => :beds
  `"room_type":2`, `"room_type":3`                           => :rooms
  `"room_type":2`, `"room_type":4`                           => :rooms
  `"guests":[{"name":"Ann"`, `"guests":[{"name":"Amy"`       => :rooms
  `"available":4`, `"available":1`                           => :rooms
  `"adult_age":18`, `"adult_age":42`                         => :rooms
  `"adult_age":18`, `"adult_age":40`                         => :prices
  `"wishes":[]`, `"wishes":[{"first":0,"second":1,"sharing":"apart"}]` => :rooms
  `"nights":7`, `"nights":9223372036854775807`               => :nights
  `"season":"Low"`, `"season":"Mid"`                         => :nights
  `"departure":"2027-04-08"`, `"departure":"2027-04-09"`     => :nights
  `"departure":"2027-04-08"`, `"departure":"9999-12-31"`     => :nights
  `"fares":[{"price":52.00},`, `"fares":[`                   => :fares
  `"fares":[{"price":52.00},`, `"fares":[{"price":52.00},{"price":52.00},` => :fares
  `{"price":52.00},{"price":52.00}`, `{"price":51.00},{"price":53.00}` => :prices
  `"per_person":52.00`, `"per_person":55.00`                 => :prices
  `"percent_off":15`, `"percent_off":16`                     => :prices
  `"percent_off":15`, `"fixed_price":15`                     => :prices
  `,"discount":"Off-peak child"`, ""                         => :prices
  `"discount":"Off-peak child"`, `"discount":"Teen"`         => :prices
  `"supplement":8.00`, `"supplement":9.00`                   => :prices
  `"free_nights":1`, `"free_nights":2`                       => :prices
  `,"offer":"7 for 6"`, ""                                   => :prices
  `"offer":"7 for 6"`, `"offer":"8 for 7"`                   => :prices
  `"pay":6`, `"pay":6,"seasons":["High"]`                    => :prices
  `"pay":6`, `"pay":6,"rooms":["Family"]`                    => :prices
  `"stay":4,"pay":3`, `"stay":4,"pay":1`                     => :prices
  `"Low":{"per_person":52.00,"single_supplement":0.00},`, "" => :prices
}

test "an earlier version's quote is accepted at its prices, however it broke its ties" {
  saved = read_quote(saved_ties)
  expect flaw_in(saved) is none
  expect saved.arrangements.map(each => each.total()) == [0, 1050.24]
}

test "a quote with fixed prices is accepted at its price, with its ties broken as they were" {
  saved = read_quote(saved_fixed_prices)
  expect flaw_in(saved) is none and saved.lowest_price() == 1760.18  // 4 × 440.00 + 3 × 0.06
}

test "a quote can't be read if a discount has a percentage and a fixed price, or neither" {
  edited = saved_file.replace(`"percent_off":15,`, each("", `"percent_off":15,"fixed_price":1,`))
  expect read_quote(edited) fails json.Error {
    path: "quotes[0].quote.terms.child_discounts[5]",
    ..,
  }
}

test "a quote isn't refused for having lost its cheapest arrangement" {
  var saved = read_quote(saved_file)
  _ = saved.arrangements.remove(0)
  expect flaw_in(saved) is none
}

test "a quote's cheapest arrangement has to come first" {
  var saved = read_quote(saved_file)
  saved.arrangements.swap(0, 1)
  expect flaw_in(saved) == :order
}

// The file without one of the objects that hold no others, such as a fare, a guest or a season.
fn with_an_object_deleted() -> List<Text> {
  var files = List<Text>(), start: Size? = none
  for at, byte in saved_file.bytes {
    if byte == '{' { start = at }
    if byte == '}' and start.take() is some(from) {
      files.push(
        "{saved_file[..from]}{saved_file[at + 1..]}"
          .replace("[,", "[")
          .replace(",]", "]")
          .replace(",,", ",")
      )
    }
  }

  files
}

// The file with one run of digits replaced, in a number, a date or a name.
fn with_digits_replaced(digits: Str) -> List<Text> {
  var files = List<Text>()
  for at in 1..saved_file.size {
    if saved_file[at].is_digit() and not saved_file[at - 1].is_digit() {
      end = saved_file.skip(at, ascii_set("0123456789"))
      files.push("{saved_file[..at]}{digits}{saved_file[end..]}")
    }
  }

  files
}

test "after any one edit, a quote is refused or is shown at the prices that it was saved with" {
  set_time_limit(120s)
  prices = read_quote(saved_file).arrangements.map(each => each.total())
  files = with_an_object_deleted()
    + ["0", "3", "10", "9223372036854775807"].flat_map(with_digits_replaced)
  var refused = 0, shown = 0
  for file in files {
    saved = read_quote(file) catch _ { continue }
    if flaw_in(saved) is not none {
      refused += 1
      continue
    }

    expect saved.arrangements.map(each => each.total()) == prices
    lines = report_lines(saved_report.write(saved, Contract.sample()))
    expect lines.last() == "All rooms: 624.00 EUR"
    shown += 1
  }

  expect refused > 100 and shown > 100
}
