import ./fixtures { stay_from }

fn read_stay(arrival: Str, length: Str) -> Stay { StayEntry { arrival, length }.read() }

test "a stay's length is a number of nights or a departure" {
  expect read_stay(" 2028-02-28", each("2 ", "2028-03-01")) == stay_from("2028-02-28", 2)
}

test "dates that make no stay are refused" {
  expect read_stay(each("", "2027-02-29", "1/6/27"), "7") fails EntryError { .. }
  expect read_stay("2027-06-01", each("0", "-3", "2027-06-01", "2027-05-01")) fails EntryError {
    message: "A stay is at least one night.",
  }

  expect read_stay(
    "2027-06-01",
    each("", "week", "3000000", "9223372036854775807"),
  ) fails EntryError { .. }
}
