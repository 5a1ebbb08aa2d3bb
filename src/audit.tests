import json
import ./archive { Archive }
import ./fixtures { saved_file }

fn read_quote(file: Str) -> Quote { json.decode_saved<Archive>(file).quotes[0].quote }

fn flaw_after(part: Str, replacement: Str) -> Flaw? {
  flaw_in(read_quote(saved_file.replace(part, replacement)))
}

test flaw_after {
  `"group":7`, `"group":7`                               => none
  `"group":7`, `"group":3`                               => :beds
  `"group":7`, `"group":15`                              => :beds
  `"group":1,`, `"group":3,`                             => :beds
  `"room_type":2`, `"room_type":3`                       => :rooms
  `"room_type":2`, `"room_type":4`                       => :rooms
  `"guests":[{"name":"Ann"`, `"guests":[{"name":"Amy"`   => :rooms
  `"available":4`, `"available":1`                       => :rooms
  `"adult_age":18`, `"adult_age":40`                     => :rooms
  `"wishes":[]`, `"wishes":[{"first":0,"second":1,"sharing":"apart"}]` => :rooms
  `"nights":7`, `"nights":9223372036854775807`           => :nights
  `"season":"Low"`, `"season":"Mid"`                     => :nights
  `"departure":"2027-04-08"`, `"departure":"2027-04-09"` => :nights
  `"departure":"2027-04-08"`, `"departure":"9999-12-31"` => :nights
  `"fares":[{"price":52.00},`, `"fares":[`               => :fares
  `"fares":[{"price":52.00},`, `"fares":[{"price":52.00},{"price":52.00},` => :fares
}

test "a quote's cheapest arrangement has to come first" {
  var saved = read_quote(saved_file)
  saved.arrangements.swap(0, 1)
  expect flaw_in(saved) == :order
}
