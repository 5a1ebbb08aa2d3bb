import ./keys { add_family, add_wishes }
import ./planner {
  Planner, amend_contract, compare_after, disk_with_contract, price_some_arrivals, quotes_on_disk,
}

with Fs, Disk, FileInfo, FileControl = disk_with_contract()

const plain_titles = "arrival,nights,price,currency,rooms,reason,hotel,party,wishes"

const compared_titles =
  "arrival,nights,price,currency,rooms,reason,was,was_currency,change,hotel,party,wishes,was_hotel"

// The hotel, party and wishes of an exported line.
const family_cells = "Hotel Miramar,Ann 41 + Bob 39 + Cy 11,"

test "an export has a line for each arrival, with its names quoted" {
  amend_contract("Triple", `Triple, \"sea\"`)
  var planner = Planner()
  _ = planner.press_and_wait("{add_family}5")
  lines = planner.export()
  expect lines.size == 215 and lines[0] == plain_titles
  expect lines.has(`2027-07-17,7,1485.00,EUR,"Triple, ""sea""",,` + family_cells)
  expect lines[214] == "2027-10-31,7,,EUR,,no season,{family_cells}"
}

test "a traveler's name is quoted too" {
  var planner = Planner()
  _ = planner.press_and_wait("aJo \"Nan\", Sr\r70\r5")
  expect planner.export()[1] == `2027-04-01,7,288.00,EUR,Double,,Hotel Miramar,"Jo ""Nan"", Sr 70",`
}

test "each exported line names the hotel, the party and the wishes" {
  var planner = Planner()
  _ = planner.press_and_wait("{add_family}{add_wishes}5")
  lines = planner.export()
  context = "Hotel Miramar,Ann 41 + Bob 39 + Cy 11,Ann apart from Bob + Ann with Cy"
  expect lines[0] == plain_titles
  expect lines[1] == "2027-04-01,7,820.80,EUR,Double + Double,,{context}"
  expect lines.last() == "2027-10-31,7,,EUR,,no season,{context}"
}

test "a comparison's export adds what it was, and the change" {
  var planner = compare_after([("04-01", "04-08"), ("10-31", "11-03")])
  lines = planner.export()
  expect lines.size == 218
  expect lines[0] == compared_titles
  expect lines[1] == "2027-04-01,7,,EUR,,no season,624.00,EUR,,{family_cells},Hotel Miramar"
  expect lines[8] == "2027-04-08,7,624.00,EUR,Triple,,624.00,EUR,0.00,{family_cells},Hotel Miramar"
  expect lines.has("2027-10-26,7,624.00,EUR,Triple,,,EUR,,{family_cells},Hotel Miramar")
}

test "an exported fall is negative, and another hotel's price has no change" {
  var planner = compare_after([("52", "50")])
  expect planner.export()[1]
    == "2027-04-01,7,600.00,EUR,Triple,,624.00,EUR,-24.00,{family_cells},Hotel Miramar"
  amend_contract("Miramar", "Alpenblick")
  _ = planner.press_and_wait("r")
  expect planner.export()[1]
    == "2027-04-01,7,600.00,EUR,Triple,,624.00,EUR,,Hotel Alpenblick,Ann 41 + Bob 39 + Cy 11,,Hotel Miramar"
}

test "a comparison's export names both hotels" {
  (hotel, change) = each(("Hotel Alpenblick", ""), ("Hotel Miramar", "36.00"))
  var planner = compare_after([("Hotel Miramar", hotel), ("52", "55")])
  expect planner.export()[..2] == [
    compared_titles,
    "2027-04-01,7,660.00,EUR,Triple,,624.00,EUR,{change},{hotel},Ann 41 + Bob 39 + Cy 11,,Hotel Miramar",
  ]
}

test "another currency has no change, and the comparison's columns go when it stops" {
  var planner = compare_after([("EUR", "CHF")])
  expect planner.export()[..2]
    == [compared_titles, "2027-04-01,7,624.00,CHF,Triple,,624.00,EUR,,{family_cells},Hotel Miramar"]
  _ = planner.press("c")
  expect planner.export()[..2] == [plain_titles, "2027-04-01,7,624.00,CHF,Triple,,{family_cells}"]
}

test "nothing is exported with no rows, or until the present calendar is finished" {
  var planner = Planner()
  expect planner.press("5e").contains("since it has no rows")
  _ = planner.press("1aCy\r11\r5")
  price_some_arrivals(213)
  expect planner.press("e").contains("until it's finished")
  price_some_arrivals(1)
  expect planner.press(">e").contains("until it's finished")
  amend_contract("2027-10-31", "2030-04-05")
  expect planner.press("re").contains("since it has no rows")
  expect not Fs.files.has("calendar.csv")
}

test "an export over the quotes is refused, and they still open" {
  var planner = Planner("./quotes.json")
  _ = planner.press_and_wait("{add_family}s5")
  expect planner.press("e")
    .contains("Couldn't export the calendar. ./quotes.json is the quotes file.")
  expect quotes_on_disk().size == 1
}

test "an export that fails says so, and leaves the earlier one" {
  var planner = Planner()
  _ = planner.press_and_wait("aCy\r11\r5")
  Fs.files["calendar.csv"] = copy "earlier".bytes
  Fs.free_bytes = 100
  expect planner.press("e").contains("Couldn't export the calendar. calendar.csv: ")
  expect Fs.files["calendar.csv"] == "earlier"
}
