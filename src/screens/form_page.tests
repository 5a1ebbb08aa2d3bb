// The form, and the dialogs that fill it in.
import /src/keys { add_adults, add_family, clear, down, end, escape, set_dates }
import /src/planner { Planner, disk_with_contract }

with Fs, Disk, FileInfo, FileControl = disk_with_contract()

test "a family is priced as soon as it's entered" {
  var planner = Planner()
  expect planner.press("").contains("Nobody is in the party yet.")
  screen = planner.press(add_family)
  expect screen.contains("1. Cheapest 624.00")
    and screen.contains("Triple: Ann, Bob, Cy (11) 624.00")
  expect screen.contains("2. 84.00 more 708.00")
}

test "a birthday, an edit and a removal each change the quote" {
  var planner = Planner()
  expect planner.press("{add_family}{end}+").contains("1. Cheapest 864.00")
  expect planner.press("\rril\r{clear}4\r").contains("Triple: Ann, Bob, Cyril (4) 624.00")
  expect planner.press("xx").contains("Double: Ann 288.00")
  expect planner.press("xx").contains("Party of 0")
}

test "a mistake in a traveler is explained, and can be mended or dropped" {
  var planner = Planner()
  expect planner.press("aAnn\r\r").contains("Type the age in whole years.")
  expect planner.press("131\r").contains("An age is from 0 to 130.")
  expect planner.press("\x7f\r").contains("Children need an adult")
  expect planner.press("a ann \r30\r").contains("already has that name")
  expect planner.press(escape).contains("Party of 1") and planner.app.dialog is none
}

test "names are optional, and there's no room for a ninth traveler" {
  var planner = Planner()
  expect planner.press(add_adults(8)).contains("Guest 8 30 adult")
  expect planner.press("a").contains("A party has at most eight travelers.")
}

test "dates are typed, or moved a day at a time" {
  var planner = Planner()
  screen = planner.press(add_family + set_dates("2027-07-09", "2027-07-10"))
  expect screen.contains("Arrive Fri 2027-07-09") and screen.contains("Cheapest 178.75")
  expect planner.press("]").contains("Cheapest 247.50")
  expect planner.press("[>").contains("Cheapest 426.25")
  expect planner.press("<<<").contains("Leave Sat 2027-07-10")
}

test "dates that can't be quoted are explained" {
  var planner = Planner()
  expect planner.press(add_family + set_dates("2027-10-30", "0")).contains("at least one night")
  screen = planner.press("5\r")
  expect screen.contains("no season for the night of") and screen.contains("2027-11-01")
}

test "people can be kept apart or together, and released again" {
  var planner = Planner()
  expect planner.press("{add_family}wa{down}t").contains("Bob must stay apart")
  screen = planner.press("\r")
  expect screen.contains(each("Ann apart from Bob", "Ann with Cy", "Double: Ann, Cy (11) 532.80"))
  expect planner.press("{down}w{down}t\r").contains("not with these wishes")
  expect planner.press("we\r").contains("1. Cheapest 624.00")
}
