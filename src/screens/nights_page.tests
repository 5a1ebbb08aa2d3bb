import /src/keys { add_family, down, end, escape, left, right }
import /src/planner { Planner, disk_with_contract }

with Fs, Disk, FileInfo, FileControl = disk_with_contract()

test "each arrangement has its nights, and a change goes back to the cheapest" {
  var planner = Planner()
  screen = planner.press("{add_family}\t{down}\r")
  expect screen.contains("2. 84.00 more: 708.00")
  expect screen.contains("Thu 2027-04-01 Low 118.00 59.00 59.00 0.00")
  expect planner.press(" ").contains("3. 196.80 more")
  expect planner.press(escape).contains("Best arrangements")
  expect planner.press("]2").contains("1. Cheapest: 624.00")
}

test "a table that's too wide scrolls sideways" {
  var planner = Planner()
  _ = planner.press("a{"A".repeat(30)}\r40\ra{"B".repeat(30)}\r40\r")
  expect not planner.press("2").contains("48.00 48.00")
  expect planner.press(right.repeat(3)).contains("48.00 48.00")
}

test "a table that fits stays as it is when Right is pressed" {
  var planner = Planner()
  screen = planner.press("{add_family}2")
  expect screen.contains("Thu 2027-04-01 Low 104.00 52.00 52.00 0.00")
  expect planner.press(right.repeat(each(5, 12))) == screen
}

type NameLength = Int where 1 <= it <= 40

type Columns = Int where 80 <= it <= 120

test "however far a table is scrolled, each amount is whole or is marked as cut" (
  lengths: [NameLength; 3],
  columns: Columns,
  is_saved: Bool,
) {
  set_time_limit(120s)
  var planner = Planner()
  planner.session.resize((columns, 24))
  for at, (letter, age) in [("A", 41), ("B", 39), ("C", 11)] {
    _ = planner.press("a{letter.repeat(lengths[at])}\r{age}\r")
  }

  first = planner.press(if is_saved { "s3\t{end}" } else { "2" })
  for _ in 0..20 {
    for amount in planner.press(right).words().filter(word => word.ends_with(".00")) {
      expect amount is "104.00" | "52.00" | "0.00" | "624.00" or amount.starts_with("…")
    }
  }

  // It stops at the last column, which is the child's, and comes all the way back.
  expect planner.press("").contains(" 0.00 ")
  expect planner.press(left.repeat(20)) == first
}
