import /src/keys { end }
import /src/planner { Planner, disk_with_contract }

with Fs, Disk, FileInfo, FileControl = disk_with_contract()

test "the whole contract can be read" {
  var planner = Planner()
  expect planner.press("4").contains("High: 2027-07-10 to 2027-08-27")
  expect planner.press(end).contains("7 for 6: stay 7, pay 6, repeats")
}
