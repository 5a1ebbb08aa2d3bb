// The frame, and what holds on every page. Each page has its own tests in screens/.
import ./keys { add_family }
import ./planner { Planner, amend_contract, disk_with_contract, price_some_arrivals }

with Fs, Disk, FileInfo, FileControl = disk_with_contract()

test "a hotel's name that doesn't fit beside the tabs is cut, and its currency isn't" {
  amend_contract("Hotel Miramar", "Grand Hotel Miramar Palace")
  var planner = Planner()
  expect planner.press("").lines()[0].ends_with("5 Calendar Grand Hotel Miram… · EUR")
}

type Choices = List<u8> where it.size <= 40

test "no keys make the screen panic, at any size" (choices: Choices, columns: u8, rows: u8) {
  set_time_limit(120s)
  var planner = Planner()
  _ = planner.press(add_family)
  planner.session.resize((columns % 100, rows % 30))
  for choice in choices {
    events = planner.session.active_events()
    planner.session.send_event(events[choice % events.size])
    price_some_arrivals(2)
    _ = planner.press("")
  }
}
