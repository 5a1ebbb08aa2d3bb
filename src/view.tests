// These tests press keys and read the screen, with no terminal and a fake disk.
import system { FakeDisk }
import ./contract
import ./storage { Storage }

const end = "\x1b[F"

fn disk_with_contract() -> FakeDisk {
  var disk = FakeDisk.new()
  disk.files["hotel.json"] = copy contract.sample_source
  disk
}

with Fs, Disk, FileInfo, FileControl = disk_with_contract()

type Planner { app: App, session: ui.Session }

fn Planner.new() -> Planner {
  Planner {
    app: App.open(Storage { contract_file: "hotel.json" }),
    session: ui.Session.new((80, 24)),
  }
}

// Returns the screen after these keys, with each run of spaces as one.
fn Planner.press(edit self, keys: Str) -> Text {
  @session.send_keys(keys)
  frame = @session.render((edit provider) => with ui.View = edit provider { show(edit @app) })
  frame.text().lines().map(line => line.words().list().join(" ")).join("\n")
}

fn amend_contract(part: Str, replacement: Str) {
  Fs.files["hotel.json"] = Fs.files["hotel.json"].replace(part, replacement)
}

test "the whole contract can be read" {
  var planner = Planner()
  expect planner.press("").contains("High: 2027-07-10 to 2027-08-27")
  expect planner.press(end).contains("7 for 6: stay 7, pay 6, repeats")
}

test "r loads a changed contract, and keeps the earlier one if that's invalid" {
  var planner = Planner()
  expect planner.press("r").contains("The contract is unchanged.")
  amend_contract("Miramar", "Bellevue")
  expect planner.press("r").contains("Hotel Bellevue · EUR")
  amend_contract("2027-05-28", "2027-05-29")
  expect planner.press("r")
    .contains("Still using the earlier contract. hotel.json: 2027-05-29 is in both")
  screen = planner.press(end)
  expect screen.contains("Hotel Bellevue · EUR") and not screen.contains("Still using")
}
