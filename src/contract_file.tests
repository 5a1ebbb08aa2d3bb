// Reloading the contract, and the warning that its file has changed.
import io
import random
import ./contract { Contract }
import ./keys { add_family, down, end, escape }
import ./planner { Planner, amend_contract, disk_with_contract, quotes_on_disk, restore }
import ./storage { Storage }
import ./app { App }

with Fs, Disk, FileInfo, FileControl = disk_with_contract()

test "r loads a changed contract, and keeps the earlier one if that's invalid" {
  var planner = Planner()
  expect planner.press("r").contains("The contract is unchanged.")
  amend_contract("Miramar", "Bellevue")
  expect planner.press("r").contains("Hotel Bellevue · EUR")
  amend_contract("2027-05-28", "2027-05-29")
  expect planner.press("r")
    .contains("Still using the earlier contract. hotel.json: 2027-05-29 is in both")
  screen = planner.press(end)
  expect screen.contains("Hotel Bellevue · EUR") and not screen.contains("Still using")
}

const warning = "The contract's file has changed. Press r to load it."

test "every page warns of a changed contract file, until r loads it" {
  var planner = Planner()
  _ = planner.press("{add_family}s")
  amend_contract("52", "55")
  expect planner.press("3").contains(each(warning, "624.00 EUR, unchanged"))
  for page in ["1", "2", "4", "5"] { expect planner.press(page).contains(warning) }
  expect not planner.press("r").contains(warning)
  loaded = planner.press("3")
  expect loaded.contains("660.00 EUR, up 36.00") and not loaded.contains(warning)
  amend_contract(`"per_person": 55`, `"per_person": 56`)
  expect planner.press(down).contains(warning)
}

test "the warning keeps the last row, behind a dialog and under a message" {
  var planner = Planner()
  _ = planner.press(add_family)
  amend_contract("52", "55")
  in_dialog = planner.press("a")
  expect in_dialog.contains("New traveler") and in_dialog.lines()[23] == warning

  _ = planner.press(escape)
  saved = planner.press("s")
  expect saved.lines()[22..] == ["Saved as quote 1.", warning]
  expect saved.contains("1. Cheapest 624.00")

  moved = planner.press(down)
  expect not moved.contains("Saved as quote") and moved.lines()[23] == warning
}

test "the warning goes by the file's text, and outlasts a reload that fails" {
  var planner = Planner()
  _ = planner.press(add_family)
  io.save("hotel.json", contract.sample_source)
  expect not planner.press(down).contains(warning)

  if each(true, false) {
    io.save("hotel.json", contract.sample_source[..100])
  } else {
    io.remove("hotel.json")
  }

  expect planner.press(down).contains(warning)
  expect planner.press("r").contains("Still using the earlier contract. hotel.json: ")
  expect planner.press(down).contains(warning)
  io.save("hotel.json", contract.sample_source)
  expect not planner.press(down).contains(warning)

  io.save("hotel.json", concat([contract.sample_source, " "]))
  expect planner.press(down).contains(warning)
  reloaded = planner.press("r")
  expect reloaded.contains("The contract is unchanged.") and not reloaded.contains(warning)
  expect not planner.press(down).contains(warning)
}

test "under the warning, a save and an export are still at the loaded contract's prices" {
  var planner = Planner()
  _ = planner.press_and_wait("{add_family}5")
  amend_contract("52", "55")
  expect planner.press("s").contains("Saved as quote 1.")
  expect quotes_on_disk()[0].quote.lowest_price() == 624
  expect planner.export()[1].starts_with("2027-04-01,7,624.00,")
  expect planner.press(down).contains(warning)
}

// What the contract's file may hold, and whether that can be loaded. With none, it's missing.
fn contract_versions() -> List<(List<u8>?, Bool)> {
  sample = contract.sample_source
  [
    (copy sample, true),
    (sample.replace("52", "55"), true),
    (concat([sample, " "]), true),
    (copy sample[..100], false),
    (List<u8>(), false),
    (none, false),
  ]
}

test "after any key, on any page or dialog, it warns just if the file isn't what was loaded" (
  seed: u64,
) {
  set_time_limit(120s)
  versions = contract_versions()
  var rng = random.new(seed), planner = Planner(), on_disk = 0, loaded = 0
  _ = planner.press("{add_family}s")
  for _ in 0..60 {
    if rng.below(4) == 0 {
      on_disk = rng.below(versions.size)
      restore("hotel.json", versions[on_disk].0)
    }

    keys = planner.session.active_events().filter(event => event is :key(_, _))
    key = keys[rng.below(keys.size)]
    if key is :key(:char('q'), _) { continue }
    if key is :key(:char('r'), _) and planner.app.dialog is none and versions[on_disk].1 {
      loaded = on_disk
    }

    planner.session.send_event(key)
    expect planner.press("").contains(warning) == (on_disk != loaded)
    expect planner.app.form.terms == Contract.parse(versions[loaded].0 else panic("it was loaded"))
  }
}

test "the built-in sample never warns, and nor does a contract that isn't from an ordinary file" {
  Fs.files["/dev/contract"] = copy contract.sample_source
  contract_file: Path? = if each(true, false) { "/dev/contract" } else { none }
  var planner = Planner()
  planner.app = App.open(Storage { ..planner.app.storage, contract_file })
  Fs.files.clear()
  expect not planner.press(add_family).contains(warning)
}
