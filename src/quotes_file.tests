// Saving, reading back and deleting quotes, as a planner sees it.
import random
import ./fixtures
import ./form { Outcome }
import ./keys { add_family, end, escape }
import ./planner { Planner, amend_contract, disk_with_contract, quotes_on_disk, restore }
import ./storage

with Fs, Disk, FileInfo, FileControl = disk_with_contract()

test "a saved quote is the same in the next run, whatever has happened to the contract" {
  var planner = Planner()
  expect planner.press("s").contains("There's no quote to save.")
  expect planner.press("{add_family}wt\rs").contains("Saved as quote 1.")
  amend_contract("52", "55")
  expect quotes_on_disk().map(saved => Outcome.quoted(saved.quote)) == [planner.app.form.outcome]
}

test "a file that the first version saved is still read" {
  Fs.files["quotes.json"] = copy fixtures.saved_file.bytes
  var planner = Planner()
  expect planner.press("3").contains("Now: 624.00 EUR, unchanged")
}

test "a save that fails says so, and can be tried again" {
  var planner = Planner()
  Fs.free_bytes = 0
  expect planner.press("{add_family}s").contains("Couldn't save the quote.")
  expect planner.app.archive.quotes.is_empty()
  Fs.free_bytes = 1 << 20
  expect planner.press("s").contains("Saved as quote 1.")
}

test "a file that isn't saved quotes is never replaced" {
  var planner = Planner()
  contents = each("", "\{}", "shopping list")
  Fs.files["quotes.json"] = copy contents.bytes
  expect planner.press("{add_family}s").contains("doesn't hold saved quotes")
  expect Fs.files["quotes.json"] == contents
  expect Planner() fails storage.StorageError { .. }
}

test "a file with a fare missing from a quote is refused, and never replaced" {
  var planner = Planner()
  damaged = fixtures.saved_file.replace(`"fares":[{"price":52.00},`, `"fares":[`)
  Fs.files["quotes.json"] = copy damaged.bytes
  expect Planner() fails storage.StorageError {
    message: "quotes.json is damaged: quote 1 has a bill without one fare for each guest",
  }

  expect planner.press("{add_family}s").contains("Couldn't save the quote. quotes.json is damaged")
  expect Fs.files["quotes.json"] == damaged
}

test "a quote that can't be read is named by its number, and not by its place in the file" {
  var planner = Planner()
  expect planner.press("{add_family}ss>s3{end}xyxy").contains("Deleted quote 2.")
  Fs.files["quotes.json"] = Fs.files["quotes.json"].replace("2027-04-09", "2027-04-31")
  message = {
    _ = Planner()
    "accepted"
  } catch e {
    e.message
  }

  expect message.starts_with("quotes.json: quote 3 can't be read: quote.stay.departure: ")
}

test "a save is refused if the file has used its last quote number" {
  full = fixtures.saved_file.replace(`"next_number":2`, `"next_number":9223372036854775807`)
  Fs.files["quotes.json"] = copy full.bytes
  var planner = Planner()
  expect planner.press("{add_family}s").contains("quotes.json has no quote numbers left")
  expect Fs.files["quotes.json"] == full
}

test "deleting asks first, and leaves a quote that another planner has saved meanwhile" {
  var planner = Planner(), colleague = Planner()
  expect planner.press("{add_family}s>s3x").contains("Delete quote 2 for good?")
  expect planner.press(each("n", escape)).contains("Quote 2 under today's contract")
  _ = colleague.press("{add_family}s")
  expect planner.press("xy").contains("Deleted quote 2.")
  expect quotes_on_disk().map(saved => saved.number) == [1, 3]
  expect planner.press("{end}xyxy").contains("None yet.")
  expect planner.press("s").contains("Saved as quote 4.")
}

test "deleting leaves another quote that has the same number in a replaced file" {
  var planner = Planner()
  expect planner.press("{add_family}s3").contains("Quote 1 under today's contract")
  _ = Fs.files.swap_remove("quotes.json")
  var colleague = Planner()
  expect colleague.press("aZed\r50\rs").contains("Saved as quote 1.")

  screen = planner.press("xy")
  expect quotes_on_disk() == colleague.app.archive.quotes
  expect screen.contains("Quote 1 has been changed or removed, so nothing was deleted.")
  expect screen.contains("Zed")
}

test "whatever is done to the file meanwhile, a planner removes only the quote that they chose" (
  seed: u64,
) {
  set_time_limit(120s)
  var rng = random.new(seed), planners = [Planner(), Planner()], versions: List<List<u8>?> = [none]
  _ = planners[0].press("aAnn\r41\r3")
  _ = planners[1].press("aZed\r50\r3")
  for _ in 0..20 {
    if rng.below(3) == 0 { restore("quotes.json", versions[rng.below(versions.size)]) }
    before = quotes_on_disk()
    edit planner = planners[rng.below(2)]
    if rng.below(2) == 0 and planner.app.archive.quotes.last() is some(newest) {
      chosen = copy newest
      screen = planner.press("xy")
      expect quotes_on_disk() == before.filter(saved => saved != chosen)
      expect screen.contains("Deleted quote") == before.has(chosen)
    } else {
      _ = planner.press("s")
      after = quotes_on_disk()
      expect after.size == before.size + 1 and after[..before.size] == before
    }

    versions.push(Fs.files.get("quotes.json"))
  }
}
