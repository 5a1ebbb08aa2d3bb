import file_details
import random
import sim
import system { FakeDisk }
import tasks
import ./fixtures { party_aged, stay_from }
import ./quote { Quote }

with Fs, Disk, FileInfo, FileControl = FakeDisk.new()

fn files() -> Storage {
  Storage { contract_file: none, quotes_file: "quotes.json", export_file: "calendar.csv" }
}

fn save_stay_of(nights: Int) {
  quoted = Quote(Contract.sample(), party_aged([40]), stay_from("2027-06-01", nights))
  _ = files().change_archive((edit saved) => saved.add(quoted, Moment.epoch()))
}

fn saved_stays() -> List<Int> {
  files().read_archive().quotes.map(saved => saved.quote.stay.nights())
}

test "planners who save at the same time keep each other's quotes" {
  save_stay_of(1)
  simulate(only: [], () => { _ = tasks.map([2, 3, 4], nights => save_stay_of(nights)) })
  expect saved_stays().sorted() == [1, 2, 3, 4]
}

test "a crash, a failing disk or a power cut loses no quote that was saved" {
  save_stay_of(1)
  is_saved = simulate(() => sim.with_crashes(() => {
    save_stay_of(2) catch _ { return false }
    true
  }))

  Disk.restart(Sim.below(9))
  expect saved_stays().first() == 1
  if is_saved { expect saved_stays().has(2) }
}

test "if a damaged quote is still JSON, the refusal gives that quote's number" (seed: u64) {
  set_time_limit(120s)
  var rng = random.new(seed), archive = Archive.new()
  quoted = Quote(Contract.sample(), party_aged([40, 9]), stay_from("2027-05-25", 7))
  for _ in 0..5 { archive.add(quoted, Moment.epoch()) }
  for _ in 0..3 {
    _ = archive.delete(copy archive.quotes[rng.below(archive.quotes.size)])
  }

  file = json.encode(archive)
  doc = json.parse(file)
  for at, saved in archive.quotes {
    node = doc.at("quotes").item(at)
    (entry, quote_size) = (node.json(), node.at("quote").json().size)
    start = (file.find_bytes(entry) else panic("it was saved")) + entry.size - 1 - quote_size
    for _ in 0..5 {
      var damaged = copy file.bytes
      damaged[start + rng.below(quote_size)] = "09x-"[rng.below(4)]
      _ = json.parse(damaged) catch _ { continue }
      _ = files().decode_archive(damaged) catch e {
        expect e.message.contains(": quote {saved.number} ") and not e.message.contains("quotes[")
        continue
      }
    }
  }
}

test "whatever fails, an export replaces its file whole or leaves it as it was" {
  later = "later\n".repeat(1000)
  files().write_export("earlier")
  is_written = simulate(() => sim.with_crashes(() => {
    files().write_export(later) catch _ { return false }
    true
  }))

  Disk.restart(Sim.below(9))
  contents = io.read_text("calendar.csv")
  expect contents == later or (contents == "earlier" and not is_written)
}

test "an export never goes to the contract or the quotes file, by any name, even if that's missing" {
  is_there = each(true, false)
  if is_there { io.save("kept.json", "kept") }
  io.make_folders("sub")
  file_details.make_symlink("kept.json", "link")
  var names: List<Path> = [
    "kept.json", "./kept.json", "sub/../kept.json", "/here/kept.json", "link",
  ]
  if is_there {
    file_details.make_hard_link("kept.json", "twin")
    names.push("twin")
  }

  for export_file in names {
    over_quotes = Storage { ..files(), quotes_file: "kept.json", export_file }
    over_contract = Storage { ..files(), contract_file: "kept.json", export_file }
    expect over_quotes.write_export("new") fails StorageError { .. }
    expect over_contract.write_export("new") fails StorageError { .. }
  }

  expect if is_there { io.read_text("kept.json") == "kept" } else { not io.exists("kept.json") }
}
