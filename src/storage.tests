import sim
import system { FakeDisk }
import tasks
import ./fixtures { party_aged, stay_from }
import ./quote { Quote }

with Fs, Disk, FileInfo, FileControl = FakeDisk.new()

fn files() -> Storage { Storage { contract_file: none, quotes_file: "quotes.json" } }

fn save_stay_of(nights: Int) {
  quoted = Quote(Contract.sample(), party_aged([40]), stay_from("2027-06-01", nights))
  _ = files().change_archive((edit saved) => saved.add(quoted, Moment.epoch()))
}

fn saved_stays() -> List<Int> {
  files().read_archive().quotes.map(saved => saved.quote.stay.nights())
}

test "planners who save at the same time keep each other's quotes" {
  save_stay_of(1)
  simulate(only: [], () => { _ = tasks.map([2, 3, 4], nights => save_stay_of(nights)) })
  expect saved_stays().sorted() == [1, 2, 3, 4]
}

test "a crash, a failing disk or a power cut loses no quote that was saved" {
  save_stay_of(1)
  is_saved = simulate(() => sim.with_crashes(() => {
    save_stay_of(2) catch _ { return false }
    true
  }))

  Disk.restart(Sim.below(9))
  expect saved_stays().first() == 1
  if is_saved { expect saved_stays().has(2) }
}
