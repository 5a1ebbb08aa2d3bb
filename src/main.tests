// These tests run the real main on a fake terminal. Time is simulated, so waiting takes no time.
import sockets { FakeSignals }
import system { FakeDisk, FakeEnv, FakeLog, FakeStdin, FakeStdout }
import unix { FakeTerminal }
import ./contract
import ./fixtures
import ./keys { add_ann_and_cy, add_family, set_dates }

with Env = FakeEnv.new(),
  Fs, Disk, FileInfo, FileControl = FakeDisk.new(),
  Log = FakeLog.new(),
  Signals = FakeSignals.new(),
  Stdin = FakeStdin { input: [], stays_open: true },
  Stdout, Console = FakeStdout.new(),
  Terminal = FakeTerminal.new()

test "q quits, and the terminal is put back" {
  // If the q were lost, the program would rightly keep running.
  run_as_written()
  Stdin.after(1s, "r")
  Stdin.after(2s, "q")
  expect main() == 0 and Terminal.mode is :normal
  expect Stdout.out.contains("Miramar") and Stdout.out.contains("built-in")
}

test "Ctrl-C isn't a success" {
  run_as_written()
  Stdin.after(1s, "\x03")
  expect main() == 130
}

test "the terminal is put back after SIGTERM" {
  run_as_written()  // If the signal were lost, the program would rightly keep running.
  Signals.after(1s, :term)
  _ = main()
  expect Terminal.mode is :normal and Signals.exit_signal == :term
}

test "it says so if there's no terminal" {
  Terminal.attached = false
  expect main() == 1 and Log.lines.any(line => line.contains("can't use the terminal"))
}

test "it doesn't start with a contract that's missing or invalid" {
  Env.arguments = ["hotel.json"]
  expect main() == 2 and Log.lines == ["holiday-quote: hotel.json: no such file or folder"]
  Fs.files["hotel.json"] = copy `{"hotel": "Ritz"}`.bytes
  expect main() == 2 and Log.lines[1].contains("currency")
}

test "it doesn't start with an invalid fixed price" {
  Env.arguments = ["hotel.json"]
  for at, (discount, complaint) in fixtures.invalid_kids_rates() {
    Fs.files["hotel.json"] = fixtures.sample_with(discount)
    expect main() == 2 and Log.lines[at].contains(complaint)
  }
}

test "a mistake in a discount is given by its place, or by its name if it has two prices" {
  (fields, ending) = each(
    (
      `"min_age": 2, "percent_off": 12.5, "paying_adults": 2`,
      `"child_discounts[2].percent_off": must be a whole number`,
    ),
    (
      `"min_age": 2, "percent_off": 50, "paying_adults": 0`,
      `"child_discounts[2].paying_adults": must be at least 1`,
    ),
    (
      `"min_age": 2, "percent_off": 50, "fixed_price": 10, "paying_adults": 2`,
      "First child needs either percent_off or fixed_price, but not both",
    ),
    (
      `"min_age": 12, "percent_off": 50, "fixed_price": 10, "paying_adults": 2`,
      `"child_discounts[2]": min_age is above max_age`,
    ),
  )
  Env.arguments = ["hotel.json"]
  Fs.files["hotel.json"] = contract.sample_source.replace(
    `"min_age": 2, "max_age": 11, "nth_child": 1, "percent_off": 50, "paying_adults": 2`,
    `"max_age": 11, "nth_child": 1, ` + fields,
  )
  expect main() == 2 and Log.lines.size == 1 and Log.lines[0].ends_with(ending)
}

test "--quotes chooses where quotes are saved" {
  run_as_written()
  Env.arguments = ["--quotes", "summer.json"]
  Stdin.after(1s, "a\r30\rsq")
  expect main() == 0 and Fs.files.keys() == ["summer.json"]
}

test "the calendar fills in by itself, and --export chooses where it goes" {
  run_as_written()
  is_named = each(true, false)
  if is_named { Env.arguments = ["--export", "summer.csv"] }
  Stdin.after(1s, "a\r30\r5")
  Stdin.after(1m, "eq")
  expect main() == 0 and Fs.files.keys() == [if is_named { "summer.csv" } else { "calendar.csv" }]
}

// Saves a quote with these keys, and changes the first place in the file that has `part`. Then the
// program has to refuse to start.
fn check_edit_is_refused(typed: Str, part: Str, replacement: Str) {
  run_as_written()
  Stdin.after(1s, "{typed}sq")
  expect main() == 0
  (before, after) = Fs.files["quotes.json"].cut_bytes(part)
  edited = concat([before, replacement, after else panic("the quote doesn't have that part")])
  Fs.files["quotes.json"] = copy edited

  Stdin.after(1s, "q")
  expect main() == 2 and Fs.files["quotes.json"] == edited
  expect Log.lines.size == 1
    and Log.lines[0].starts_with("holiday-quote: quotes.json is damaged: quote 1 ")
}

test "it doesn't start with a quote that gives an adult the infant's discount" {
  check_edit_is_refused(add_family, `{"price":52.00}`, `{"price":0.00,"discount":"Infant"}`)
}

test "it doesn't start with a quote that gives a discount without its two paying adults" {
  check_edit_is_refused(
    add_ann_and_cy + set_dates("2027-07-17", "7"),
    `{"price":92.00}]`,
    `{"price":46.00,"discount":"First child"}]`,
  )
}

test "it doesn't start with a quote whose free night has been moved to a dearer season" {
  high_nights = `{"stretch":{"season":"High","first_night":"2027-07-10","nights":2},"fares":[`
    + `{"price":99.00},{"price":99.00},{"price":49.50,"discount":"First child"}],"supplement":0.00`
  check_edit_is_refused(
    add_family + set_dates("2027-07-05", "7"),
    "\"free_nights\":1},{high_nights},\"free_nights\":0",
    "\"free_nights\":0},{high_nights},\"free_nights\":1",
  )
}
