// The form on the left, and the best arrangements for it on the right.
import extra/term_ui as ui
import /src/app { App }
import /src/contract { Age }
import /src/entry { StayEntry, TravelerEntry }
import /src/money
import /src/party { Party, Position, Refusal, Traveler, max_travelers }
import /src/quote { Quote }
import /src/wording
import ./styles

pub fn show(edit app: App) {
  if ui.is_pressed(:char('a'), help: "add traveler") {
    if app.form.party.travelers.size < max_travelers {
      app.dialog = :traveler(TravelerEntry {})
    } else {
      app.notice = :failed(Refusal.full.message)
    }
  }

  ui.row(() => {
    ui.column(width: :fixed(30), () => {
      stay_panel(edit app)
      party_panel(edit app)
      wishes_panel(app.form.party)
    })

    arrangements_panel(edit app)
  })
}

// Each key, and the days by which it moves the arrival and the departure.
const date_keys: [(Char, Int, Int)] = [('[', -1, -1), (']', 1, 1), ('<', 0, -1), ('>', 0, 1)]

fn stay_panel(edit app: App) {
  stay = app.form.stay
  ui.panel(stay.nights().with_noun("night", "nights"), padding: (1, 0), () => {
    ui.label("Arrive  {wording.day(stay.arrival)}")
    ui.label("Leave   {wording.day(stay.departure)}")
    styles.hints([("[ ]", "move"), ("< >", "nights")])
  })

  if ui.is_pressed(:char('d'), help: "dates") { app.dialog = :stay(StayEntry(stay)) }
  for (key, arrival_by, departure_by) in date_keys {
    if ui.is_pressed(:char(key)) and stay.moved(arrival_by, departure_by) is some(moved) {
      app.form.set_stay(moved)
    }
  }
}

fn party_panel(edit app: App) {
  count = app.form.party.travelers.size
  ui.panel("Party of {count}", padding: (1, 0), () => {
    app.traveler_row = ui.list(
      "party",
      count,
      app.traveler_row,
      height: :fixed(max(count, 1)),
      row => {
        traveler = app.form.party.travelers[row]
        ui.row(gap: 1, () => {
          ui.label(traveler.name, width: :fill)
          ui.label("{traveler.age}")
          ui.label(if traveler.age >= app.form.terms.adult_age { "adult" } else { "child" })
        })
      },
    )

    if count > 0 { traveler_keys(edit app, app.traveler_row) }
  })
}

fn traveler_keys(edit app: App, position: Position) {
  Traveler { name, age } = app.form.party.travelers[position]
  if ui.is_pressed(:enter, help: "edit") {
    app.dialog = :traveler(TravelerEntry { position, name, age: "{age}" })
  }

  for (key, years, help) in [('+', 1, "older"), ('-', -1, "younger")] {
    if ui.is_pressed(:char(key), help: help) and Age.of(age + years) is some(new_age) {
      app.form.change_party((edit party) => party.set_age(position, new_age))
    }
  }

  if app.form.party.travelers.size > 1 and ui.is_pressed(:char('w'), help: "who shares") {
    app.wish_row = 0
    app.dialog = :wishes(position)
  }

  if ui.is_pressed(:char('x'), help: "remove") {
    app.form.change_party((edit party) => party.remove(position))
  }
}

fn wishes_panel(party: Party) {
  ui.panel(party.wishes.size.with_noun("wish", "wishes"), height: :fill, padding: (1, 0), () => {
    for wish in party.wishes { ui.label(wording.wish(party, wish)) }
    if party.wishes.is_empty() { ui.label("Anyone may share.", style: styles.muted) }
  })
}

fn arrangements_panel(edit app: App) {
  ui.panel("Best arrangements", width: :fill, () => match app.form.outcome {
    :refused(reason) =>
      ui.column(padding: (1, 0), () => ui.text(wording.refusal(reason, app.form.terms)))
    :quoted(quoted) => {
      app.form.chosen = ui.list(
        "arrangements",
        quoted.arrangements.size,
        app.form.chosen,
        rank => arrangement(quoted, rank),
      )
      if ui.is_pressed(:enter, help: "nightly breakdown") { app.page = :nights }
    }
  })
}

fn arrangement(quoted: Quote, rank: Size) {
  total = quoted.arrangements[rank].total()
  ui.row(gap: 1, padding: (1, 0), style: styles.heading, () => {
    ui.label(wording.rank(quoted, rank), width: :fill)
    ui.label(money.format(total))
  })

  for booking in quoted.arrangements[rank].bookings {
    ui.row(gap: 1, padding: (1, 0), () => {
      ui.label("", width: :fixed(2))
      ui.text(wording.room(booking.bill, quoted.terms), width: :fill)
      ui.label(money.format(booking.bill.total()))
    })
  }
}
