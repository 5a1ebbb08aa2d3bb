// The dialogs in which a planner fills in the form.
import extra/term_ui as ui
import /src/app { App, Notice }
import /src/archive { SavedQuote }
import /src/entry { StayEntry, TravelerEntry }
import /src/form { Form }
import /src/party { Position, Sharing }
import /src/wording
import ./styles

pub fn show(edit app: App) {
  var dialog = app.dialog.take() else return
  var is_done = false
  ui.dialog("dialog", dialog.title(), width: :fixed(56), () => {
    is_done = match edit dialog {
      :traveler(entry) => traveler_fields(edit entry, edit app.form)
      :stay(entry) => stay_fields(edit entry, edit app.form)
      :wishes(position) => wish_list(position, edit app.wish_row, edit app.form)
      :delete(saved) => confirm_deletion(saved, edit app)
    } catch e {
      app.notice = :failed(e.message)
      false
    }

    if ui.is_pressed(:escape, help: "close") { is_done = true }
    if app.notice is some(:failed(message)) { ui.text(message, style: styles.bad) }
    ui.key_help()
  })

  if not is_done { app.dialog = dialog }
}

// Returns true at Enter.
fn field(title: Str, edit value: Text, placeholder: Str) -> Bool {
  var is_entered = false
  ui.row(() => {
    ui.label(title, width: :fixed(11))
    is_entered = ui.text_input(title, edit value, placeholder: placeholder)
  })

  is_entered
}

// Each dialog's function returns true when it's finished.
fn traveler_fields(edit entry: TravelerEntry, edit form: Form) -> Bool {
  if field("Name", edit entry.name, "optional") { ui.focus("Age") }
  if not field("Age", edit entry.age, "years, on the day of arrival") { return false }
  form.change_party((edit party) => entry.apply(edit party))
  true
}

fn stay_fields(edit entry: StayEntry, edit form: Form) -> Bool {
  if field("Arrival", edit entry.arrival, "YYYY-MM-DD") { ui.focus("Nights") }
  is_entered = field("Nights", edit entry.length, "")
  ui.label("In place of the nights, you can type the departure.", style: styles.muted)
  if is_entered { form.set_stay(entry.read()) }
  is_entered
}

const wish_keys: [(Char, Str, Sharing?)] = [
  ('t', "together", :together),
  ('a', "apart", :apart),
  ('e', "either", none),
]

fn wish_list(position: Position, edit selected: Size, edit form: Form) -> Bool {
  others = List.filled_by(form.party.travelers.size, at => at).filter(at => at != position)
  ui.label("{form.party.travelers[position].name} and…", style: styles.heading)
  selected = ui.list(
    "others",
    others.size,
    selected,
    height: :fixed(others.size),
    row => ui.row(gap: 1, () => {
      ui.label(wording.guest(form.party.travelers[others[row]], form.terms), width: :fill)
      match form.party.wish_between(position, others[row]) {
        some(:together) => ui.label("must share", style: styles.good)
        some(:apart) => ui.label("must stay apart", style: styles.bad)
        none => ui.label("either way")
      }
    }),
  )
  for (key, help, sharing) in wish_keys {
    if ui.is_pressed(:char(key), help: help) {
      form.change_party((edit party) => party.set_wish(position, others[selected], sharing))
    }
  }

  ui.is_pressed(:enter)
}

fn confirm_deletion(saved: SavedQuote, edit app: App) -> Bool {
  is_confirmed = ui.is_pressed(:char('y'), help: "delete")
  if is_confirmed { app.delete_quote(saved) }
  ui.is_pressed(:char('n'), help: "keep") or is_confirmed
}
