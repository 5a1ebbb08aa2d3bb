// The dialogs in which a planner fills in the form.
import extra/term_ui as ui
import /src/app { App, Notice }
import /src/entry { StayEntry, TravelerEntry }
import /src/form { Form }
import ./styles

pub fn show(edit app: App) {
  edit dialog = app.dialog else return
  var is_done = false
  ui.dialog("dialog", dialog.title(), width: :fixed(56), () => {
    is_done = match edit dialog {
      :traveler(entry) => traveler_fields(edit entry, edit app.form)
      :stay(entry) => stay_fields(edit entry, edit app.form)
    } catch e {
      app.notice = :failed(e.message)
      false
    }

    if ui.is_pressed(:escape, help: "close") { is_done = true }
    if app.notice is some(:failed(message)) { ui.text(message, style: styles.bad) }
    ui.key_help()
  })

  if is_done { app.dialog = none }
}

// Returns true at Enter.
fn field(title: Str, edit value: Text, placeholder: Str) -> Bool {
  var is_entered = false
  ui.row(() => {
    ui.label(title, width: :fixed(11))
    is_entered = ui.text_input(title, edit value, placeholder: placeholder)
  })

  is_entered
}

// Each dialog's function returns true when it's finished.
fn traveler_fields(edit entry: TravelerEntry, edit form: Form) -> Bool {
  if field("Name", edit entry.name, "optional") { ui.focus("Age") }
  if not field("Age", edit entry.age, "years, on the day of arrival") { return false }
  form.change_party((edit party) => entry.apply(edit party))
  true
}

fn stay_fields(edit entry: StayEntry, edit form: Form) -> Bool {
  if field("Arrival", edit entry.arrival, "YYYY-MM-DD") { ui.focus("Nights") }
  is_entered = field("Nights", edit entry.length, "")
  ui.label("In place of the nights, you can type the departure.", style: styles.muted)
  if is_entered { form.set_stay(entry.read()) }
  is_entered
}
