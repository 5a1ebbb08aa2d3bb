// The frame around each page, and the keys that work on all of them.
import extra/term_ui as ui
import ./app { App }
import ./screens/contract_page
import ./screens/styles

pub fn show(edit app: App) {
  ui.intercept_keys(_ => {
    app.notice = none
    false
  })

  ui.label("{app.terms.hotel} · {app.terms.currency}", style: styles.heading)
  contract_page.show(app.terms)
  match app.notice {
    some(:done(message)) => ui.text(message, style: styles.good)
    some(:failed(message)) => ui.text(message, style: styles.bad)
    none => {}
  }

  if ui.is_pressed(:char('r'), help: "reload contract") { app.reload_contract() }
  if ui.is_pressed(:char('q'), help: "quit") { ui.quit() }
  ui.key_help()
}
