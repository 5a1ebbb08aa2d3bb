// The frame around each page, and the keys that work on all of them.
import extra/term_ui as ui
import ./app { App, Page }
import ./screens/calendar_page
import ./screens/contract_page
import ./screens/dialogs
import ./screens/form_page
import ./screens/nights_page
import ./screens/saved_page
import ./screens/styles

const max_currency_width = 18

pub fn show(edit app: App) {
  // This only wants to hear of each key, so it returns false, which passes the key on to the page.
  ui.intercept_keys(_ => {
    app.notice = none
    app.check_contract_file()
    false
  })

  ui.row(gap: 1, () => {
    page_tabs(edit app)
    ui.label(app.form.terms.hotel, style: styles.heading, align: :right, width: :fill)
    ui.label(
      "· {app.form.terms.currency}",
      style: styles.heading,
      width: :at_most(max_currency_width),
    )
  })

  match app.page {
    :form => form_page.show(edit app)
    :nights => nights_page.show(edit app.form)
    :saved => saved_page.show(edit app)
    :contract => contract_page.show(app.form.terms)
    :calendar => calendar_page.show(edit app)
  }

  if app.page is not :form and ui.is_pressed(:escape, help: "back") { app.page = :form }
  if ui.is_pressed(:char('s')) { app.save_quote(Clock.now()) }
  if ui.is_pressed(:char('r')) { app.reload_contract() }
  if ui.is_pressed(:char('q')) { ui.quit() }
  footer(app)
  dialogs.show(edit app)
  app.stop_outdated_pricing()
}

fn page_tabs(edit app: App) {
  for page in Page.all {
    ui.label(
      " {page.key} {page.title} ",
      style: if page == app.page { styles.current_tab } else { styles.plain },
    )
    if ui.is_pressed(:char(page.key)) { app.page = page }
  }
}

const common_keys = [
  ("1-5", "page"),
  ("tab", "next panel"),
  ("s", "save quote"),
  ("r", "reload contract"),
  ("q", "quit"),
]

const outdated = "The contract's file has changed. Press r to load it."

// It's two rows tall, so that the page doesn't jump, unless a notice wraps or comes with the
// warning.
fn footer(app: App) {
  // A dialog shows its own keys and notices.
  if app.dialog is not none {
    return ui.column(height: :fixed(2), () => {
      ui.spacer()
      last_row(app)
    })
  }

  ui.key_help()
  match app.notice {
    some(:done(message)) => ui.text(message, style: styles.good)
    some(:failed(message)) => ui.text(message, style: styles.bad)
    none => {}
  }

  last_row(app)
}

// The warning stays whatever else is shown, but the common keys give way to anything.
fn last_row(app: App) {
  if app.is_contract_outdated {
    ui.text(outdated, style: styles.bad)
  } else if app.dialog is none and app.notice is none {
    styles.hints(common_keys)
  }
}
