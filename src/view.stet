// The frame around each page, and the keys that work on all of them.
import extra/term_ui as ui
import ./app { App, Page }
import ./screens/contract_page
import ./screens/dialogs
import ./screens/form_page
import ./screens/nights_page
import ./screens/saved_page
import ./screens/styles

pub fn show(edit app: App) {
  ui.intercept_keys(_ => {
    app.notice = none
    false
  })

  ui.row(gap: 1, () => {
    page_tabs(edit app)
    ui.label(
      "{app.form.terms.hotel} · {app.form.terms.currency}",
      style: styles.heading,
      align: :right,
      width: :fill,
    )
  })

  match app.page {
    :form => form_page.show(edit app)
    :nights => nights_page.show(edit app.form)
    :saved => saved_page.show(edit app)
    :contract => contract_page.show(app.form.terms)
  }

  if app.dialog is none and app.notice is some(notice) {
    match notice {
      :done(message) => ui.text(message, style: styles.good)
      :failed(message) => ui.text(message, style: styles.bad)
    }
  }

  if app.page is not :form and ui.is_pressed(:escape, help: "back") { app.page = :form }
  if ui.is_pressed(:char('s')) { app.save_quote(Clock.now()) }
  if ui.is_pressed(:char('r')) { app.reload_contract() }
  if ui.is_pressed(:char('q')) { ui.quit() }
  ui.column(height: :fixed(2), () => if app.dialog is none {
    ui.key_help()
    ui.spacer()
    styles.hints([
      ("1-4", "page"),
      ("tab", "next panel"),
      ("s", "save quote"),
      ("r", "reload contract"),
      ("q", "quit"),
    ])
  })

  dialogs.show(edit app)
}

fn page_tabs(edit app: App) {
  for page in Page.all {
    ui.label(
      " {page.key} {page.title} ",
      style: if page == app.page { styles.current_tab } else { styles.plain },
    )
    if ui.is_pressed(:char(page.key)) { app.page = page }
  }
}
