// The nightly breakdown of the arrangement that's chosen on the form.
import extra/term_ui as ui
import /src/breakdown
import /src/form { Form }
import /src/money
import /src/report { Report }
import /src/wording
import ./report_view

pub fn show(edit form: Form) {
  match form.outcome {
    :refused(reason) => ui.panel(
      "No quote",
      height: :fill,
      padding: (1, 0),
      () => ui.text(wording.refusal(reason, form.terms)),
    )
    :quoted(quoted) => {
      arrangement = quoted.arrangements[form.chosen]
      var report = Report.new()
      breakdown.add_breakdown(edit report, arrangement, quoted.terms)
      title = "{wording.rank(quoted, form.chosen)}: {money.format(arrangement.total())}"
      ui.panel(title, padding: (1, 0), () => report_view.show("{form.chosen}", report))

      count = quoted.arrangements.size
      if ui.is_pressed(:char(' '), help: "next arrangement") {
        form.chosen = (form.chosen + 1) % count
      }
    }
  }
}
