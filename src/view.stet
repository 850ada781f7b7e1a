// The layout of the screen, and the keys that work on every tab.
import extra/term_ui as ui
import extra/tui { Style }
import ./app { App }
import ./rig_tab
import ./units { brief }

pub fn show(edit app: App) {
  ui.intercept_keys(_ => {
    app.notice.clear()
    false
  })

  rig_tab.show(edit app)
  if not app.save_problem.is_empty() {
    ui.label(app.save_problem, style: Style { color: :red, bold: true })
  }

  if app.notice.is_empty() {
    ui.label(rig_tab.help)
  } else {
    ui.label(app.notice, style: Style { color: :yellow, bold: true })
  }

  ui.label("s step {brief(app.step.amount)}  q quit")
  if ui.is_pressed(:char('s')) { app.step = app.step.next }
  if ui.is_pressed(:char('q')) { ui.quit() }
}
