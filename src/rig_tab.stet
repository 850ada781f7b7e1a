// The tab for the measurements of the home and the truck.
import extra/term_ui as ui
import extra/tui { Style }
import ./app { App }
import ./rig { Setting }
import ./units { brief }

pub const help = "↑↓ choose|←→ adjust"

pub fn show(edit app: App) {
  if ui.is_pressed(:left) { app.adjust_setting(-1) }
  if ui.is_pressed(:right) { app.adjust_setting(1) }

  row = ui.list("settings", Setting.all.size, Int(app.setting), index => ui.row(() => {
    setting = Setting.all[index]
    ui.label(setting.label, width: :fill)
    ui.label("{brief(app.plan().rig.get(setting))}{setting.unit}")
  }))

  app.setting = Setting.all[row]
  ui.text(app.setting.meaning, style: Style { dim: true })
}
