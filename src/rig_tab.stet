// The tab for the measurements of the home and the truck.
import extra/term_ui as ui
import extra/tui { Style }
import ./app { App }
import ./controls
import ./rig { Setting }
import ./units { brief }

pub const help = "↑↓ choose|←→ adjust"

pub fn handle_keys(edit app: App) {
  match controls.arrow() {
    some((0, up)) => app.setting = Setting.all[(Int(app.setting) - up).floor_mod(Setting.all.size)]
    some((right, _)) => app.adjust_setting(right)
    none => {}
  }
}

pub fn show(app: App) {
  controls.selection_list(Setting.all.size, Int(app.setting), index => {
    setting = Setting.all[index]
    ui.row(style: Style { reverse: setting == app.setting }, () => {
      ui.label(setting.label, width: :fill)
      ui.label("{brief(app.plan().rig.get(setting))}{setting.unit}")
    })
  })

  ui.text(app.setting.meaning, style: Style { dim: true })
}
