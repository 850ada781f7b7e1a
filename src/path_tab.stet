// The tab for laying the truck's path.
import extra/term_ui as ui
import extra/tui { Style }
import ./app { App }
import ./controls
import ./meeting { bend_limit, meets_by }
import ./rig { Rig }
import ./searching
import ./units { brief }
import ./wording

const frame_time = 50ms

pub fn help(app: App) -> Str {
  if app.playback is some(playback) {
    return if playback.is_paused { "Space go on|Esc stop" } else { "Space pause|Esc stop" }
  }

  if app.move == 0 {
    "←↑↓→ slide|[] turn|f forward|r reverse|Tab next|Space play"
  } else {
    "↑↓ length|←→ steer|f forward|r reverse|x delete|Tab next|Space play"
  }
}

pub fn handle_keys(edit app: App) {
  if controls.typed(' ') { app.play_or_pause() }
  if ui.is_pressed(:escape) { app.playback = none }
  if app.playback?.is_paused == false and ui.every("playback", frame_time) { app.drive_on() }

  searching.handle_keys(edit app)

  if controls.next_or_previous() is some(by) { app.select_move(by) }
  if controls.typed('f') { app.add_move(:forward) }
  if controls.typed('r') { app.add_move(:reverse) }
  if app.move == 0 {
    if controls.arrow() is some((east, north)) { app.slide_start(east, north) }
    if controls.bracket() is some(clockwise) { app.turn_start(clockwise) }
  } else {
    if controls.arrow() is some((right, longer)) { app.adjust_move(longer, right) }
    if controls.typed('0') { app.straighten_move() }
    if controls.typed('g') { app.shift_gear() }
    if controls.typed('x') { app.remove_move() }
  }
}

pub fn show(app: App) {
  controls.selection_list(app.plan().moves.size + 1, app.move, move => ui.row(() => {
    is_faulty = app.checked().has_fault_in(move)
    style = Style { color: if is_faulty { :red } else { :usual }, reverse: move == app.move }
    ui.label("{if is_faulty { "!" } else { " " }}{summary(app, move)}", style: style, width: :fill)
  }))

  pose = app.shown_pose()
  ui.separator()
  ui.label("Truck at {wording.position(pose.axle)}")
  ui.label("Truck heading {wording.compass(pose.heading)}°")
  ui.label("Home heading  {wording.compass(pose.heading - pose.hitch_angle)}°")
  show_hitch(app.plan().rig, pose.hitch_degrees())
}

// The limit shown may be the meeting angle, which is rounded down and so can't decide the color.
fn show_hitch(rig: Rig, bend: F64) {
  is_too_far = bend > F64(rig.hitch_limit) or meets_by(rig, bend)
  ui.label("Hitch {wording.degrees_up(bend)}° of {brief(bend_limit(rig))}°", style: Style {
    color: if is_too_far { :red } else { :usual },
  })
}

fn summary(app: App, number: Size) -> Text {
  if number == 0 { return "Start" }
  move = app.plan().moves[number - 1]
  "{number} {move.gear.abbreviation} {brief(move.distance)} ft, {wording.wheels(move)}"
}
