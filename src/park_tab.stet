// The tab for drawing the park.
import extra/term_ui as ui
import extra/tui { Style }
import ./app { App, Target }
import ./clearance { in_feet }
import ./controls
import ./park { Strip, Thing }
import ./units { brief }
import ./wording

pub fn help(app: App) -> Str {
  if app.draft is not none {
    return "←↑↓→ move|[] width|e an end|m all of it|Enter put down|Esc cancel"
  }

  "←↑↓→ cursor|l lane|h home|t tree|f fence|o lot|Tab select"
}

pub fn handle_keys(edit app: App) {
  if controls.arrow() is some((east, north)) { app.move_cursor(east, north) }
  if controls.bracket() is some(steps) { app.widen(steps) }
  if controls.typed('m') { app.pick_up() }
  if controls.typed('e') { app.grip_end() }
  if app.draft is not none {
    if ui.is_pressed(:enter) { app.put_down() }
    if ui.is_pressed(:escape) { app.draft = none }
    return
  }

  if controls.next_or_previous() is some(by) { app.select_thing(by) }
  if controls.typed('l') { app.begin_drawing(:new_lane) }
  if controls.typed('h') { app.begin_drawing(:new_obstacle(:home)) }
  if controls.typed('t') { app.begin_drawing(:new_obstacle(:tree)) }
  if controls.typed('f') { app.begin_drawing(:new_obstacle(:fence)) }
  if controls.typed('o') { app.begin_drawing(:existing(:lot)) }
  if controls.typed('r') { app.toggle_removable() }
  if controls.typed('n') { app.begin_naming() }
  if controls.typed('x') { app.remove_thing() }
}

pub fn name_dialog(edit app: App) {
  var typed = app.typed_name else return
  ui.dialog("name", "New name", width: :fixed(40), () => {
    is_entered = ui.text_input("name", edit typed, placeholder: "Enter accepts, and Esc cancels")
    app.typed_name = typed
    if is_entered { app.finish_naming() }
    if ui.is_pressed(:escape) { app.typed_name = none }
  })
}

pub fn show(app: App) {
  ui.label("Cursor at {wording.place(app.cursor)}")
  ui.separator()
  if app.draft is some(draft) {
    describe(title(app, draft.target), draft.strip)
  } else if app.selected is some(thing) {
    describe(title(app, :existing(thing)), app.plan().park.strip(thing))
    if thing is :obstacle(index) { ui.text(standing(app, index)) }
    ui.separator()
    controls.show_help("m move|e move an end")
    controls.show_help(if thing is :lot { "[] width" } else { "[] width|x delete" })
    if thing is :obstacle(_) { controls.show_help("n name|r fixed/removable") }
  } else {
    ui.text(
      "To draw something, put the cursor at one end and press its letter. Then go to the other end and press Enter.",
      style: Style { dim: true },
    )
  }
}

fn title(app: App, target: Target) -> Text {
  match target {
    :new_lane => "New lane"
    :new_obstacle(kind) => "New {kind.name}"
    :existing(:lot) => "The vacant lot"
    :existing(:lane(_)) => "Lane"
    :existing(:obstacle(index)) => Text(app.plan().park.obstacles[index].name)
  }
}

fn describe(title: Str, strip: Strip) {
  ui.label(title, style: Style { bold: true })
  line = strip.to.vector() - strip.from.vector()
  if strip.from == strip.to {
    ui.label("At {wording.place(strip.from)}")
  } else {
    ui.text("{wording.place(strip.from)} to {wording.place(strip.to)}")
    ui.label(
      "{brief(wording.rounded(line.length()))} ft long, at {wording.compass(line.y.atan2(line.x))}°"
    )
  }

  ui.label("{brief(strip.width)} ft wide")
}

fn standing(app: App, index: Size) -> Text {
  obstacle = app.plan().park.obstacles[index]
  fixity = if obstacle.is_removable { "Removable" } else { "Fixed" }
  match app.checked().approaches[index]?.gap {
    none => "{fixity}, and clear"
    some(0) => if obstacle.is_removable { "Removable, and comes down" } else { "Fixed, and HIT" }
    some(gap) => "{fixity}, missed by {in_feet(gap)} ft"
  }
}
