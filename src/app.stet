// The state of the interface, and what the user can do to it. Nothing here draws or uses a port.
part app_park, app_path

import ./camera { Camera }
import ./document { Document }
import ./geometry { Shape, Vector }
import ./map
import ./park { Kind, Name, Strip, Thing }
import ./path { Gear, Move }
import ./plan { Plan }
import ./review { Review }
import ./rig { Setting }
import ./route { Pose }
import ./search { Search }
import ./units { Point, Tenths }

pub table Tab | key: Char | title: Str {
  park        | '1'       | "Park"
  rig         | '2'       | "Rig"
  path        | '3'       | "Path"
  report      | '4'       | "Report"
  help        | '5'       | "Help"
}

// How many feet or degrees one key press is worth.
pub table Step | amount: Tenths | next: Step {
  coarse       | 5              | :medium
  medium       | 1              | :fine
  fine         | 0.1            | :coarse
}

pub data App {
  document: Document,
  camera: Camera,
  map_cache: map.Cache = map.Cache.new(),
  tab: Tab,
  step: Step = :coarse,
  cursor: Point,
  selected: Thing? = none,
  draft: Draft? = none,
  // What has been typed, while the selected obstacle is being named.
  typed_name: Text? = none,
  setting: Setting = :home_length,
  // The selected move, counted from 1. The start is 0.
  move: Size,
  playback: Playback? = none,
  // While there's a search, no key can change the plan. searching.stet begins and ends it.
  search: Search? = none,
  // Why the last key did nothing, or what a search found.
  notice: Text = "",
  save_problem: Text = "",
}

pub fn App.new(plan: Plan) -> App {
  document = Document(plan)
  App {
    camera: map.overview(plan, document.checked.value),
    document,
    tab: if plan.moves.is_empty() { :park } else { :path },
    cursor: plan.start.at,
    move: plan.moves.size,
  }
}

pub fn App.plan(self) -> read Plan { @document.plan.value }

pub fn App.checked(self) -> read Review { @document.checked.value }

pub fn App.open(edit self, tab: Tab) {
  @tab = tab
  if tab is :park | :path { @follow_focus() }
}

pub fn App.show_everything(edit self) { @camera = map.overview(@plan(), @checked()) }

pub fn App.zoom(edit self, factor: F64) { @camera.zoom(factor, @focus()) }

// The point that the user is working on.
fn App.focus(self) -> Vector {
  if @tab is :park { @cursor.vector() } else { @shown_pose().axle }
}

fn App.follow_focus(edit self) { @camera.follow(@focus()) }

pub fn App.adjust_setting(edit self, steps: Int) {
  value = @plan().rig.get(@setting) + @step.amount * steps
  rig = @plan().rig.changed(@setting, value) else return @refuse()
  @document.change(Plan { ..@plan(), rig }, @setting.name)
}

// If something is held and in sight, this just lets go of it.
pub fn App.undo(edit self) {
  if @tab is :park and @draft.take() is not none { return }
  if @document.undo() { @drop_stale_selection() } else { @notice = "There's nothing to undo." }
}

pub fn App.redo(edit self) {
  if @document.redo() { @drop_stale_selection() } else { @notice = "There's nothing to redo." }
}

// Selections are positions in the plan's lists, which another version may not share.
fn App.drop_stale_selection(edit self) {
  (@selected, @draft, @playback) = (none, none, none)
  @move = min(@move, @plan().moves.size)
}

fn App.refuse(edit self) { @notice = "That's out of range. Press s to change the step." }
