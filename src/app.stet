// The state of the interface, and what the user can do to it. Nothing here draws or uses a port.
import ./camera { Camera }
import ./document { Document }
import ./map
import ./plan { Plan }
import ./review { Review }
import ./rig { Setting }
import ./units { Tenths }

// How many feet or degrees one key press is worth.
pub table Step | amount: Tenths | next: Step {
  coarse       | 5              | :medium
  medium       | 1              | :fine
  fine         | 0.1            | :coarse
}

pub data App {
  document: Document,
  camera: Camera,
  step: Step = :coarse,
  setting: Setting = :home_length,
  // Why the last key did nothing.
  notice: Text = "",
  save_problem: Text = "",
}

pub fn App.new(plan: Plan) -> App {
  document = Document(plan)
  App { camera: map.overview(plan, document.checked.value), document }
}

pub fn App.plan(self) -> read Plan { @document.plan.value }

pub fn App.checked(self) -> read Review { @document.checked.value }

pub fn App.show_everything(edit self) { @camera = map.overview(@plan(), @checked()) }

pub fn App.zoom(edit self, factor: F64) { @camera.zoom(factor, @camera.center) }

pub fn App.adjust_setting(edit self, steps: Int) {
  value = @plan().rig.get(@setting) + @step.amount * steps
  rig = @plan().rig.changed(@setting, value) else return @refuse()
  @document.change(Plan { ..@plan(), rig })
}

fn App.refuse(edit self) { @notice = "That's out of range. Press s for a smaller step." }
