// The state of the interface, and what the user can do to it. Nothing here draws or uses a port.
import ./document { Document }
import ./plan { Plan }
import ./rig { Setting }
import ./units { Tenths }

// How many feet or degrees one key press is worth.
pub table Step | amount: Tenths | next: Step {
  coarse       | 5              | :medium
  medium       | 1              | :fine
  fine         | 0.1            | :coarse
}

pub data App {
  document: Document,
  step: Step = :coarse,
  setting: Setting = :home_length,
  // Why the last key did nothing.
  notice: Text = "",
  save_problem: Text = "",
}

pub fn App.new(plan: Plan) -> App { App { document: Document(plan) } }

pub fn App.plan(self) -> read Plan { @document.plan.value }

pub fn App.adjust_setting(edit self, steps: Int) {
  value = @plan().rig.get(@setting) + @step.amount * steps
  rig = @plan().rig.changed(@setting, value) else return @refuse()
  @document.change(Plan { ..@plan(), rig })
}

fn App.refuse(edit self) { @notice = "That's out of range. Press s for a smaller step." }
