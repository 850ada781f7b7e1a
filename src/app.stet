// The state of the interface, and what the user can do to it. Nothing here draws or uses a port.
import ./rig { Rig, Setting }
import ./units { Tenths }

// How many feet or degrees one key press is worth.
pub table Step | amount: Tenths | next: Step {
  coarse       | 5              | :medium
  medium       | 1              | :fine
  fine         | 0.1            | :coarse
}

pub data App {
  rig: Rig = Rig {},
  step: Step = :coarse,
  setting: Setting = :home_length,
  // Why the last key did nothing.
  notice: Text = "",
}

pub fn App.adjust_setting(edit self, steps: Int) {
  value = @rig.get(@setting) + @step.amount * steps
  @rig = @rig.changed(@setting, value) else return @refuse()
}

fn App.refuse(edit self) { @notice = "That's out of range. Press s for a smaller step." }
