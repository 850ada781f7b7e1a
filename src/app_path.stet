// Laying the truck's path.
part of app

const new_move_distance = 20

// The rig is being driven along the path, and is this far into the selected move.
pub data Playback { rolled: F64, is_paused: Bool = false }

// How far into the selected move the rig is drawn.
pub fn App.rolled(self) -> F64 { @playback?.rolled else @checked().legs[@move].distance }

pub fn App.shown_pose(self) -> Pose { @checked().legs[@move].pose(@rolled()) }

pub fn App.play_or_pause(edit self) {
  if edit @playback is some(playback) {
    playback.is_paused = not playback.is_paused
  } else {
    (@move, @playback) = (0, Playback { rolled: 0.0 })
  }
}

// Drives on by half a step, or to the end of the move if that's nearer.
pub fn App.drive_on(edit self) {
  edit playback = @playback else return
  if playback.rolled >= @document.checked.legs[@move].distance {
    if @move == @document.plan.moves.size {
      @playback = none
      return
    }

    (@move, playback.rolled) = (@move + 1, 0.0)
  }

  playback.rolled =
    min(playback.rolled + F64(@step.amount) / 2.0, @document.checked.legs[@move].distance)
  @follow_focus()
}

pub fn App.select_move(edit self, by: Int) {
  @move = (@move + by).floor_mod(@plan().moves.size + 1)
  @playback = none
  @follow_focus()
}

// Adds a straight move after the selected one.
pub fn App.add_move(edit self, gear: Gear) {
  var plan = copy @plan()
  plan.moves.insert(@move, Move { gear, distance: new_move_distance })
  @change_path(plan, @move + 1)
}

pub fn App.remove_move(edit self) {
  require @move > 0

  var plan = copy @plan()
  plan.moves.remove(@move - 1)
  @change_path(plan, @move - 1)
}

// Makes the selected move some steps longer, and turns its wheels some steps to the right.
pub fn App.adjust_move(edit self, longer: Int, right: Int) {
  move =
    @selected_move().adjusted(@step.amount * longer, @step.amount * -right) else return @refuse()
  @replace_move(move, "{if longer == 0 { "steering" } else { "length" }} of {@move}")
}

pub fn App.straighten_move(edit self) { @replace_move(Move { ..@selected_move(), steering: 0 }) }

pub fn App.shift_gear(edit self) {
  @replace_move(Move { ..@selected_move(), gear: @selected_move().gear.opposite })
}

pub fn App.slide_start(edit self, east: Int, north: Int) {
  var plan = copy @plan()
  plan.start.at =
    plan.start.at.moved(@step.amount * east, @step.amount * north) else return @refuse()
  @change_path(plan, @move, "place of the start")
}

pub fn App.turn_start(edit self, clockwise: Int) {
  @change_path(
    Plan { ..@plan(), start: @plan().start.turned(@step.amount * clockwise) },
    @move,
    "heading of the start",
  )
}

fn App.selected_move(self) -> Move { @plan().moves[@move - 1] }

fn App.replace_move(edit self, move: Move, topic: Text? = none) {
  var plan = copy @plan()
  plan.moves[@move - 1] = move
  @change_path(plan, @move, topic)
}

pub fn App.change_path(edit self, plan: Plan, selected: Size, topic: Text? = none) {
  @document.change(plan, topic)
  (@move, @playback) = (selected, none)
  @follow_focus()
}
