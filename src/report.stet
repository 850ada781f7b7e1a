// Puts a reviewed plan into words.
import ./clearance { Approach, Gap, in_feet, nearest_part, rolled_at }
import ./gaps { CloseCall, close_call_with, neighbors }
import ./geometry { Shape }
import ./meeting { meeting_angle }
import ./park { Obstacle }
import ./path { Move }
import ./plan { Plan }
import ./review { Review, review }
import ./route { Leg, Pose }
import ./stretch { Removal, Stretch, Stretches, removals_in }
import ./units { Tenths, brief }
import ./wording { compass, degrees_up, place, position, wheels }

// The whole report, with no line break at its end.
pub fn text(plan: Plan, checked: Review) -> Text {
  proved require identical(checked, review(plan))

  claim result.starts_with(if checked.passes() { "THE PLAN PASSES\n" } else { "THE PLAN FAILS\n" })

  // Whether it passes or fails, each line of these lists is printed once, under its own title.
  claim result.bytes.ends_with(
    listing("Take down", take_down(plan, checked, removals_in(plan, checked)))
      + listing("Close calls on the way", close_calls(plan, checked, removals_in(plan, checked)))
      + listing("Final gaps to neighbors", final_gaps(plan, checked))
  )

  rig = plan.rig
  var report: Text = if checked.passes() { "THE PLAN PASSES\n" } else { "THE PLAN FAILS\n" }
  report.add(
    "A {brief(rig.home_width)} by {brief(rig.home_length)} ft home, with a rear overhang of {brief(rig.overhang)} ft."
  )
  report.add(
    "\nTongue {brief(rig.tongue)} ft, hitch limit {brief(rig.hitch_limit)}°, steering lock {brief(rig.steering_lock)}°."
  )
  report.add(
    "\nTruck {brief(rig.truck_width)} ft wide, wheelbase {brief(rig.wheelbase)} ft, nose {brief(rig.nose)} ft, tail {brief(rig.tail)} ft."
  )
  if not checked.passes() { report.add(section("Problems", problems(plan, checked))) }
  report.add(section("Maneuver", maneuver(plan, checked)))
  removals = removals_in(plan, checked)
  report.add(section("Take down", take_down(plan, checked, removals)))
  report.add(section("Close calls on the way", close_calls(plan, checked, removals)))
  report.add(section("Final gaps to neighbors", final_gaps(plan, checked)))
  report
}

// A blank line, the title, and a line for each item.
spec fn listing(title: Str, items: [Text]) -> [u8] {
  "\n\n{title}".bytes
    + if items.is_empty() { "\n  None".bytes } else { items.flat_map(item => "\n  {item}".bytes) }
}

fn section(title: Str, items: [Text]) -> Text {
  claim result.bytes == listing(title, items)

  var lines = "\n\n{title}"
  for item in items { lines.add("\n  {item}") }
  if items.is_empty() { lines.add("\n  None") }
  lines
}

// Every reason that the plan fails, with the earliest move's first.
pub fn problems(plan: Plan, checked: Review) -> List<Text> {
  proved require identical(checked, review(plan))

  // The screen says PASSES if there are none.
  claim result.is_empty() == checked.passes()
  claim result.size
    >= checked.oversteered.size
      + checked.jackknifes.size
      + checked.hits.size
      + (if checked.meeting is none { 0 } else { 1 })

  var found = List<(Size, Text)>()
  for index in checked.oversteered {
    lock = brief(plan.rig.steering_lock)
    found.push((index + 1, "Move {index + 1} steers past the truck's lock of {lock}°"))
  }

  for move in checked.jackknifes {
    worst = degrees_up(checked.legs[move].greatest_bend())
    limit = brief(plan.rig.hitch_limit)
    found.push((move, "In move {move}, the hitch is bent {worst}°, past its limit of {limit}°"))
  }

  if checked.meeting is some(move) {
    angle = brief(meeting_angle(plan.rig) else panic("they meet at some angle"))
    found.push(
      (move, "In move {move}, the truck meets the home, as it does once the hitch is bent {angle}°")
    )
  }

  for index in checked.hits {
    obstacle = plan.park.obstacles[index]
    touch = checked.approaches[index] else panic("a hit is an approach")
    found.push((touch.move, "{obstacle.name} is hit {encounter(checked, obstacle.shape(), touch)}"))
  }

  var lines = found.sorted_by(each => each.0).map(each => each.1)
  if not checked.is_on_lot() {
    feet = ((checked.off_lot * 10.0 - 1e-6).ceil() / 10.0).to_fixed(1)
    lines.push("The home ends with a corner {feet} ft outside its lot")
  }

  lines
}

fn maneuver(plan: Plan, checked: Review) -> List<Text> {
  start = plan.start
  var lines: List<Text> = [
    "Positions are of the truck's rear axle, in feet east and north.",
    "Start at {place(start.at)}, heading {brief(start.heading)}°, with the home straight behind",
  ]
  for index, move in plan.moves {
    lines.push("{index + 1}. {instruction(plan, move)}")
    lines.push("     to {stop(checked.legs[index + 1].end())}")
  }

  lines
}

fn instruction(plan: Plan, move: Move) -> Text {
  roll = "{move.gear.label} {brief(move.distance)} ft"
  if move.steering == 0 { return "{roll}, wheels straight" }
  radius = 1.0 / plan.rig.curvature(move.steering).abs()
  "{roll}, wheels {wheels(move)} (radius {radius.to_fixed(1)} ft)"
}

fn stop(pose: Pose) -> Text {
  "{position(pose.axle)}, heading {compass(pose.heading)}°, hitch {degrees_up(pose.hitch_degrees())}°"
}

// A line for each thing to take down. It says where, since two may have the same name.
fn take_down(plan: Plan, checked: Review, removals: [Removal?]) -> List<Text> {
  claim result.size == checked.take_down.size
  claim every at, index in checked.take_down {
    checked.approaches[index] is some(touch)
      and removals[index] is some(removal)
      and result[at] == take_down_line(plan.park.obstacles[index], removal, touch.move)
  }

  checked.take_down.map(index => {
    touch = checked.approaches[index] else panic("a touch is an approach")
    removal = removals[index] else panic("what comes down has been measured")
    take_down_line(plan.park.obstacles[index], removal, touch.move)
  })
}

fn take_down_line(obstacle: Obstacle, removal: Removal, move: Size) -> Text {
  claim result.starts_with("{obstacle.name}, ")
  claim result.ends_with(if move == 0 { ", before the start" } else { ", before move {move}" })

  // It gives each stretch's own two numbers, in order, from the end that they're measured from.
  spec drawn = obstacle.strip
  claim if removal is :only(stretches) {
    result.bytes.starts_with(
      "{obstacle.name}, ".bytes
        + numbers_of(stretches)
        + " ft from {place(drawn.from)} toward {place(drawn.to)}, ".bytes
    )
  }

  // For just one, that reads as follows.
  claim if removal is :only([part]) {
    result.starts_with(
      "{obstacle.name}, {part.first} to {part.last} ft from {place(drawn.from)} toward {place(drawn.to)}, "
    )
  }

  (from, to) = (obstacle.strip.from, obstacle.strip.to)
  location = if removal is :only(stretches) {
    "{marks(stretches)} ft from {place(from)} toward {place(to)}"
  } else if from == to {
    "at {place(from)}"
  } else {
    "from {place(from)} to {place(to)}"
  }

  "{obstacle.name}, {location}, before {if move == 0 { "the start" } else { "move {move}" }}"
}

// Such as "19 to 40 and 131 to 158".
spec fn numbers_of(stretches: [Stretch]) -> [u8] {
  part = stretches.last() else return []
  own = "{part.first} to {part.last}".bytes
  if stretches.size == 1 {
    own
  } else {
    numbers_of(stretches[..stretches.size - 1]) + " and ".bytes + own
  }
}

fn marks(stretches: Stretches) -> Text {
  claim result.bytes == numbers_of(stretches)

  stretches.map(part => "{part.first} to {part.last}").join(" and ")
}

// A line for each obstacle that's nearly hit, or that has a part left standing which is.
fn close_calls(plan: Plan, checked: Review, removals: [Removal?]) -> List<Text> {
  // None is left out.
  claim every index, obstacle in plan.park.obstacles {
    if close_call_with(obstacle, checked.legs, checked.approaches[index], removals[index])
        is some(call) {
      result.has(close_call_line(checked, call))
    }
  }

  obstacles = plan.park.obstacles
  calls = List.filled_by(obstacles.size, index => {
    close_call_with(obstacles[index], checked.legs, checked.approaches[index], removals[index])
  })

  calls
    .filter_map(call => call)
    .sorted_by(call => call.near.gap)
    .map(call => close_call_line(checked, call))
}

fn close_call_line(checked: Review, call: CloseCall) -> Text {
  claim if call.is_left_standing {
    result.starts_with(gap_line(call.near.gap, "{call.name} (left standing), "))
  }

  remark = if call.is_left_standing { " (left standing)" } else { "" }
  how = encounter(checked, call.shape, call.near)
  gap_line(call.near.gap, "{call.name}{remark}, missed {how}")
}

fn final_gaps(plan: Plan, checked: Review) -> List<Text> {
  // Each neighbor has a line, with its own gap beside its own name.
  spec found = neighbors(plan.park.obstacles, checked.legs)
  claim result.size == found.size
  claim every at, neighbor in found {
    result[at].starts_with(gap_line(neighbor.gap, plan.park.obstacles[neighbor.index].name))
  }

  neighbors(plan.park.obstacles, checked.legs).map(neighbor => {
    remark = if checked.take_down.has(neighbor.index) { " (where it stands now)" } else { "" }
    gap_line(neighbor.gap, plan.park.obstacles[neighbor.index].name) + remark
  })
}

fn gap_line(gap: Gap, what: Str) -> Text {
  claim result == "{Tenths.units(gap).text().pad_start(5)} ft  {what}"

  "{in_feet(gap).text().pad_start(5)} ft  {what}"
}

// Such as "by the rear overhang, 12.5 ft into move 2".
fn encounter(checked: Review, shape: Shape, approach: Approach) -> Text {
  leg = checked.legs[approach.move]
  rolled = rolled_at(leg, approach.tick)
  part = nearest_part(leg.footprint(rolled), shape)
  if approach.move == 0 { return "by {part.label}, at the start" }
  "by {part.label}, {rolled.to_fixed(1)} ft into move {approach.move}"
}
