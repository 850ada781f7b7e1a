import ./model

test "a corner that passes exactly a tenth of a foot from the wall doesn't meet it" {
  // At 90° the truck's whole side is 0.1 ft from the wall, and any more bend closes that.
  expect meeting_angle(Rig { tongue: 4.1 }) == 90.0

  // The rear corner is 4 ft from the hitch, so at 30° it's 2 ft nearer to the wall.
  expect meeting_angle(Rig { tongue: 2.1 }) == 30.0
}

test "a truck that's shorter than the tongue has no meeting angle" {
  expect meeting_angle(Rig { tongue: 21 }) is none
}

test "the meeting angle is the plain model's" (rig: Rig) {
  expect meeting_angle(rig) == model.meeting_angle(rig)
}

test "the gap closes steadily, and is least at the deepest bend" (rig: Rig, offset: u8) {
  var least = F64.infinity()
  for degrees in 0..400 {
    bend = F64(degrees) + F64(offset) / 256.0
    least = min(least, gap_when_bent(rig, bend))
    expect gap_when_bent(rig, min(bend, deepest_bend(rig))) <= least + 1e-9
  }
}
