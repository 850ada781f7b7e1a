// Holds the stretches and the close calls of a printed report to the plain model's path.
import ./model
import ./park { Obstacle, Strip }
import ./plain
import ./plan { Plan }
import ./printout { lines_under, printed_stretches, report_of }

fn length_of(fence: Strip) -> F64 { (plain.spot(fence.to) - plain.spot(fence.from)).length() }

// The part of a fence that's between these two marks.
fn part_of(fence: Strip, first: F64, last: F64) -> plain.Patch {
  (from, to) = (plain.spot(fence.from), plain.spot(fence.to))
  along = (to - from).normalize_or_zero()
  plain.box(
    from + along * max(first, 0.0),
    from + along * min(last, length_of(fence)),
    F64(fence.width),
  )
}

// The marks between which a fence stands, once these stretches are down.
fn standing_parts(fence: Strip, stretches: [(F64, F64)]) -> List<(F64, F64)> {
  var parts = List<(F64, F64)>(), from = 0.0
  for (first, last) in stretches {
    parts.push((from, first))
    from = last
  }

  parts.push((from, length_of(fence)))
  parts.filter(((first, last)) => last - first > 1e-9)
}

// The model never touches what a fence's line leaves standing, and needs all that it takes down.
pub fn check_stretches(plan: Plan, snapshots: [model.Snapshot]) {
  lines = lines_under("Take down", report_of(plan))
  for fence in plan.park.obstacles.filter(each => each.kind is :fence) {
    line = lines.first_where(each => each.starts_with("{fence.name}, ")) else continue
    (strip, printed) = (fence.strip, printed_stretches(line))
    all = (length_of(strip) - 1e-9).ceil()
    expect printed != [(0.0, all)] and line.contains(" toward ") == not printed.is_empty()
    stretches: List<(F64, F64)> = if printed.is_empty() { [(0.0, all)] } else { printed }
    for at in 1..stretches.size { expect stretches[at].0 - stretches[at - 1].1 >= 10.0 }

    // What's left standing is clear, and so is a foot more. Between two of the checked points, a
    // gap may be up to 0.05 ft less.
    for (first, last) in standing_parts(strip, stretches) {
      expect model.least_gap(snapshots, part_of(strip, first - 1.0, last + 1.0)) > 0.04
    }

    for (first, last) in stretches {
      expect 0.0 <= first <= last <= all
      if length_of(strip) > 2.0 { check_needed(snapshots, strip, first, last) }
    }
  }
}

fn check_needed(snapshots: [model.Snapshot], fence: Strip, first: F64, last: F64) {
  // With a foot less at either end, there wouldn't be a foot to spare.
  expect model.least_gap(snapshots, part_of(fence, first, first + 2.0)) < 0.3
  expect model.least_gap(snapshots, part_of(fence, last - 2.0, last)) < 0.3

  // Nor could 10 ft stand anywhere inside it, with a foot to spare at each end. The rig that's near
  // one such part is mostly near the next, which saves looking again.
  var from = first, near = snapshots[0]
  while from + 12.0 <= last {
    part = part_of(fence, from, from + 12.0)
    if near.gap(part) >= 0.3 {
      near = snapshots.first_where(each => each.gap(part) < 0.3) else near
    }

    expect near.gap(part) < 0.3
    from += 1.0
  }
}

// The least gap from the plain model's rig to whatever the report leaves standing of an obstacle.
fn gap_to_standing(snapshots: [model.Snapshot], obstacle: Obstacle, take_down: [Text]) -> F64 {
  line = take_down.first_where(each => each.starts_with("{obstacle.name}, "))
    else return model.least_gap(snapshots, plain.obstacle(obstacle))
  stretches = printed_stretches(line)
  var least = F64.infinity()
  if stretches.is_empty() { return least }
  for (first, last) in standing_parts(obstacle.strip, stretches) {
    least = min(least, model.least_gap(snapshots, part_of(obstacle.strip, first, last)))
  }

  least
}

// Whatever stands while the rig goes by has one line if it's missed by under 3 ft, and else none.
pub fn check_close_calls(plan: Plan, snapshots: [model.Snapshot]) {
  report = report_of(plan)
  take_down = lines_under("Take down", report)
  calls = lines_under("Close calls on the way", report).map(line => {
    (feet, rest) = line.cut_text(" ft  ")
    (feet.to_float() else panic("a line begins with a gap"), Text(rest else ""))
  })

  expect calls.map(call => call.0).is_sorted()

  for obstacle in plan.park.obstacles {
    if report.contains("{obstacle.name} is hit by") { continue }
    is_taken_down = take_down.any(line => line.starts_with("{obstacle.name}, "))
    name = if is_taken_down { "{obstacle.name} (left standing)" } else { Text(obstacle.name) }
    printed = calls.filter(call => call.1.starts_with("{name}, missed by "))

    // Each of the two looks at points of its own, and the printed gap is rounded down.
    gap = gap_to_standing(snapshots, obstacle, take_down)
    expect printed.size <= 1 and (printed.size == 1 or gap > 2.94)
    for (feet, _) in printed { expect 0.0 < feet < 3.0 and gap - 0.3 < feet < gap + 0.06 }
  }
}
