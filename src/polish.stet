// Turns a sketch into a way, and then makes it as good as small changes can.
import ./arc { Arc }
import ./fit { Sketch, fit }
import ./plan { Plan }
import ./site { Site }
import ./way { Rank, Way, judge, most_moves }

// Judging takes about as long as measuring this many poses.
const effort_to_judge = 5000

// A way, and the fitted sketch that it was rounded from.
data Candidate { sketch: Sketch, way: Way }

// It tries for each thing that's preferred in turn, and stops early if it can no longer match
// `rival`. It adds the number of poses that it measured to `effort`.
pub fn polish(kept: Plan, site: Site, sketch: Sketch, rival: Rank?, edit effort: Int) -> Way? {
  claim if result is some(way) { way.extends(kept) }

  var best = try attempt(kept, site, sketch, edit effort)
  for spared in copy best.sketch.may_touch {
    if not best.sketch.may_touch.has(spared) { continue }
    may_touch = best.sketch.may_touch.filter(hazard => hazard != spared)
    _ = best.improve(
      kept,
      site,
      Sketch { ..loosened(copy best.sketch, site), may_touch },
      edit effort,
    )
  }

  if rival is some(rank) and rank.take_down < best.way.rank.take_down { return best.way }
  if best.way.rank.is_cramped {
    _ = best.improve(
      kept,
      site,
      Sketch { ..loosened(best.sketch, site), is_roomy: true },
      edit effort,
    )
  }

  if rival is some(rank) and rank < Rank { ..best.way.rank, moves: 0 } { return best.way }
  var joint = 1
  while joint < best.sketch.arcs.size {
    is_better = best.improve(kept, site, merged(copy best.sketch, joint, site), edit effort)
    joint = if is_better { max(joint - 1, 1) } else { joint + 1 }
  }

  best.way
}

fn attempt(kept: Plan, site: Site, sketch: Sketch, edit effort: Int) -> Candidate? {
  claim if result is some(candidate) { candidate.way.extends(kept) }

  (fitted, moves) = try fit(site, sketch, edit effort)
  effort += effort_to_judge
  way = try judge(kept, moves)

  // Later changes start from what this way really touches, and keep any room that it has.
  may_touch: List<Size> = way.checked.take_down.filter_map(
    obstacle => site.hazards.find_where(hazard => hazard.obstacle == obstacle)
  )
  Candidate {
    sketch: Sketch { arcs: fitted.arcs, may_touch, is_roomy: not way.rank.is_cramped },
    way,
  }
}

// Takes the changed sketch, and returns true, if that gives a better way.
fn Candidate.improve(edit self, kept: Plan, site: Site, changed: Sketch, edit effort: Int) -> Bool {
  claim if (old self).way.extends(kept) { @way.extends(kept) }

  other = attempt(kept, site, changed, edit effort) else return false
  if other.way.rank >= @way.rank { return false }
  self = other
  true
}

// The sketch with its longest arcs cut in two, so that it can bend in more places.
fn loosened(take sketch: Sketch, site: Site) -> Sketch {
  for _ in 0..min(3, most_moves - sketch.arcs.size) {
    longest = sketch.arcs.find_max_by(arc => arc.length) else panic("a way has a move")
    whole = sketch.arcs[longest]
    (middle, half) = (whole.pose(site.rig, whole.length / 2.0), whole.travel() / 2.0)
    sketch.arcs[longest] = Arc.between(middle, whole.last(site.rig), whole.curvature, half)
    sketch.arcs.insert(longest, Arc.between(whole.first(site.rig), middle, whole.curvature, half))
  }

  sketch
}

// The sketch with one arc in place of the two that meet at a joint.
fn merged(take sketch: Sketch, joint: Size, site: Site) -> Sketch {
  (a, b) = (sketch.arcs[joint - 1], sketch.arcs.remove(joint))
  net = a.travel() + b.travel()
  travel = max(net.abs(), 1.0).copysign(net)
  turn = a.curvature * a.travel() + b.curvature * b.travel()
  curvature = (turn / travel).clamp(-site.sharpest, site.sharpest)
  sketch.arcs[joint - 1] = Arc.between(a.first(site.rig), b.last(site.rig), curvature, travel)
  sketch
}
