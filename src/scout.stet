// Makes rough sketches of ways onto the lot.
//
// One tree of random moves grows from where the rig stands. Another grows back in time, from places
// where the home could end. Wherever the two come close, their branches make a sketch.
import math { pi, tau }
import random { Rng }
import ./arc { Arc, roll }
import ./fit { Sketch, difference }
import ./geometry { direction }
import ./route { Footprint, Pose }
import ./site { Site }
import ./way { deepest_front, front_depth, most_moves }

// Touching one more thing is as bad as this many more moves.
const touch_cost = 4

// Rounding a longer reverse than this many towed lengths would throw it too far off.
const longest_reverse = 2.5

// The hazards that are near are listed again after this many feet.
const lookout = 40.0

const most_sketches = 10

pub data Options {
  seed: Int,
  // Poses that are about this many feet apart count as the same.
  grain: F64,
  // How many poses to measure for each tree.
  effort: Int,
  most_touched: Size,
  // Whether to keep a foot from everything fixed.
  is_roomy: Bool = false,
}

// A pose that a tree has reached, and the move that got there from its parent.
data Node {
  pose: Pose,
  parent: Size? = none,
  curvature: F64 = 0.0,
  travel: F64 = 0.0,
  moves: Size = 0,
  // The removable hazards that were touched on the way.
  touched: List<Size>,
}

fn Node.cost(self) -> Int { @moves + @touched.size * touch_cost }

// Some nodes that are near each other, and how often one of them has been grown from.
data Region { nodes: List<Size> = [], tries: Int = 0 }

type Cell = (Int, Int, Int, Int)

type Tree {
  site: read Site,
  options: Options,
  nodes: List<Node> = [],
  // The cheapest node in each cell.
  cells: Map<Cell, Size> = Map(),
  regions: List<Region> = [],
  region_at: Map<Cell, Size> = Map(),
}

// Returns the most promising sketches, with the best first.
pub fn scout(site: Site, options: Options) -> List<Sketch> {
  var rng = random.new(u64(options.seed))
  var from_lot = Tree { site, options }, from_start = Tree { site, options }
  for _ in 0..400 { from_lot.add_root(any_ending(site, edit rng) else continue) }
  if from_lot.nodes.is_empty() { return [] }
  from_start.add(Node { pose: site.start, touched: [] })
  from_start.grow(edit rng, is_back_in_time: false)
  from_lot.grow(edit rng, is_back_in_time: true)

  // The random part keeps the sketches from all being alike.
  var meetings = List<(F64, Size, Size)>()
  for cell, first in from_start.cells {
    second = from_lot.cells.get(cell) else continue
    (a, b) = (from_start.nodes[first], from_lot.nodes[second])
    (moves, touched) = (a.moves + b.moves, touched_by_either(a, b).size)
    if moves == 0 or moves > most_moves or touched > options.most_touched { continue }
    var score = F64(moves + touched * touch_cost) + 3.0 * rng.float()
    for feet in difference(a.pose, b.pose, site.rig.towed_length()) { score += feet.abs() / 8.0 }
    meetings.push((score, first, second))
  }

  meetings.sort_by(meeting => meeting.0)
  meetings.first_items(most_sketches).map(((_, first, second)) => Sketch {
    arcs: from_start.arcs_to_root(first).reversed().map(arc => arc.backward())
      + from_lot.arcs_to_root(second),
    may_touch: touched_by_either(from_start.nodes[first], from_lot.nodes[second]),
    is_roomy: false,
  })
}

fn touched_by_either(a: Node, b: Node) -> List<Size> {
  a.touched + b.touched.filter(hazard => not a.touched.has(hazard))
}

// Tries one random pose in which the home is on its lot, and doesn't shut the truck in.
fn any_ending(site: Site, edit rng: Rng) -> Pose? {
  (rig, lot) = (site.rig, site.lot)
  (length, width) = (F64(rig.home_length) / 2.0, F64(rig.home_width) / 2.0)
  askew = if rng.chance(0.5) { F64(rng.below(4)) * pi / 2.0 } else { rng.float() * tau }
  (cos, sin) = (askew.cos().abs(), askew.sin().abs())
  along = lot.half_length - length * cos - width * sin
  across = lot.half_width - length * sin - width * cos
  if min(along, across) < -1e-6 { return none }

  center = lot.center
    + lot.axis * (along * either_way(edit rng))
    + lot.axis.perpendicular() * (across * either_way(edit rng))
  facing = lot.axis.y.atan2(lot.axis.x) + askew
  hitch = center + direction(facing) * (length + F64(rig.tongue))
  hitch_angle = site.bend_limit * either_way(edit rng)
  heading = facing + hitch_angle
  pose = Pose { axle: hitch + direction(heading) * F64(rig.tail), heading, hitch_angle }
  if front_depth(site.park, Footprint(rig, pose).home()) <= deepest_front { pose } else { none }
}

// A number from -1 to 1.
fn either_way(edit rng: Rng) -> F64 { rng.float() * 2.0 - 1.0 }

fn Tree.add_root(edit self, pose: Pose) {
  var node = Node { pose, touched: [] }, near = @watch(pose, 0.0)
  if @allows(edit node, edit near) { @add(node) }
}

// A hazard that's near a move, and how far along the move it's known to be out of the way.
data Watch { hazard: Size, clear_to: F64 = 0.0 }

fn Tree.watch(self, pose: Pose, range: F64) -> List<Watch> {
  @site.hazards_near(pose.axle, range).map(hazard => Watch { hazard })
}

// Whether the rig can be at this node. It adds any removable hazard that's touched there.
fn Tree.allows(self, edit node: Node, edit near: [Watch]) -> Bool {
  (pose, rolled) = (node.pose, node.travel.abs())
  if pose.hitch_angle.abs() > @site.bend_limit or @site.lane_slack(pose.axle) < -0.01 {
    return false
  }

  outline = Footprint(@site.rig, pose).outline()
  for edit watch in near {
    if rolled < watch.clear_to or node.touched.has(watch.hazard) { continue }
    hazard = @site.hazards[watch.hazard]
    room = if @options.is_roomy and not hazard.is_removable {
      min(1.0, hazard.first_gap)
    } else {
      0.0
    }

    spare = hazard.gap(outline, room) - room
    watch.clear_to = rolled + spare / @site.speed(node.curvature)
    if spare >= -0.01 { continue }
    if not hazard.is_removable or node.touched.size >= @options.most_touched { return false }
    node.touched.push(watch.hazard)
  }

  true
}

// Keeps the node, unless its cell has one that's as cheap.
fn Tree.add(edit self, node: Node) {
  cell = cell_of(node.pose, @options.grain)
  if @cells.get(cell) is some(rival) and @nodes[rival].cost() <= node.cost() { return }
  @cells[cell] = @nodes.size
  if node.moves < most_moves - 1 {
    (x, y, facing, _) = cell_of(node.pose, @options.grain * 4.0)
    region = copy @region_at.get_or_insert((x, y, facing, node.touched.size), @regions.size)
    if region == @regions.size { @regions.push(Region {}) }
    @regions[region].nodes.push(@nodes.size)
  }

  @nodes.push(node)
}

// Where the truck is, which way the home faces, and how the hitch is bent.
fn cell_of(pose: Pose, grain: F64) -> Cell {
  facing = (pose.heading - pose.hitch_angle).floor_mod(tau)
  (
    whole(pose.axle.x / grain),
    whole(pose.axle.y / grain),
    whole(facing * 40.0 / grain),
    whole(pose.hitch_angle * 20.0 / grain + 0.5),
  )
}

fn whole(value: F64) -> Int { value.floor().to_int() else panic("a pose is finite") }

// It grows most where it has tried least, and from the cheaper nodes there.
fn Tree.grow(edit self, edit rng: Rng, is_back_in_time: Bool) {
  var effort = 0
  while effort < @options.effort {
    (one, other) = (rng.below(@regions.size), rng.below(@regions.size))
    edit region = @regions[if @regions[one].tries <= @regions[other].tries { one } else { other }]
    region.tries += 1
    var parent = region.nodes[rng.below(region.nodes.size)]
    for _ in 0..3 {
      rival = region.nodes[rng.below(region.nodes.size)]
      if @nodes[rival].cost() < @nodes[parent].cost() { parent = rival }
    }

    effort += @branch(parent, edit rng, is_back_in_time)
  }
}

// Drives one random move from a node for as far as it can, and returns how many poses it measured.
fn Tree.branch(edit self, parent: Size, edit rng: Rng, is_back_in_time: Bool) -> Int {
  (rig, from) = (@site.rig, @nodes[parent].pose)
  sign = if rng.chance(0.5) { 1.0 } else { -1.0 }

  // Most useful turns are gentle, or near to the one that holds the hitch as it is.
  holding = from.hitch_angle.sin() / (rig.towed_length() + F64(rig.tail) * from.hitch_angle.cos())
  turn =
    (if rng.chance(0.3) { holding } else { 0.0 }) + @site.sharpest * either_way(edit rng).powi(3)
  curvature = turn.clamp(-@site.sharpest, @site.sharpest)

  var farthest = min(
    (from.axle - @site.start.axle).length()
      + (from.axle - @site.lot.center).length()
      + 2.0 * @site.reach,
    5000.0,
  )
  farthest = min(farthest, 1.5 * pi / curvature.abs())
  if (sign > 0.0) == is_back_in_time {
    farthest = min(farthest, longest_reverse * rig.towed_length())
  }

  var node = Node {
    ..@nodes[parent],
    parent,
    curvature,
    travel: 0.0,
    moves: @nodes[parent].moves + 1,
  }

  var near = List<Watch>(), listed_to = 0.0, poses = 1
  while node.travel.abs() < farthest {
    node.travel += sign * @options.grain * 0.7
    node.pose = roll(rig, from, curvature, node.travel)
    if node.travel.abs() > listed_to {
      (near, listed_to) = (@watch(node.pose, lookout), node.travel.abs() + lookout)
    }

    poses += 1
    if not @allows(edit node, edit near) { break }
    @add(node)
  }

  poses
}

// The arcs that lead from a node back to its root.
fn Tree.arcs_to_root(self, from: Size) -> List<Arc> {
  var arcs = List<Arc>(), at = from
  while @nodes[at].parent is some(parent) {
    node = @nodes[at]
    arcs.push(Arc.between(node.pose, @nodes[parent].pose, node.curvature, -node.travel))
    at = parent
  }

  arcs
}
