// Finds moves onto the lot.
//
// Each round makes some rough sketches, which are then polished one by one. All of its random
// numbers come from fixed seeds, and it stops by counting its work and never by the clock.
import ./fit { Sketch }
import ./plan { Plan }
import ./polish { polish }
import ./review { review }
import ./scout { Options, scout }
import ./site { Site }
import ./way { Refusal, Way, refusal }

// Effort is counted in poses measured. The most takes about 3 seconds in the sample, which leaves
// room for a slower machine. The least is for a way that only fewer moves could beat.
const most_effort = 4_000_000
const least_effort = 1_000_000

// The rounds take turns at these, as a grain in feet and an effort for each tree.
const scales = [(8.0, 30_000), (5.0, 100_000), (16.0, 30_000), (3.5, 200_000)]

pub type Search {
  // The plan without the moves that are to be replaced.
  pub readonly kept: Frozen<Plan>,
  site: Frozen<Site>,
  rounds: Size = 0,
  // What's left of this round's sketches, with the best last.
  sketches: List<Sketch> = [],
  best: Frozen<Way>? = none,
  effort: Int = 0,
  effort_allowed: Int = most_effort,
}
  claim if @best is some(way) { way.value.extends(@kept.value) }

pub fn Search.new(kept: Plan) -> Search uses nothing {
  claim if succeeds { result.kept.value == kept }

  checked = review(kept)
  if refusal(kept, checked) is some(reason) { fail reason }
  Search { kept: Frozen.of(kept), site: Frozen.of(Site(kept, checked)) }
}

pub fn Search.is_over(self) -> Bool { @effort >= @effort_allowed }

// The search once it has tried all that it will, which takes seconds.
pub fn Search.finished(take self) -> Search uses nothing {
  claim result.kept == old @kept

  while not @is_over() {
    if @sketches.pop() is some(sketch) { @try_sketch(sketch) } else { @begin_round() }
  }

  self
}

// The best way that it has found. It fails if there's none.
pub fn Search.answer(self) -> Way uses nothing {
  claim if succeeds { result.extends(@kept.value) }

  (@best else fail Refusal.no_way).value
}

pub fn find(kept: Plan) -> Way {
  claim if succeeds { result.extends(kept) }

  Search(kept).finished().answer()
}

fn Search.begin_round(edit self) {
  (grain, effort) = scales[@rounds % scales.size]
  var options = Options { seed: @rounds, grain, effort, most_touched: @site.hazards.size }
  if @best is some(best) {
    // Once there's a way, two rounds in three look for one that takes down less, if that can be.
    touched = @touched_by(best.value)
    is_sparing = touched > 0 and @rounds % 3 != 0
    options.most_touched = if is_sparing { touched - 1 } else { touched }
    options.is_roomy = not is_sparing and best.rank.is_cramped
  }

  @sketches = scout(@site.value, options).reversed()
  @rounds += 1
  @effort += 2 * effort
}

// How many things a way takes down that the kept moves don't.
fn Search.touched_by(self, way: Way) -> Size {
  @site.hazards.count(hazard => way.checked.take_down.has(hazard.obstacle))
}

fn Search.try_sketch(edit self, sketch: Sketch) {
  way = polish(@kept.value, @site.value, sketch, @best?.rank, edit @effort) else return
  if @best is some(best) and best.rank <= way.rank { return }
  if @touched_by(way) == 0 and not way.rank.is_cramped {
    @effort_allowed = (@effort * 2).clamp(least_effort, most_effort)
  }

  @best = Frozen.of(way)
}
