// The plan that's being edited, with its review and its history.
import ./plan { Plan }
import ./report
import ./review { Review, review }

// The plans and the review are frozen because the screen copies its state for each key.
pub type Document {
  pub readonly plan: Frozen<Plan>,
  pub readonly checked: Frozen<Review>,
  // The plan's report, once it has been asked for.
  written: Frozen<Text>? = none,
  past: List<Frozen<Plan>> = [],
  future: List<Frozen<Plan>> = [],
  // What the last change adjusted, if the next one may join it.
  topic: Text? = none,
}
  // The verdict is never left over from an earlier plan.
  claim identical(@checked.value, review(@plan.value))
  // Nor is the report.
  claim if @written is some(kept) { kept.value == report.text(@plan.value, @checked.value) }

pub fn Document.new(plan: Plan) -> Document {
  claim result.plan.value == plan

  Document { plan: Frozen.of(plan), checked: Frozen.of(review(plan)) }
}

// The view runs several times for each key, and many fences take a while to measure. So the report
// is kept until the plan changes.
pub fn Document.report(edit self) -> Frozen<Text> {
  claim result.value == report.text(@plan.value, @checked.value)
  claim identical(self, Document { ..old self, written: @written })

  text = @written else Frozen.of(report.text(@plan.value, @checked.value))
  @written = text
  text
}

pub fn Document.has_report(self) -> Bool { @written is not none }

// Changes in a row that have the same topic are undone together, as when a key is held down.
pub fn Document.change(edit self, plan: Plan, topic: Text? = none) {
  claim @plan.value == plan

  // The plan that's replaced can be had back, unless this change just goes on with the last one.
  claim if plan == old @plan.value or (topic is not none and topic == old @topic) {
    @past == old @past
  } else {
    @past == old @past + [old @plan]
  }

  if plan == @plan.value { return }
  if topic is none or topic != @topic { @past.push(@plan) }
  @future.clear()
  @topic = topic
  @show(Frozen.of(plan))
}

// Every plan that undo and redo can reach, from the oldest to the newest.
spec fn Document.versions(self) -> [Frozen<Plan>] { @past + [@plan] + @future.reversed() }

// Returns false if there's nothing to undo.
pub fn Document.undo(edit self) -> Bool {
  // It steps back by one version, and loses none. The next change can't join an earlier one.
  claim @versions() == (old self).versions()
  claim result == (old @past.size > 0)
  claim if result { @past.size == old @past.size - 1 and @topic is none }

  earlier = @past.pop() else return false
  @future.push(@plan)
  @topic = none
  @show(earlier)
  true
}

pub fn Document.redo(edit self) -> Bool {
  claim @versions() == (old self).versions()
  claim result == (old @future.size > 0)
  claim if result { @past.size == old @past.size + 1 }

  later = @future.pop() else return false
  @past.push(@plan)
  @show(later)
  true
}

fn Document.show(edit self, take plan: Frozen<Plan>) {
  @checked = Frozen.of(review(plan.value))
  @written = none
  @plan = plan
}
