// The plan that's being edited, with its review.
import ./plan { Plan }
import ./review { Review, review }

// Both are frozen because the screen copies its state for each key.
pub type Document { pub readonly plan: Frozen<Plan>, pub readonly checked: Frozen<Review> }
  // The verdict is never left over from an earlier plan.
  claim identical(@checked.value, review(@plan.value))

pub fn Document.new(plan: Plan) -> Document {
  claim result.plan.value == plan

  Document { plan: Frozen.of(plan), checked: Frozen.of(review(plan)) }
}

pub fn Document.change(edit self, plan: Plan) {
  claim @plan.value == plan

  self = Document(plan)
}
