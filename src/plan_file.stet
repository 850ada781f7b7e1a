// Keeps a plan in a JSON file.
import io
import json
import ./plan { Plan }

// Another copy of the program, or an editor, has written the file since it was read.
pub data ChangedElsewhere {}

ChangedElsewhere is Shown {
  fn text(self) -> LogLine { "something else has changed the file" }
}

pub type PlanFile {
  // The plan that's known to be in the file, or none if there's no file yet.
  pub readonly saved: Plan?,
  // The bytes that were last seen there, and those last sent. A save that fails may leave either.
  seen: List<u8>?,
  sent: List<u8>? = none,
}

pub fn open(path: Path) -> PlanFile {
  bytes = contents_of(path) else return PlanFile { saved: none, seen: none }
  PlanFile { saved: json.decode_saved<Plan>(bytes), seen: bytes }
}

// Returns none if there's no such file.
fn contents_of(path: Path) -> List<u8>? {
  io.read(path) catch io.Error { reason: :missing, .. } { return none }
}

pub fn PlanFile.holds(self, plan: Plan) -> Bool { @saved == plan and @sent is none }

// Saves the plan if it isn't saved already. It never replaces what anything else has written.
pub fn PlanFile.save(edit self, path: Path, plan: Plan) {
  if @holds(plan) { return }

  bytes = "{json.pretty(json.encode(plan))}\n".into_bytes()
  io.update(path, wait: 1s, found => {
    if found is some(contents) {
      if @seen != contents and @sent != contents { fail ChangedElsewhere {} }
      @seen = contents
    }

    @sent = bytes
    copy bytes
  })

  self = PlanFile { saved: plan, seen: bytes }
}

// Like `save`, but it doesn't trust an earlier save, since something else may have removed or
// changed the file since then.
pub fn PlanFile.save_for_good(edit self, path: Path, plan: Plan) {
  if contents_of(path) != @seen { @saved = none }
  @save(path, plan)
}
