// Keeps a plan in a JSON file.
import io
import json
import ./plan { Plan }

// Another copy of the program, or an editor, has written the file since it was read.
pub data ChangedElsewhere {}

ChangedElsewhere is Shown {
  fn text(self) -> LogLine { "something else has changed the file" }
}

pub type PlanFile {
  // The plan that's known to be in the file, or none if there's no file yet.
  pub readonly saved: Plan?,
  // The bytes that were last seen there, and those last sent. A save that fails may leave either.
  seen: List<u8>?,
  sent: List<u8>? = none,
}

pub fn open(path: Path) -> PlanFile {
  // Bytes that aren't a plan never count as seen, so they can't be replaced.
  claim if succeeds and result.seen is some(bytes) {
    json.decode_saved<Plan>(bytes) returns plan and result.saved == plan
  }

  bytes = contents_of(path) else return PlanFile { saved: none, seen: none }
  PlanFile { saved: json.decode_saved<Plan>(bytes), seen: bytes }
}

// Returns none if there's no such file.
fn contents_of(path: Path) -> List<u8>? {
  claim if succeeds and result is none { io.read failed io.Error { reason: :missing, .. } }

  io.read(path) catch io.Error { reason: :missing, .. } { return none }
}

pub fn PlanFile.holds(self, plan: Plan) -> Bool { @saved == plan and @sent is none }

// Saves the plan if it isn't saved already. It never replaces what anything else has written.
pub fn PlanFile.save(edit self, path: Path, plan: Plan) {
  claim never uses files except [io.update]
  claim if succeeds { @saved == plan }

  // A save that failed may have changed the file, so after one, no plan counts as saved already.
  claim if succeeds and (old @saved != plan or old @sent is not none) { io.update returned _ }
  claim if fails { @saved == old @saved }

  if @holds(plan) { return }

  bytes = "{json.pretty(json.encode(plan))}\n".into_bytes()
  io.update(path, wait: 1s, found => {
    // Only bytes that were read as a plan, or written from here, are ever replaced.
    claim if succeeds and found is some(contents) { old @seen == contents or old @sent == contents }

    if found is some(contents) {
      if @seen != contents and @sent != contents { fail ChangedElsewhere {} }
      @seen = contents
    }

    @sent = bytes
    copy bytes
  })

  self = PlanFile { saved: plan, seen: bytes }
}

// Like `save`, but it doesn't trust an earlier save, since something else may have removed or
// changed the file since then.
pub fn PlanFile.save_for_good(edit self, path: Path, plan: Plan) {
  claim if succeeds { @saved == plan }
  claim if succeeds {
    io.update returned _ or last contents_of returned found and found == old @seen
  }

  if contents_of(path) != @seen { @saved = none }
  @save(path, plan)
}
