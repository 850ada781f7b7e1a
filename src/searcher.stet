// Runs the screen's search on another thread, so that each key is read as it's pressed. If keys
// had to wait for it, an Esc and a later [ would arrive together, as the start of an arrow does.
import cores
import tasks
import ./plan { Plan }
import ./search { Search }

// This is woken when a search is begun, given up or finished.
pub const changed = tasks.Notify.new()

pub shared port Searcher = Job { keep_to, unfinished, hand_in }

// How the other thread stands. A search is as it was begun, unless it has finished.
pub type Progress = idle | running(Search) | finished(Search) | panicked(Search)

// Two searches from the same kept plan are the same search.
pub fn Progress.kept(self) -> Frozen<Plan>? {
  match self {
    :idle => none
    :running(search) | :finished(search) | :panicked(search) => search.kept
  }
}

pub type Job { progress: Progress = :idle }

pub fn Job.new() -> Job { Job {} }

// Takes up the search that's wanted, in place of any other, and returns how it stands.
fn Job.keep_to(edit self, wanted: Search?) -> Progress {
  if wanted?.kept != @progress.kept() {
    @progress = if wanted is some(search) { :running(search) } else { :idle }
    changed.wake_all()
  }

  @progress
}

fn Job.unfinished(self) -> Search? {
  if @progress is :running(search) { search } else { none }
}

// The ending of a search that's no longer wanted is dropped.
fn Job.hand_in(edit self, ending: Progress) {
  if ending.kept() != @progress.kept() { return }
  @progress = ending
  changed.wake_all()
}

// Finishes each search that the screen begins, until it's canceled.
pub fn work() {
  while tasks.may_wait() and changed.wait_until(() => Searcher.unfinished() is not none) {
    search = Searcher.unfinished() else continue
    ending = tasks.cancel_on_wake(changed, () => run(search)) else continue
    Searcher.hand_in(ending)
  }
}

// Returns none if it's canceled.
fn run(search: Search) -> Progress? {
  finished = tasks.isolated(
    () => cores.compute(() => search.finished())
  ) catch tasks.StopReport(_) {
    // A panic in a search mustn't end the program, which may have changes to save.
    return :panicked(search)
  }

  :finished(try finished)
}
