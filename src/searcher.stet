// Runs the screen's search on another thread, so that each key is read as it's pressed. If keys
// had to wait for it, an Esc and a later [ would arrive together, as the start of an arrow does.
import cores
import tasks
import ./plan { Plan }
import ./search { Search }

// This is woken when a search is begun, given up or finished.
pub const changed = tasks.Notify.new()

pub shared port Searcher = Job { follow, unfinished, hand_in }

pub type Job {
  // What the screen is searching from.
  kept: Frozen<Plan>? = none,
  // That search, as it was begun or as it ended. There's none if it panicked.
  search: Search? = none,
}

pub fn Job.new() -> Job { Job {} }

// Takes up the search that's on the screen, in place of any other, and returns how it stands.
fn Job.follow(edit self, shown: Search?) -> Search? {
  if shown?.kept != @kept {
    (@kept, @search) = (shown?.kept, shown)
    changed.wake_all()
  }

  @search
}

fn Job.unfinished(self) -> Search? {
  if @search?.is_over() == false { @search } else { none }
}

fn Job.hand_in(edit self, kept: Frozen<Plan>, ended: Search?) {
  if @kept != kept { return }
  @search = ended
  changed.wake_all()
}

// Finishes each search that the screen begins, until it's canceled.
pub fn work() {
  while tasks.may_wait() and changed.wait_until(() => Searcher.unfinished() is not none) {
    search = Searcher.unfinished() else continue
    ended = tasks.cancel_on_wake(changed, () => finish(search)) catch tasks.StopReport(_) {
      // A panic in a search mustn't end the program, which may have changes to save.
      Searcher.hand_in(search.kept, none)
      continue
    }

    if ended is not none { Searcher.hand_in(search.kept, ended) }
  }
}

// Returns none if it's canceled.
fn finish(search: Search) -> Search? {
  tasks.isolated(() => cores.compute(() => search.finished()))
}
