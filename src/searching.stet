// A search on the screen, from `a` to each of its endings.
//
// `begin` puts a search in the app, unless it's refused at once. The work is then done on another
// thread, by searcher.stet, and the search ends in one of three ways.
// - The user gives it up, in `intercept`.
// - It panics, which `follow` learns from the other thread.
// - It tries all that it will, and `finish` takes its way or says that there's none.
import extra/term_ui as ui
import extra/tui { Event }
import ./app { App }
import ./controls
import ./plan { Plan }
import ./search { Search }
import ./searcher { Searcher }
import ./way { Way }

// A search waits this long before it changes the plan. An Esc takes 50 ms to be told from an arrow,
// and one that was pressed just before the end still has to count.
const last_call = 100ms

// The search's share of the Path tab's keys and timers.
pub fn handle_keys(edit app: App) {
  if controls.typed('a') { begin(edit app) }
  if app.search?.is_over() == true and ui.after("last call", last_call) { finish(edit app) }
  bracket_after_escape(edit app)
}

// Begins to look for moves to take the place of those after the selected one.
fn begin(edit app: App) {
  require app.search is none

  claim identical(app.document, old app.document)
  claim if app.search is some(search) {
    search.kept.value == Plan { ..app.plan(), moves: copy app.plan().moves[..app.move] }
  }

  app.playback = none
  kept = Plan { ..app.plan(), moves: copy app.plan().moves[..app.move] }
  app.search = Search(kept) catch refusal { return app.notice.add(refusal.message) }
}

// At each pass of the view, tells the other thread which search is wanted, and takes in its ending.
pub fn follow(edit app: App) {
  claim identical(app.document, old app.document)
  claim if app.search is some(search) { (old app.search)?.kept == search.kept }

  progress = Searcher.keep_to(app.search)
  if progress.kept() != app.search?.kept { return }
  match progress {
    :idle | :running(_) => {}
    :finished(search) => app.search = search
    :panicked(_) =>
      (app.search, app.notice) = (none, "The search broke down, so nothing has changed.")
  }
}

// Esc, q and Ctrl-C give up a search, and go on to do what they always do. It returns true for any
// other key during one, so that the key is ignored.
pub fn intercept(edit app: App, event: Event) -> Bool {
  claim identical(app.document, old app.document)

  if app.search is none { return false }
  if is_escape(event) or event is :key(:char('q'), :plain) | :key(:char('c'), :ctrl) {
    give_up(edit app)
  }

  app.search is not none
}

// The other thread stops at the view's next pass, when it's told that no search is wanted.
fn give_up(edit app: App) { app.search = none }

// If the search has found a way, the way is one change to the plan.
fn finish(edit app: App) {
  // The plan and its history stay as they are, unless the search ends with a way that passes.
  claim app.search is none
  claim identical(app.document, old app.document)
    or (app.checked().passes()
      and old app.search is some(search)
      and any way: Way { way.extends(search.kept.value) and app.plan() == way.plan })

  search = app.search.take() else return
  way = search.answer() catch refusal {
    app.notice = refusal.message
    return
  }

  app.notice = way.message()
  app.change_path(way.plan, way.plan.moves.size)
}

// If [ or O arrives together with an Esc, the two are read as Alt and that key. Each half still has
// to do its job, so this finds the Esc, and `bracket_after_escape` the [. O has no job.
fn is_escape(event: Event) -> Bool {
  event is :key(:escape, :plain) | :key(:char('[' | 'O'), :alt)
}

fn bracket_after_escape(edit app: App) {
  if app.move == 0 and ui.is_pressed(:char('['), mods: :alt) { app.turn_start(-1) }
}
