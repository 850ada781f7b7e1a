// movein FILE [--sample | --report | --find]
//
// Edits the plan in FILE on a full screen, saving it as it changes, and prints its report at the
// end.
import cli
import io
import json
import screen_io { ScreenIo }
import tasks
import terminal
import extra/term_ui as ui
import ./app { App }
import ./document { Document }
import ./plan { Plan }
import ./plan_file { PlanFile }
import ./report
import ./sample
import ./search
import ./searcher { Searcher }
import ./view

// Plans how to tow a mobile home to its lot. FILE holds the plan, and is created if it's missing.
data Options {
  file: cli.File,
  sample: Bool,  // begin a new FILE with a sample park
  report: Bool,  // just print the report, and exit with 1 if the plan fails
  find: Bool,    // just find more moves onto the lot and print their report, or exit with 1
}
  where not (sample and report), "--sample and --report don't go together",
    not (find and (sample or report)), "--find doesn't go with --sample or --report"

Options is cli.Cli { file as "FILE" }

// How long the program has to finish after a signal such as SIGTERM.
const time_to_stop = 5s
const retry_interval = 500ms

// Nothing else can write or remove a file.
claim never uses files except [files.read, PlanFile.save]

type Failure { message: LogLine }

type State { app: App, file: PlanFile }

fn main() -> u8 {
  options = cli.read<Options>("movein") catch e { return cli.report(e) }
  run(options) catch failure { io.report(2, "movein: {failure.message}") }
}

fn run(options: Options) -> u8 {
  // An editing session never ends well without its last save, and the options that only print
  // change nothing.
  claim if succeeds and not options.report and not options.find {
    PlanFile.save_for_good returned _
  }

  claim if options.report or options.find { PlanFile.save never called }

  // With --report, the exit code is the verdict of the report that's printed.
  claim if succeeds and options.report {
    any report.text(_, checked) returned printed {
      io.printed() == "{printed}\n".bytes and result == if checked.passes() { 0 } else { 1 }
    }
  }

  path = options.file.path()
  file = plan_file.open(path) catch e {
    match e {
      io.Error(reason) => fail Failure { message: "can't read the plan: {reason}" }
      json.Error(reason) => fail Failure { message: "that file doesn't hold a plan: {reason}" }
    }
  }

  if options.report {
    document = Document(file.saved else fail Failure { message: "there's no such file" })
    Console.print(report.text(document.plan.value, document.checked.value))
    return if document.checked.passes() { 0 } else { 1 }
  }

  if options.find {
    return print_way(file.saved else fail Failure { message: "there's no such file" })
  }

  if options.sample and file.saved is not none {
    fail Failure { message: "that file already holds a plan, so leave out --sample" }
  }

  plan = file.saved else if options.sample { sample.plan() } else { Plan.blank() }
  var state = State { app: App(plan), file }
  ending = run_on_screen(path, edit state) catch e {
    fail Failure { message: "can't use the terminal: {e}" }
  }

  document = state.app.document
  state.file.save_for_good(path, document.plan.value) catch e {
    Console.print(json.encode(document.plan.value))
    fail Failure { message: "can't save the plan, so it's printed above: {e}" }
  }

  if ending is :interrupted { return 130 }  // as a shell reports Ctrl-C
  Console.print(report.text(document.plan.value, document.checked.value))
  0
}

// Prints the report of the plan with moves that finish it, or why there are none, and returns the
// exit code.
fn print_way(plan: Plan) -> u8 {
  way = search.find(plan) catch refusal {
    Console.print(refusal.message)
    return if refusal is :already_on_lot { 0 } else { 1 }
  }

  Console.print("{report.text(way.plan, way.checked)}\n\n{way.message()} The file is unchanged.")
  0
}

// Takes over the terminal, runs the view until it ends, and then puts the terminal back.
fn run_on_screen(path: Path, edit state: State) -> ui.Ending {
  (ending, received) = terminal.full_screen(time_to_stop, screen => {
    with ScreenIo = screen.io(), Searcher = searcher.Job() {
      tasks.cancel_when(() => run_view(path, edit state), searcher.work)
    }
  })

  // If a signal stopped the program, it exits by that signal once main has returned.
  if received is some(signal) { Signals.exit_with_signal(signal) }
  ending
}

fn run_view(path: Path, edit state: State) -> ui.Ending {
  options = ui.Options { uses_mouse: false, uses_alt: false, redraw_on: searcher.changed }
  ui.run(edit state, options, (edit current, edit provider) => with ui.View = edit provider {
    view.handle_keys(edit current.app)

    // Drawing can be slow, above all on the Report tab, so the save comes first.
    autosave(path, edit current)
    view.draw(edit current.app)
  })
}

// A change is saved at once. A save that fails is tried again, and the screen says so until one
// works.
fn autosave(path: Path, edit state: State) {
  // Whatever comes next may be slow, so by then the plan is saved or there's a warning.
  claim state.file.saved == state.app.document.plan.value or not state.app.save_problem.is_empty()

  plan = state.app.document.plan
  if state.file.holds(plan.value) {
    state.app.save_problem.clear()
  } else if state.app.save_problem.is_empty() or ui.every("retry", retry_interval) {
    state.file.save(path, plan.value) catch e { state.app.save_problem = "NOT SAVED: {e}" }
  }
}
