// The layout of the screen, and the keys that work on every tab.
import extra/term_ui as ui
import extra/tui { Style }
import ./app { App, Tab }
import ./controls
import ./map { Overlay }
import ./pages
import ./park_tab
import ./path_tab
import ./report
import ./rig_tab
import ./searching
import ./units { brief }

const sidebar_width = 29
const zoom_factor = 1.5

pub fn handle_keys(edit app: App) {
  searching.follow(edit app)

  // Each call of this costs a pass of the view for every key, so there's only one.
  ui.intercept_keys(event => {
    app.notice.clear()
    searching.intercept(edit app, event)
  })

  shared_keys(edit app)
  match app.tab {
    :park => park_tab.handle_keys(edit app)
    :rig => rig_tab.handle_keys(edit app)
    :path => path_tab.handle_keys(edit app)
    :report | :help => {}
  }
}

pub fn draw(edit app: App) {
  tab_bar(app)
  match app.tab {
    :park => beside_map(edit app, shown => park_tab.show(shown))
    :rig => beside_map(edit app, shown => rig_tab.show(shown))
    :path => beside_map(edit app, shown => path_tab.show(shown))
    :report => pages.show_report(edit app)
    :help => pages.show_guide()
  }

  verdict(app)
  help(app)
  park_tab.name_dialog(edit app)
}

fn shared_keys(edit app: App) {
  for tab in Tab.all {
    if controls.typed(tab.key) { app.open(tab) }
  }

  if controls.typed('?') { app.open(:help) }
  if controls.typed('s') { app.step = app.step.next }
  if controls.typed('+') or controls.typed('=') { app.zoom(1.0 / zoom_factor) }
  if controls.typed('-') { app.zoom(zoom_factor) }
  if controls.typed('z') { app.show_everything() }
  if controls.arrow(:shift) is some((east, north)) { app.camera.scroll(east, north) }
  if controls.typed('u') { app.undo() }
  if controls.typed('U') { app.redo() }
  if controls.typed('q') { ui.quit() }
}

fn tab_bar(app: App) {
  ui.row(
    () => for tab in Tab.all {
      ui.label(" {tab.key} {tab.title} ", style: Style {
        reverse: tab == app.tab,
        bold: tab == app.tab,
      })
    }
  )
}

fn beside_map(edit app: App, sidebar: fn(App)) {
  ui.row(height: :fill, gap: 1, () => {
    ui.canvas(
      (edit frame) => app.map_cache.draw(edit frame, app.document, app.camera, overlay(app))
    )
    ui.column(width: :fixed(sidebar_width), () => sidebar(app))
  })
}

fn overlay(app: App) -> Overlay {
  at_rest = Overlay { move: app.move, rolled: app.rolled() }
  if app.tab is not :park { return at_rest }
  Overlay { ..at_rest, selection: app.highlighted(), cursor: app.cursor.vector() }
}

fn verdict(app: App) {
  problems = report.problems(app.plan(), app.checked())
  ui.row(gap: 1, () => {
    if problems.first() is some(first) {
      ui.label(" FAILS ", style: Style { color: :red, reverse: true, bold: true })
      ui.label(first, width: :fill)
      if problems.size > 1 { ui.label("+{problems.size - 1} more") }
    } else {
      ui.label(" PASSES ", style: Style { color: :green, reverse: true, bold: true })
      names = app.checked().take_down.map(index => Text(app.plan().park.obstacles[index].name))
      ui.label(
        if names.is_empty() {
          "Nothing has to come down"
        } else {
          "Take down {names.size}: {names.join(", ")}"
        },
        width: :fill,
      )
    }

    if app.draft is not none {
      ui.label("Not counting what's held", style: Style { color: :yellow, bold: true })
    }
  })
}

fn help(app: App) {
  if app.search is not none {
    ui.label("Searching for moves onto the lot…", style: Style { color: :yellow, bold: true })
  } else if app.notice.is_empty() {
    controls.show_help(match app.tab {
      :park => park_tab.help(app)
      :rig => rig_tab.help
      :path => path_tab.help(app)
      :report | :help => pages.help
    })
  } else {
    ui.label(app.notice, style: Style { color: :yellow, bold: true })
  }

  if app.save_problem.is_empty() {
    controls.show_help(other_keys(app))
  } else {
    ui.label(app.save_problem, style: Style { color: :red, bold: true })
  }
}

// The Path tab's own line of hints is full, so its last one goes here.
fn other_keys(app: App) -> Text {
  if app.search is not none { return "Esc give up|q quit" }
  shared = "s step {brief(app.step.amount)}|+- zoom|z fit|u undo|? help|q quit"
  if app.tab is :path { "a find the later moves|{shared}" } else { shared }
}
