// A Session runs the view with no terminal.
import ./plan { Plan }

const up = "\x1b[A"
const down = "\x1b[B"
const right = "\x1b[C"
const left = "\x1b[D"

// Types the keys, and returns the text on the screen.
fn press(edit app: App, keys: Str) -> Text {
  var session = ui.Session.new((80, 24))
  session.send_keys(keys, uses_alt: false)
  session.render((edit provider) => with ui.View = edit provider { show(edit app) }).text()
}

test "the arrows choose a measurement and adjust it by the step" {
  var app = App(Plan.blank())
  screen = press(edit app, "{down}{down}{up}{left}s{right}s{right}")
  expect app.plan().rig.home_width == 12.1 and screen.contains("12.1 ft")
}

test "a measurement that's out of range is refused, with a notice until the next key" {
  var app = App(Plan.blank())
  expect press(edit app, "{down}{left.repeat(3)}").contains("out of range")
  expect app.plan().rig.home_width == 6
  expect not press(edit app, "s").contains("out of range")
}
