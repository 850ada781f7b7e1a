// Reading keys, and listing them.
import extra/term_ui as ui
import extra/tui { Mods, Run, Style }

pub fn typed(char: Char) -> Bool { ui.is_pressed(:char(char)) }

// Returns the direction of the arrow that was pressed, as steps east and north.
pub fn arrow(mods: Mods = :plain) -> (Int, Int)? {
  var pressed: (Int, Int)? = none
  if ui.is_pressed(:left, mods: mods) { pressed = (-1, 0) }
  if ui.is_pressed(:right, mods: mods) { pressed = (1, 0) }
  if ui.is_pressed(:up, mods: mods) { pressed = (0, 1) }
  if ui.is_pressed(:down, mods: mods) { pressed = (0, -1) }
  pressed
}

// Shows a line such as "x delete|q quit", in which each entry's first word is its key.
pub fn show_help(entries: Str) {
  var runs = List<Run>()
  for entry in entries.split('|') {
    (key, action) = entry.cut(' ')
    runs.push(Run { text: key, style: Style { color: :cyan, bold: true } })
    runs.push(Run { text: " {action else ""}  " })
  }

  ui.styled_text(runs, wraps: false)
}
