// The keys and widgets that several tabs use.
import extra/term_ui as ui
import extra/tui { Mods, Run, Style }

pub fn typed(char: Char) -> Bool { ui.is_pressed(:char(char)) }

// Returns the direction of the arrow that was pressed, as steps east and north.
pub fn arrow(mods: Mods = :plain) -> (Int, Int)? {
  var pressed: (Int, Int)? = none
  if ui.is_pressed(:left, mods: mods) { pressed = (-1, 0) }
  if ui.is_pressed(:right, mods: mods) { pressed = (1, 0) }
  if ui.is_pressed(:up, mods: mods) { pressed = (0, 1) }
  if ui.is_pressed(:down, mods: mods) { pressed = (0, -1) }
  pressed
}

// Returns 1 for Tab or a period, and -1 for Shift-Tab or a comma.
pub fn next_or_previous() -> Int? {
  var pressed: Int? = none
  if ui.is_pressed(:tab) or typed('.') { pressed = 1 }
  if ui.is_pressed(:tab, mods: :shift) or typed(',') { pressed = -1 }
  pressed
}

// Returns -1 for [ and 1 for ].
pub fn bracket() -> Int? {
  var pressed: Int? = none
  if typed('[') { pressed = -1 }
  if typed(']') { pressed = 1 }
  pressed
}

// A list that keeps the selected row in sight. Unlike `ui.list`, it leaves the arrows alone.
pub fn selection_list(count: Size, selected: Size, row: fn(Size)) {
  ui.with_size((_, rows) => {
    first = (selected - rows / 2).clamp(0, max(count - rows, 0))
    for index in first..min(first + rows, count) { row(index) }
  })
}

// Shows a line such as "x delete|q quit", in which each entry's first word is its key.
pub fn show_help(entries: Str) {
  var runs = List<Run>()
  for entry in entries.split('|') {
    (key, action) = entry.cut(' ')
    runs.push(Run { text: key, style: Style { color: :cyan, bold: true } })
    runs.push(Run { text: " {action else ""}  " })
  }

  ui.styled_text(runs, wraps: false)
}
