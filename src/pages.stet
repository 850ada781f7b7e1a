// The tabs that are just text to read: the report and the help.
import extra/term_ui as ui
import extra/tui { Run, Style }
import ./app { App }
import ./raster { Ink }
import ./wrap

pub const help = "↑↓ scroll"

const guide = """
  Draw the park, enter the rig's measurements, and then lay the truck's path.
  Changes are saved as you go, and the report is printed when you quit.

  Everywhere
    1 to 5       change tabs           s          step by 5, 1 or 0.1
    + - z        zoom in, out, to fit  u U        undo, redo
    Shift-arrow  scroll the map        q          quit

  Park
    arrows       move the cursor       Tab , .    select another thing
    l h t f      begin a lane, a home, a tree or a fence at the cursor
    o            draw the lot again    [ ]        narrower, wider
    m e          move all of it, an end
    Enter Esc    put it down, cancel   n x        name it, delete it
    r            mark it as fixed or removable

  Path
    f r          add a forward or a reverse move after this one
    up down      longer, shorter       Tab , .    select another move
    left right   turn the wheels       0          straighten the wheels
    g            swap forward and reverse
    x            delete the move       Space Esc  play or pause, stop
    a            find moves onto the lot, in place of all after this one
    On Start, the arrows slide the truck, and [ and ] turn it.

  Finding moves
    a keeps the start and the moves through the selected one. Esc gives up,
    and one u brings back the old path. It adds 12 moves at most, keeps the
    truck's rear axle within 10 ft of a lane or the lot, and doesn't leave the
    truck shut in behind the home. It prefers fewer things to take down, then
    a foot of room from what's fixed, then fewer moves. It may miss the best
    way, or every way. To search without the screen, run movein FILE --find.

  The map
  """

const legend: List<(Ink, Text)> = [
  (:rig, "the rig, at the end of the selected move"),
  (:current_move, "the truck's track in that move"),
  (:forward, "its track going forward"),
  (:reverse, "its track in reverse"),
  (:lot, "the vacant lot"),
  (:home, "a fixed home or fence"),
  (:tree, "a fixed tree"),
  (:removable, "something removable"),
  (:take_down, "something that has to come down"),
  (:hit, "something fixed that's hit, or a rig that has jackknifed"),
]

pub fn show_report(edit app: App) {
  // A report can be slow to make, so a warning that a change isn't saved gets a frame before it.
  is_warning_due = not app.save_problem.is_empty() and not app.document.has_report()
  if is_warning_due and not ui.after("warning", 1ms) { return ui.spacer() }

  report = app.document.report()
  ui.scroll("report", () => paragraphs(report.value))
}

pub fn show_guide() {
  ui.scroll("guide", () => {
    paragraphs(guide)
    ui.label("  ⢕⢕ ground that the rig sweeps")
    for (ink, meaning) in legend {
      ui.styled_text([
        Run { text: "  ⠶⠶ ", style: Style { color: ink.color } },
        Run { text: meaning },
      ])
    }
  })
}

// Lines that aren't indented are headings.
fn paragraphs(text: Str) {
  ui.with_size(
    height: :fit,
    (columns, _) => for line in text.lines() {
      ui.text(wrap.rows(line, columns).join("\n"), style: Style { bold: not line.starts_with(" ") })
    },
  )
}
