// A Session runs the view with no terminal.
import extra/tui
import ./arrows { down, left, right, shift_right, up }
import ./park { Obstacle }
import ./parks { fence, first_moves, forward, open_park, plain_park, shorter_home, strip }
import ./path { Move }
import ./plan { Plan }
import ./review { review }
import ./rig { Rig }
import ./sample
import ./search
import ./searcher { Searcher }
import ./units { Tenths }

// There's no other thread here, so a search runs until a test hands in its ending.
with Searcher = searcher.Job()

const not_counted = "Not counting what's held"

fn render(edit session: ui.Session, edit app: App) -> tui.Frame {
  session.render((edit provider) => with ui.View = edit provider {
    handle_keys(edit app)
    draw(edit app)
  })
}

// Types the keys, and returns the text on the screen.
fn press(edit app: App, keys: Str, columns: Size = 80) -> Text {
  var session = ui.Session.new((columns, 24))
  session.send_keys(keys, uses_alt: false)
  render(edit session, edit app).text()
}

test "the arrows choose a measurement and adjust it by the step" {
  var app = App(Plan.blank())
  screen = press(edit app, "2{down}{down}{up}{left}s{right}s{right}")
  expect app.plan().rig.home_width == 12.1 and screen.contains("12.1 ft")
}

test "a measurement that's out of range is refused, with a notice until the next key" {
  var app = App(Plan.blank())
  expect press(edit app, "2{down}{left.repeat(3)}").contains("out of range")
  expect app.plan().rig.home_width == 6
  expect not press(edit app, "s").contains("out of range")
}

test "Up goes round to the steering lock, which stops at 55°, and one u takes all of that back" {
  var app = App(sample.plan())
  expect press(edit app, "2{up}{right.repeat(3)}").contains("55°") and app.setting is :steering_lock
  expect press(edit app, right).contains("That's out of range. Press s to change the step.")
  expect app.plan().rig.steering_lock == 55
  expect press(edit app, "u").contains("40°") and app.plan() == sample.plan()
}

test "a path is laid out of forward and reverse arcs" {
  var app = App(Plan.blank())
  screen = press(edit app, "3f{up}{up}{left}{left}r{down}s{right}")
  expect app.plan().moves == [
    Move { gear: :forward, distance: 30, steering: 10 },
    Move { gear: :reverse, distance: 15, steering: -1 },
  ]
  expect screen.contains("1 Fwd 30 ft, 10° left") and screen.contains("2 Rev 15 ft, 1° right")
}

test "an earlier move can be straightened, reversed, followed by a new one and deleted" {
  var app = App(Plan.blank())
  _ = press(edit app, "3f{left}f{up}\x1b[Z0g")
  expect app.plan().moves
    == [Move { gear: :reverse, distance: 20 }, Move { gear: :forward, distance: 25 }]
  _ = press(edit app, "f{down},x")
  expect app.plan().moves.map(move => move.distance) == [15.0, 25.0] and app.move == 0
}

test "the start slides and turns, and can't be deleted" {
  var app = App(sample.plan())
  screen = press(edit app, "\t{right}{up}{up}[xg")
  expect screen.contains("Truck at (5, -60)") and screen.contains("Truck heading 355°")
  expect app.plan().moves == sample.plan().moves
}

test "the verdict follows each key, and marks the move that's at fault" {
  var app = App(sample.plan())
  expect press(edit app, "").contains("PASSES  Take down 2: Corner fence, No. 13's front fence")
  screen = press(edit app, up.repeat(5))
  expect screen.contains("FAILS  The home ends with a corner")
  expect press(edit app, right.repeat(4)).contains("!6 Rev 60 ft, 16° right")
}

test "the verdict gives the first problem and counts the rest, and each one's move is marked" {
  var app = App(Plan { ..sample.plan(), rig: Rig { hitch_limit: 59, steering_lock: 24 } })
  screen = press(edit app, "")
  line = screen.lines().first_where(each => each.contains("FAILS")) else panic("it fails")
  expect line.starts_with(" FAILS  In move 2, the hitch is bent 59.1°, past its limit of 59° ")
  expect line.ends_with(" +2 more")
  expect screen.contains("!2 Fwd") and screen.contains("!3 Fwd") and screen.contains("!4 Rev")
  expect screen.count("!") == 3
}

test "the map zooms and scrolls, z brings it back, and none of that is a change to undo" {
  (keys, feet) = each(("+++", 20), ("===", 20), ("--", 200), (shift_right, 50))
  var app = App(sample.plan())
  first = press(edit app, "")
  moved = press(edit app, keys)
  expect first.contains("┤ 50 ft") and moved.contains("┤ {feet} ft") and moved != first
  expect press(edit app, "z") == first
  expect press(edit app, "u").contains("There's nothing to undo.")
}

test "the list and the map follow a long path" {
  var app = App(Plan.blank())
  expect press(edit app, "3" + "f".repeat(40)).contains("40 Fwd 20 ft, straight")
  expect (app.camera.center.x - 800.0).abs() < app.camera.span.x / 2.0
}

// A turn at 30° left and then a straight pull, in an empty park, with the turn selected.
fn turning(tongue: Tenths, distance: Tenths) -> App {
  plan = open_park(Rig { tongue }, [forward(distance, 30), forward(100)])
  App { ..App(plan), move: 1 }
}

test "the screen says that the truck meets the home, and marks the first move in which it does" {
  var app = turning(tongue: 3, distance: 30)
  screen = press(edit app, "")
  expect screen.contains("FAILS  In move 1, the truck meets the home, as it does once the hitch")
  expect screen.contains("!1 Fwd 30 ft") and screen.contains(" 2 Fwd 100 ft")
}

// The Path tab's line about the hitch, and whether it's red.
fn hitch_line(take app: App) -> (Text, Bool) {
  var session = ui.Session.new((80, 24))
  frame = render(edit session, edit app)
  runs = frame.runs().flat_map(row => row.filter(run => run.text.contains("Hitch ")))
  [run] = runs else panic("there's one line about the hitch")
  (Text(run.text.trim()), run.style.color is :red)
}

test "the Path tab gives the meeting angle in place of a hitch limit that's greater" {
  expect hitch_line(turning(tongue: 3, distance: 20.5)) == ("Hitch 46.1° of 46.4°", false)
  expect hitch_line(turning(tongue: 3, distance: 21)) == ("Hitch 47.1° of 46.4°", true)
}

test "the Path tab gives the hitch limit if the meeting angle is greater, or there's none" {
  expect hitch_line(turning(tongue: 4, distance: 30)) == ("Hitch 63.2° of 70°", false)
  expect hitch_line(turning(tongue: 4, distance: 35)) == ("Hitch 71.5° of 70°", true)
  expect hitch_line(turning(tongue: 30, distance: 30)).0.ends_with(" of 70°")
}

test "the hitch is red just when the plan fails, however near it is to the meeting angle" {
  tongue = Tenths.units(each(10..40))
  var distance: Tenths = 1
  while turning(tongue, distance + 0.1).checked().passes() { distance += 0.1 }
  expect not hitch_line(turning(tongue, distance)).1
  expect hitch_line(turning(tongue, distance + 0.1)).1
}

test "lanes, homes, trees, fences and the lot are drawn from the cursor" {
  var app = App(Plan.blank())
  _ = press(edit app, "l{right}{right}\r{up}h{up}{up}]\rt\rf{left}\rf{left}\ro{down}[\r")
  park = app.plan().park
  expect park.lanes == [strip(0, 0, 10, 0, 24)] and park.lot == strip(0, 15, 0, 10, 30)
  expect park.obstacles == [
    Obstacle { name: "Home 1", kind: :home, strip: strip(10, 5, 10, 15, 19), is_removable: false },
    Obstacle { name: "Tree 1", kind: :tree, strip: strip(10, 15, 10, 15, 6), is_removable: false },
    Obstacle {
      name: "Fence 1",
      kind: :fence,
      strip: strip(10, 15, 5, 15, 0.5),
      is_removable: true,
    },
    Obstacle { name: "Fence 2", kind: :fence, strip: strip(5, 15, 0, 15, 0.5), is_removable: true },
  ]
}

test "a drawing shows its length, can be canceled, and needs a length unless it's a tree" {
  var app = App(Plan.blank())
  expect press(edit app, "h\r").contains("Move the cursor")
  expect press(edit app, "{right.repeat(3)}{up.repeat(4)}").contains("25 ft long")
  _ = press(edit app, "\x1b")
  expect app.draft is none and app.plan() == Plan.blank()
}

test "the cursor selects what it's over, and Tab goes through everything" {
  var app = App(sample.plan())
  _ = press(edit app, "1{up}")
  expect app.selected == :lane(0)
  expect press(edit app, right.repeat(3)).contains("Corner fence\n")
  _ = press(edit app, "\t\t\t")
  expect app.selected == :lot and app.cursor == app.plan().park.lot.from
}

test "the Park tab says whether the selected thing is missed, comes down or is clear" {
  var app = App(sample.plan())
  oak = press(edit app, "1{"\t".repeat(8)}")
  expect oak.contains("Old oak\n") and oak.contains("Fixed, missed by 1.6 ft")

  // The verdict names this fence too, but not at the end of a row.
  corner = press(edit app, "\t\t\t")
  expect corner.contains("Corner fence\n") and corner.contains("Removable, and comes down")
  back = press(edit app, "\t\t")
  expect back.contains("Back fence\n") and back.contains("Removable, and clear")
}

test "a thing is moved whole or by either end, and only once it's put down" {
  var app = App(Plan.blank())
  _ = press(edit app, "f{right}{right}\rm{up}")
  expect app.plan().park.obstacles[0].strip == strip(0, 0, 10, 0, 0.5)
  _ = press(edit app, "\re{right}e{down}s]\r")
  expect app.plan().park.obstacles[0].strip == strip(0, 0, 15, 5, 1.5)
}

test "the verdict says that it doesn't count a tree that's being widened" {
  // The old oak is missed by 1.6 ft, so it's in the way once it's 5 ft wider.
  var app = App(sample.plan())
  screen = press(edit app, "1{"\t".repeat(8)}]")
  expect screen.contains("Old oak") and screen.contains("15 ft wide")
  expect screen.contains(" PASSES ") and screen.contains(not_counted)
  entered = press(edit app, "\r")
  expect entered.contains("FAILS  Old oak is hit") and not entered.contains(not_counted)
}

test "making a touched fence fixed fails the plan, and deleting it mends that" {
  var app = App(sample.plan())
  screen = press(edit app, "1{right.repeat(3)}r")
  expect screen.contains("FAILS  Corner fence is hit by") and screen.contains("Fixed, and HIT")
  expect press(edit app, "x").contains("PASSES  Take down 1: No. 13's front fence")
}

test "deleting something leaves everything else, and undo brings it back" {
  var app = App(sample.plan()), expected = sample.plan()
  things = expected.park.things()
  position = each(0..things.size)
  match things[position] {
    :obstacle(index) => _ = expected.park.obstacles.remove(index)
    :lane(index) => _ = expected.park.lanes.remove(index)
    :lot => {}
  }

  _ = press(edit app, "1{"\t".repeat(position + 1)}x")
  expect app.plan() == expected
  _ = press(edit app, "u")
  expect app.plan() == sample.plan()
}

test "the verdict names everything that has to come down" {
  var plan = Plan.blank()
  plan.park.lot = strip(-90, 0, 0, 0, 20)
  var app = App(plan)

  // Each tree is drawn under the truck, and marked as removable.
  screen = press(edit app, "t\rr".repeat(3))
  expect screen.contains("PASSES  Take down 3: Tree 1, Tree 2, Tree 3")
}

test "the lot can't be deleted, and a key that needs a selection says so" {
  var app = App(Plan.blank())
  expect press(edit app, each("x", "m", "e", "r", "n", "]")).contains("First put the cursor on")
  expect press(edit app, "\tx").contains("A plan needs its lot") and app.plan() == Plan.blank()
}

test "a name may hold the letters that are keys, and can't be blank" {
  var app = App(Plan.blank())
  expect press(edit app, "t\rn \r").contains("Type a name")
  _ = press(edit app, "quince 1 \r")
  expect app.plan().park.obstacles[0].name == "quince 1" and app.typed_name is none
  _ = press(edit app, "nash\x1b")
  expect app.plan().park.obstacles[0].name == "quince 1" and app.typed_name is none
}

test "undo takes back a run of one adjustment at once, and redo brings it back" {
  var app = App(Plan.blank())
  _ = press(edit app, "3f{up}{up}{left}{left}u")
  expect app.plan().moves == [Move { gear: :forward, distance: 30 }]
  expect press(edit app, "uuu").contains("nothing to undo") and app.plan() == Plan.blank()
  _ = press(edit app, "UUU")
  expect app.plan().moves == [Move { gear: :forward, distance: 30, steering: 10 }]
  expect press(edit app, "ufU").contains("nothing to redo")
}

test "an adjustment after an undo can be undone too" {
  var app = App(Plan.blank())
  _ = press(edit app, "3f{up}u{up}u")
  expect app.plan().moves == [Move { gear: :forward, distance: 20 }]
}

test "u takes back a new move, though something is still held on the Park tab" {
  var app = App(Plan.blank())
  _ = press(edit app, "h{right}3fu")
  expect app.plan() == Plan.blank()
}

const all_keys: List<Text> = [up, down, left, right, "\r", "\t", "\x1b[1;2A", "\x1b[1;2D", "\x1b"]
  + " 12345,[]0efghlmnorstuUxz+-".char_list().map(char => "{char}")

// Random keys mostly undo each other, so each is pressed up to three times.
fn press_at_random(edit app: App, presses: [(u8, u8)]) {
  for (key, times) in presses {
    for _ in 0..=times % 3 { _ = press(edit app, all_keys[Int(key) % all_keys.size]) }
    if app.playback is not none { _ = watch(edit app, 3) }
  }
}

test "whatever is typed, the verdict is the plan's, and undo gets the first plan back" (
  presses: List<(u8, u8)>,
  is_blank: Bool,
) {
  first = if is_blank { Plan.blank() } else { sample.plan() }
  var app = App(first)
  press_at_random(edit app, presses.first_items(40))
  screen = press(edit app, "\x1b")
  expect screen.contains(" PASSES ") == review(app.plan()).passes()
  var uncached = App { ..app, map_cache: map.Cache.new() }
  expect press(edit uncached, "") == screen
  expect screen.contains(" FAILS ") != review(app.plan()).passes()
  last = copy app.plan()
  var undone = 0
  while app.document.undo() { undone += 1 }
  expect app.plan() == first
  for _ in 0..undone { expect app.document.redo() }
  expect app.plan() == last
}

// Selects something in the sample, begins a change with one of the Park tab's keys, and goes on at
// random. It closes the dialog for a name, if that's open.
fn partway_through_drawing(thing: u8, tool: u8, presses: [(u8, u8)]) -> App {
  var app = App(sample.plan())
  tools = "lhtfome[]".char_list()
  _ = press(edit app, "1{"\t".repeat(1 + Int(thing) % 16)}{tools[Int(tool) % tools.size]}{up}")
  press_at_random(edit app, presses.first_items(6))
  if app.typed_name is not none { _ = press(edit app, "\x1b") }
  app
}

test "on any tab, a verdict with no warning is for all that's been drawn" (
  thing: u8,
  tool: u8,
  presses: List<(u8, u8)>,
  tab: Tab,
) {
  var app = partway_through_drawing(thing, tool, presses)
  screen = press(edit app, "{tab.key}")
  judged = copy app.plan()
  _ = press(edit app, "1\r")
  expect app.plan() == judged or screen.contains(not_counted)
  expect not press(edit app, "\x1b").contains(not_counted)
}

test "u takes back the last thing that was done, whatever was left unfinished before it" (
  thing: u8,
  tool: u8,
  presses: List<(u8, u8)>,
  change: u8,
) {
  var app = partway_through_drawing(thing, tool, presses)
  before = copy app.plan()
  changes: List<Text> = ["3f", "3r", "1\x1bt\r", "1\x1bf{up}"]
  _ = press(edit app, changes[Int(change) % changes.size])
  expect app.plan() != before or app.draft is not none
  _ = press(edit app, "u")
  expect app.plan() == before and app.draft is none
}

test "a screen of any size can be drawn" (columns: u8, rows: u8) {
  var app = App(sample.plan()), session = ui.Session.new((Int(columns), Int(rows)))
  for tab in Tab.all {
    app.tab = tab
    frame = render(edit session, edit app)
    if columns >= 40 and rows >= 12 { expect frame.text().contains("PASSES") }
  }
}

// Lets this many frames of playback go by, and returns the text on the screen.
fn watch(edit app: App, frames: Int) -> Text {
  var session = ui.Session.new((80, 24)), screen = ""
  for _ in 0..=frames {
    screen = render(edit session, edit app).text()
    session.advance(50ms)
  }

  screen
}

test "Space drives the rig along the path, pauses it, and ends at the last move" {
  var app = App(Plan.blank())
  _ = press(edit app, "3fr{down} ")
  expect watch(edit app, 4).contains("Truck at (10, 0)")
  _ = press(edit app, " ")
  expect watch(edit app, 4).contains("Truck at (10, 0)")
  _ = press(edit app, " ")
  expect watch(edit app, 5).contains("Truck at (17.5, 0)") and app.move == 2
  expect watch(edit app, 20).contains("Truck at (5, 0)") and app.playback is none
}

test "shortening a move ends the playback" {
  var app = App(Plan.blank())
  _ = press(edit app, "3f ")
  _ = watch(edit app, 7)
  expect press(edit app, down).contains("Truck at (15, 0)") and app.playback is none
}

test "the report and the help can be read to their ends" {
  var app = App(sample.plan())
  expect press(edit app, "4").contains("THE PLAN PASSES")
  expect press(edit app, down.repeat(20)).contains("25.2 ft  No. 13's front fence")
  expect press(edit app, "?{down.repeat(30)}").contains("a rig that has jackknifed")
  expect app.plan() == sample.plan()
}

test "the Report tab gives the stretch of each fence, and wraps a line that doesn't fit" {
  var app = App(sample.plan())
  expect press(edit app, "4{down.repeat(20)}", columns: 90)
    .contains("\n  Corner fence, 0 to 30 ft from (16, -18) toward (16, -70), before move 2")
  expect press(edit app, down.repeat(20), columns: 90)
    .contains("\n  No. 13's front fence, 0 to 27 ft from (140, 17) toward (190, 17), before move 5")
  expect press(edit app, down.repeat(20)).contains("toward (190, 17), before\n      move 5\n")
}

fn indent_of(row: Str) -> Int { row.size - row.trim_start().size }

fn is_number(word: Str) -> Bool { word.trim_chars(ascii_set("(),.")).to_float() is not none }

// Holds the Report tab's rows to the printed report. The screen is `rows` high, and shows its top.
fn check_report_rows(plan: Plan, columns: Size, rows: Size) {
  var app = App { ..App(plan), tab: :report }, session = ui.Session.new((columns, rows))
  screen = render(edit session, edit app).text()
  shown = screen.lines()[1..rows - 3].map(row => Text(row.trim_suffix("┃").trim_end()))
  var at = 0
  for line in report.text(plan, review(plan)).lines() {
    first = shown.get(at) else return
    expect indent_of(first) == indent_of(line)
    expect first == line or tui.display_width(line) >= columns
    var so_far = first.replace(" ", "")
    at += 1

    // Each row goes on from the last, until nothing of the line is left.
    while so_far != line.replace(" ", "") {
      row = shown.get(at) else return
      so_far.add(row.replace(" ", ""))
      expect line.replace(" ", "").starts_with(so_far) and indent_of(row) > indent_of(first)
      (ending, beginning) = (shown[at - 1].words().last() else "", row.words().first() else "")
      expect not (ending.lower_ascii() == "move" and is_number(beginning))
      expect not (is_number(ending) and beginning.trim_chars(ascii_set("),.")) == "ft")

      // A word is only cut if it's too long for a row.
      expect line.words().has(ending) or line.words().any(word => tui.display_width(word) > 25)
      at += 1
    }
  }
}

test "the Report tab indents the rest of a line, and keeps each number with its word" {
  var failing = sample.plan()
  (failing.rig.hitch_limit, failing.rig.steering_lock, failing.park.lot.width) = (59, 24, 15)
  failing.park.obstacles[10].is_removable = false

  // The scroll bar takes a column of the shorter screen.
  check_report_rows(each(sample.plan(), failing), each(40..=105), rows: each(40, 120))
}

test "the Report tab breaks its lines well at 80 columns, whatever a fence is named" (
  words: List<u8>,
) {
  choices: List<Text> = [
    "a",
    "fence",
    "Move 3",
    "6 ft",
    " ",
    "生垣",
    "🌳",
    "é".repeat(90),
    "垣".repeat(50),
  ]
  name = words.first_items(30).map(word => choices[Int(word) % choices.size]).join(" ")
  var plan = sample.plan()
  plan.park.obstacles[11].name = "Gate {name}."
  check_report_rows(plan, 80, rows: 200)
}

test "the Report tab follows a change, an undo and a redo" {
  var app = App(sample.plan())
  expect press(edit app, "4").contains("A 16 by 76 ft home")
  expect press(edit app, "2{right}4").contains("A 16 by 81 ft home")
  expect press(edit app, "u").contains("A 16 by 76 ft home")
  expect press(edit app, "U").contains("A 16 by 81 ft home")
}

// Does what the other thread does in the program.
fn search_to_the_end() {
  if Searcher.unfinished() is some(begun) { Searcher.hand_in(:finished(begun.finished())) }
}

// Lets a search run to its end, and returns the text on the screen.
fn finish_search(edit app: App) -> Text {
  expect watch(edit app, 10).contains("Searching") == (app.search is not none)
  search_to_the_end()
  screen = watch(edit app, 10)
  expect not screen.contains("Searching")
  screen
}

test "a replaces the moves after the selected one, and one u brings them all back" {
  set_time_limit(120s)
  var app = App(shorter_home())
  expect press(edit app, ",,,").contains("FAILS  No. 13 is hit by the rear overhang")
  expect press(edit app, "a").contains("Searching") and app.plan() == shorter_home()
  screen = finish_search(edit app)
  found = copy app.plan()
  expect screen.contains(" PASSES ") and screen.contains("Found {found.moves.size - 3} moves.")
  expect first_moves(found, 3) == first_moves(shorter_home(), 3) and app.move == found.moves.size
  expect app.checked().take_down.size <= 2
  expect press(edit app, "u").contains(" FAILS ") and app.plan() == shorter_home()
  expect press(edit app, "U").contains(" PASSES ") and app.plan() == found
}

test "a on Start finds the same moves as --find, whatever moves it replaces" {
  set_time_limit(120s)
  var app = App(sample.plan())
  _ = press(edit app, "\ta")
  _ = finish_search(edit app)
  expect app.plan() == search.find(first_moves(sample.plan(), 0)).plan
}

test "a search that finds the very moves that were there leaves nothing new to undo" {
  set_time_limit(120s)
  var app = App(sample.plan())
  _ = press(edit app, "\ta")
  expect finish_search(edit app).contains("Found 4 moves.")
  found = copy app.plan()
  _ = press(edit app, "\ta")
  expect finish_search(edit app).contains("Found 4 moves.") and app.plan() == found
  _ = press(edit app, "u")
  expect app.plan() == sample.plan()
  expect press(edit app, "u").contains("There's nothing to undo.")
}

test "a search that can't says why in full, and leaves the plan, the selection and undo alone" {
  var long = sample.plan(), no_lane = sample.plan(), small_lot = sample.plan()
  long.rig.home_length = 80
  no_lane.park.lanes = []
  small_lot.park.lot.width = 15
  (plan, move, message) = each(
    (long, 3, "Fix the path up to here first."),
    (
      Plan { ..sample.plan(), moves: sample.plan().moves.first_items(6) + [parks.back(500)] },
      6,
      "The home is already on its lot.",
    ),
    (no_lane, 3, "Draw a lane to the truck first."),
    (small_lot, 3, "No way found. There may still be one."),
  )
  var app = App { ..App(plan), move }
  _ = press(edit app, "a")
  expect finish_search(edit app).contains(message) and app.plan() == plan and app.move == move
  expect press(edit app, "u").contains("nothing to undo")
}

test "while it searches other keys are ignored, and Esc gives up and changes nothing" (
  keys: List<u8>,
  has_begun: Bool,
) {
  var app = App(plain_park([fence(-400, 400)]))
  before = press(edit app, "3ffu")
  plan = copy app.plan()
  _ = press(edit app, "a")
  if has_begun { _ = watch(edit app, 2) }
  others = all_keys.filter(key => key != "\x1b") + ["a", "?"]
  for key in keys.first_items(20) {
    expect press(edit app, others[Int(key) % others.size]).contains("Searching")
  }

  expect press(edit app, "\x1b") == before and watch(edit app, 5) == before and app.plan() == plan
  _ = press(edit app, "U")
  expect app.plan().moves.size == 2
}

// A slow link or a busy machine can bring two keys together, however far apart they were pressed.
test "Esc gives up a search whatever key arrives with it, and that key does what it always does" {
  key = "{Char(u8(each(0..128)))}"
  var app = App(plain_park()), expected = App(plain_park())
  expect press(edit app, "3a").contains("Searching")
  _ = press(edit expected, "3")
  expect press(edit app, "\x1b{key}") == press(edit expected, key)
  expect app.plan() == expected.plan()
}

test "an Esc that's read just after the last step of a search still gives it up" {
  set_time_limit(120s)
  var app = App(plain_park())
  _ = press(edit app, "3a")
  search_to_the_end()
  expect watch(edit app, 1).contains("Searching")
  _ = press(edit app, "\x1b")
  expect app.search is none and app.plan() == plain_park()
}

test "a search that panics says so, and changes nothing" {
  var app = App(plain_park())
  _ = press(edit app, "3a")
  Searcher.hand_in(:panicked(Searcher.unfinished() else panic("a search has begun")))
  expect watch(edit app, 5).contains("The search broke down") and app.plan() == plain_park()
}

test "a stops a playback, and does nothing on another tab" {
  var app = App(sample.plan())
  _ = press(edit app, "{each(1, 2, 4, 5)}a")
  expect app.search is none
  expect press(edit app, "3 a").contains("Searching") and app.playback is none
}

test "the Path tab's hints and Help tell of the search, whole at 80 columns" {
  var app = App(sample.plan())
  screen = press(edit app, "ss")
  expect screen.contains("a find the later moves") and screen.contains("q quit")
  expect screen.contains("Space play")
  expect press(edit app, "?{down.repeat(18)}").contains("run movein FILE --find.")
}
