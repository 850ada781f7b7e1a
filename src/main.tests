// These tests run the real main on a simulated machine, where waiting takes no time.
import tasks
import unix
import extra/tui
import server/scenarios {
  CommandResult, HostProcess, becomes_true, main_host, read_file, remove_file, run_command,
  start_command, write_file,
}
import ./arrows { down, left, right, up }
import ./parks { fence, first_moves, plain_park, shorter_home }
import ./rig
import ./review { review }

const leave_full_screen = "\x1b[?1049l"

// The keys that lengthen the home by 5 ft.
const lengthen = "2{right}"

fn screen(app: HostProcess) -> Text {
  var pane = tui.Pane.new(80, 24, 0)
  _ = pane.push(app.terminal_output().bytes)
  pane.frame(0).text()
}

// Types the keys, and waits for the screen to show the text.
fn press(app: HostProcess, keys: Str, expected: Str) {
  app.type_text(keys)
  expect becomes_true(2s, () => screen(app).contains(expected))
}

fn start(arguments: Str) -> HostProcess {
  app = start_command(arguments, has_terminal: true)
  press(app, "", "quit")
  app
}

fn saved_plan() -> Plan {
  json.decode<Plan>(read_file("park.json") else panic("nothing was saved"))
}

test "--report prints the report, and its exit code is the verdict" with scenarios {
  scenarios.run(main, autostart: false, () => {
    write_file("good.json", json.encode(sample.plan()))
    write_file("bad.json", json.encode(Plan.blank()))
    expected = report.text(sample.plan(), review(sample.plan()))
    expect run_command("good.json --report") == CommandResult { stdout: "{expected}\n" }
    failed = run_command("bad.json --report")
    expect failed.exit_code == 1 and failed.stdout.starts_with("THE PLAN FAILS")
    var crowded = sample.plan()
    crowded.park.obstacles[10].is_removable = false
    write_file("crowded.json", json.encode(crowded))
    expect run_command("crowded.json --report").exit_code == 1
    expect run_command("missing.json --report")
      == CommandResult { exit_code: 2, stderr: "movein: there's no such file\n" }
  })
}

test "--sample doesn't go with --report, and then makes no file" with scenarios {
  scenarios.run(main, autostart: false, () => {
    expect run_command("new.json --sample --report") == CommandResult {
      exit_code: 2,
      stderr: "movein: --sample and --report don't go together (see --help)\n",
    }

    expect read_file("new.json") is none
  })
}

// A plan's file, for a left turn and then a straight pull in an empty park.
fn turn_in_the_open(measurements: Str) -> Text {
  """
    \{
      "rig": \{{measurements}},
      "park": \{
        "lot": \{"from": \{"x": 0, "y": -500}, "to": \{"x": 0, "y": 500}, "width": 1000},
        "lanes": [],
        "obstacles": []
      },
      "start": \{"at": \{"x": 0, "y": 0}, "heading": 0},
      "moves": [
        \{"gear": "forward", "distance": 30, "steering": 30},
        \{"gear": "forward", "distance": 100}
      ]
    }
    """
}

test "--report exits with 1 if the truck meets the home" with scenarios {
  scenarios.run(main, autostart: false, () => {
    write_file("short.json", turn_in_the_open(`"tongue": 3`))
    write_file("usual.json", turn_in_the_open(`"tongue": 4`))
    expect run_command("short.json --report").exit_code == 1
    expect run_command("usual.json --report").exit_code == 0
  })
}

test "the report gives the measurements that a file has, and the defaults that it took"
    with scenarios {
  scenarios.run(main, autostart: false, () => {
    write_file("park.json", turn_in_the_open(`"tongue": 3.5, "wheelbase": 14.5`))
    lines = run_command("park.json --report").stdout.lines().map(line => Text(line))
    expect lines[2] == "Tongue 3.5 ft, hitch limit 70°, steering lock 40°."
    expect lines[3] == "Truck 8 ft wide, wheelbase 14.5 ft, nose 4 ft, tail 3 ft."
  })
}

test "--find prints the finished plan's report, and leaves the file alone" with scenarios {
  set_time_limit(120s)
  kept = first_moves(sample.plan(), 5)
  way = search.find(kept)
  scenarios.run(main, autostart: false, () => {
    write_file("park.json", json.encode(kept))
    expected = report.text(way.plan, review(way.plan))
    expect run_command("park.json --find")
      == CommandResult { stdout: "{expected}\n\nFound 1 move. The file is unchanged.\n" }
    expect read_file("park.json") == json.encode(kept)
  })
}

test "--find prints just the reason that it can't, and exits with 0 if there's no need"
    with scenarios {
  var long = sample.plan(), no_lane = plain_park(), astray = plain_park(), small_lot = plain_park()
  long.rig.home_length = 80
  no_lane.park.lanes = []
  astray.start.at.y = -25.1
  small_lot.park.lot.width = 15
  (plan, exit_code, message) = each(
    (long, 1, "Fix the path up to here first."),
    (sample.plan(), 0, "The home is already on its lot."),
    (no_lane, 1, "Draw a lane to the truck first."),
    (astray, 1, "Draw a lane to the truck first."),
    (small_lot, 1, "No way found. There may still be one."),
  )
  scenarios.run(main, autostart: false, () => {
    write_file("park.json", json.encode(plan))
    expect run_command("park.json --find") == CommandResult { exit_code, stdout: "{message}\n" }
    expect read_file("park.json") == json.encode(plan)
  })
}

test "--find needs a file that holds a plan, and no other option" with scenarios {
  arguments = each("missing.json", "list.json", "park.json --report", "missing.json --sample")
  scenarios.run(main, autostart: false, () => {
    write_file("park.json", json.encode(sample.plan()))
    write_file("list.json", "shopping list")
    result = run_command("{arguments} --find")
    expect result.exit_code == 2 and result.stdout.is_empty() and not result.stderr.is_empty()
    expect read_file("missing.json") is none and read_file("list.json") == "shopping list"
  })
}

test "found moves are saved, even after an undo and a redo" with scenarios {
  set_time_limit(120s)
  scenarios.run(main, autostart: false, () => {
    write_file("park.json", json.encode(shorter_home()))
    app = start("park.json")
    press(app, ",,,a", "Found")
    press(app, "u", "FAILS")
    app.type_text("Uq")
    expect app.wait_for_exit(2s) == 0 and saved_plan().moves[..3] == shorter_home().moves[..3]
    expect run_command("park.json --report").exit_code == 0
  })
}

test "Esc, q and Ctrl-C give up a search, and leave the file as it was" with scenarios {
  (keys, exit_code) = each(("\x1bq", 0), ("q", 0), ("\x03", 130))
  plan = plain_park([fence(-400, 400, is_removable: each(true, false))])
  scenarios.run(main, autostart: false, () => {
    write_file("park.json", json.encode(plan))
    app = start("park.json")
    app.type_text("3a{keys}")
    expect app.wait_for_exit(2s) == exit_code and read_file("park.json") == json.encode(plan)
    expect app.terminal_output().contains("THE PLAN FAILS") == (exit_code == 0)
  })
}

test "after a search is given up, the next one begins from the move that's selected then"
    with scenarios {
  set_time_limit(120s)
  scenarios.run(main, autostart: false, () => {
    write_file("park.json", json.encode(sample.plan()))
    app = start("park.json")
    app.type_text(",,a")
    _ = tasks.sleep(50ms)
    expect screen(app).contains("Searching")
    press(app, "\x1b.a", "Found")
    app.type_text("q")
    expect app.wait_for_exit(2s) == 0
    expect saved_plan() == search.find(first_moves(sample.plan(), 5)).plan
  })
}

const readme: Str = embed "../README.md"

test "the example in README.md runs as it's shown" with scenarios {
  set_time_limit(120s)
  scenarios.run(main, autostart: false, () => {
    app = start("park.json")
    press(app, "l{right.repeat(40)}\r", "Cursor at (200, 0)")
    press(app, "{up.repeat(4)}f{left.repeat(30)}\r", "Cursor at (50, 20)")
    press(app, "{up}{right.repeat(8)}o{up.repeat(18)}\r", "Cursor at (90, 115)")
    press(app, "{right.repeat(7)}h{down.repeat(14)}\r", "Cursor at (125, 45)")
    press(app, "2{left}{left}", "66 ft")
    press(app, "3a", "Found 3 moves.")
    app.type_text("q")
    expect app.wait_for_exit(2s) == 0

    printed = run_command("park.json --report").stdout
    expect app.terminal_output().replace("\r\n", "\n").ends_with(printed)
    expect readme.replace("\n    ", "\n").contains("prints this:\n\n{printed}\nRun ")
  })
}

test "quitting saves the plan and prints its report" with scenarios {
  scenarios.run(main, autostart: false, () => {
    app = start("park.json --sample")
    app.type_text("{lengthen}q")
    expect app.wait_for_exit(2s) == 0 and app.terminal_output().contains("A 16 by 81 ft home")
    expect saved_plan() == Plan { ..sample.plan(), rig: rig.Rig { home_length: 81 } }
    printed = app.terminal_output().replace("\r\n", "\n")
    expect printed.ends_with("{report.text(saved_plan(), review(saved_plan()))}\n")
  })
}

test "q drops what's held, so it's in neither the file nor the report" with scenarios {
  scenarios.run(main, autostart: false, () => {
    write_file("park.json", json.encode(sample.plan()))
    app = start("park.json")
    press(app, "1{"\t".repeat(8)}]", "15 ft wide")
    app.type_text("q")
    expect app.wait_for_exit(2s) == 0 and saved_plan() == sample.plan()
    printed = app.terminal_output()
    expect printed.contains("THE PLAN PASSES") and printed.contains("1.6 ft  Old oak, missed by")
  })
}

test "the stretches of the sample's fences are printed after q, and by --report" with scenarios {
  take_down = """
    Take down
      Corner fence, 0 to 30 ft from (16, -18) toward (16, -70), before move 2
      No. 13's front fence, 0 to 27 ft from (140, 17) toward (190, 17), before move 5
    """
  scenarios.run(main, autostart: false, () => {
    app = start("park.json --sample")
    app.type_text("q")
    expect app.wait_for_exit(2s) == 0
    expect app.terminal_output().replace("\r\n", "\n").contains("\n{take_down}\n\n")
    printed = run_command("park.json --report")
    expect printed.exit_code == 0 and printed.stdout.contains("\n{take_down}\n\n")
  })
}

test "Ctrl-C, SIGTERM and a hangup save the last change" with scenarios {
  ending = each(none, some(unix.SignalKind.term), some(unix.SignalKind.hup))
  scenarios.run(main, autostart: false, () => {
    app = start("park.json")
    press(app, lengthen, "81 ft")
    if ending is some(signal) { app.signal(signal) } else { app.type_text("\x03") }
    code = app.wait_for_exit(10s)
    expect code == match ending {
      none => 130
      some(:term) => 143
      else => 129
    }

    expect saved_plan().rig.home_length == 81
    expect app.terminal_output().contains(leave_full_screen)
  })
}

test "the warning that a change isn't saved goes once the change is undone" with scenarios {
  scenarios.run(main, autostart: false, () => {
    write_file("park.json", json.encode(Plan.blank()))
    app = start("park.json")
    write_file("park.json", "shopping list")
    press(app, lengthen, "NOT SAVED")
    press(app, "u", "q quit")
    expect read_file("park.json") == "shopping list"
  })
}

test "a save that fails is tried again with no key pressed, and the warning then goes"
    with scenarios {
  scenarios.run(main, autostart: false, () => {
    write_file("park.json", json.encode(Plan.blank()))
    app = start("park.json")
    write_file("park.json", "shopping list")
    press(app, lengthen, "NOT SAVED")
    write_file("park.json", json.encode(Plan.blank()))
    press(app, "", "q quit")
    expect saved_plan().rig.home_length == 81
  })
}

test "the Report tab shows both the report and the warning that a change isn't saved"
    with scenarios {
  scenarios.run(main, autostart: false, () => {
    write_file("park.json", json.encode(Plan.blank()))
    app = start("park.json")
    write_file("park.json", "shopping list")
    press(app, "{lengthen}{right}4", "A 16 by 86 ft home")
    press(app, "2{right}4", "A 16 by 91 ft home")
    expect screen(app).contains("NOT SAVED")
  })
}

test "a change is saved while keys keep coming" with scenarios {
  scenarios.run(main, autostart: false, () => {
    app = start("park.json")
    for _ in 0..10 {
      app.type_text(lengthen)
      _ = tasks.sleep(100ms)
    }

    expect saved_plan().rig.home_length >= 96
  })
}

test "a change survives a kill a second later, whatever the screen shows by then" with scenarios {
  // These are the other tabs, a playback, something that's held, and the dialog for a name.
  next_keys = each("", "1", "3", "4", "5", "3fff ", "1h", "1t\rn")
  scenarios.run(main, autostart: false, () => {
    app = start("park.json")
    app.type_text("{lengthen}{next_keys}")
    _ = tasks.sleep(1s)
    app.signal(:kill)
    press(start("park.json"), lengthen, "86 ft")
  })
}

// Work takes no time here, so this allows none for a timer, which slow work would hold up.
test "a change of any kind is saved with no wait, even just after another" with scenarios {
  keys = each("f", "x", up, "\t[", lengthen, "1t\r", "1\tr", "1\tnoak\r", "u")
  scenarios.run(main, autostart: false, () => {
    write_file("park.json", json.encode(sample.plan()))
    app = start("park.json")
    for change in ["g", keys] {
      before = saved_plan()
      app.type_text(change)
      _ = tasks.sleep(20ms)
      expect saved_plan() != before
    }
  })
}

test "a saved plan whose file has been removed is saved again on the way out" with scenarios {
  scenarios.run(main, autostart: false, () => {
    app = start("park.json --sample")
    expect becomes_true(2s, () => read_file("park.json") is not none)
    remove_file("park.json")
    app.type_text("q")
    expect app.wait_for_exit(2s) == 0 and saved_plan() == sample.plan()
  })
}

test "a saved plan that's been written over is printed on the way out" with scenarios {
  contents = each("shopping list", "")
  scenarios.run(main, autostart: false, () => {
    app = start("park.json --sample")
    expect becomes_true(2s, () => read_file("park.json") is not none)
    write_file("park.json", contents)
    app.type_text("q")
    expect app.wait_for_exit(2s) == 2 and app.terminal_output().contains(json.encode(sample.plan()))
    expect read_file("park.json") == contents
  })
}

test "a file that holds something else is left alone" with scenarios {
  (contents, arguments) =
    each(("shopping list", ""), ("", ""), (json.encode(Plan.blank()), "--sample"))
  scenarios.run(main, autostart: false, () => {
    write_file("park.json", contents)
    expect run_command("park.json {arguments}", has_terminal: true).exit_code == 2
    expect read_file("park.json") == contents
  })
}

test "of two copies on one file, the later says that it can't save, and prints its plan"
    with scenarios {
  scenarios.run(main, autostart: false, () => {
    write_file("park.json", json.encode(Plan.blank()))
    (first, second) = (start("park.json"), start("park.json"))
    first.type_text("{lengthen}q")
    expect first.wait_for_exit(2s) == 0
    press(second, lengthen.repeat(2), "NOT SAVED: something else has changed the file")
    second.type_text("q")
    expect second.wait_for_exit(2s) == 2 and second.terminal_output().contains(`"home_length":86.0`)
    expect saved_plan().rig.home_length == 81
  })
}

test "it says so if there's no terminal" with scenarios {
  scenarios.run(main, autostart: false, () => {
    result = run_command("park.json")
    expect result.exit_code == 2 and result.stderr.contains("can't use the terminal")
    expect read_file("park.json") is none
  })
}
