import sim
import system { FakeDisk, FakeLog }
import ./sample

with Fs, Disk, FileInfo, FileControl = FakeDisk.new(), Log = FakeLog.new()

test "any plan reads back as it was saved" (plan: Plan) {
  run_as_written()
  var file = open("park.json")
  expect file.saved is none
  file.save("park.json", plan)
  expect open("park.json").saved == plan
}

test "of two copies on one file, the later one doesn't write over the other's work" {
  var first = open("park.json"), second = open("park.json")
  first.save("park.json", sample.plan())
  expect second.save("park.json", Plan.blank()) fails ChangedElsewhere {}
  expect open("park.json").saved == sample.plan()
}

test "a file that has been emptied or written over since it was read is left alone" {
  var file = open("park.json")
  file.save("park.json", Plan.blank())
  contents = each("", "shopping list")
  Fs.files["park.json"] = copy contents.bytes
  expect file.save("park.json", sample.plan()) fails ChangedElsewhere {}
  expect Fs.files["park.json"] == contents.bytes
}

test "a save is refused on a full disk, and works once there's room" {
  var file = open("park.json")
  file.save("park.json", Plan.blank())
  Fs.free_bytes = 0
  expect file.save("park.json", sample.plan()) fails io.Error { reason: :full, .. }
  expect open("park.json").saved == Plan.blank()
  Fs.free_bytes = 1 << 20
  file.save("park.json", sample.plan())
  expect open("park.json").saved == sample.plan()
}

test "a file that's misspelled, out of range or unsafe to print is refused" {
  good = json.encode(sample.plan())
  (from, to) = each(
    (`"is_removable"`, `"removable"`),
    (`"home_length"`, `"home_lenght"`),
    (`"home_length":76.0`, `"home_length":40.0`),
    (`"distance":35.0`, `"distance":-35.0`),
    (`"x":0.0`, `"x":1e300`),
    ("Old oak", `Old\u001b[2Joak`),
    ("Old oak", " "),
  )
  Fs.files["park.json"] = good.replace(from, to).into_bytes()
  expect open("park.json") fails json.Error { .. }
}

test "however the disk fails, the file holds a whole plan, and a later save works" {
  plans = [Plan.blank(), sample.plan(), Plan { ..sample.plan(), moves: [] }]
  var file = open("park.json")
  file.save("park.json", plans[0])
  last = each(1, 2)
  simulate(
    () => for plan in plans[1..=last] {
      file.save("park.json", plan) catch io.Error(_) {}
    }
  )
  expect open("park.json").saved is some(found) and plans.has(found)
  file.save("park.json", plans[0])
  expect open("park.json").saved == plans[0]
  Disk.restart(0)
  expect open("park.json").saved == plans[0]
}
