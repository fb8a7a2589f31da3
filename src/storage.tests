import system { FakeDisk }
import tasks
import ./plan { Crop, Greenhouse, Name, Stage }
import ./samples { PlanDraw, pansy, spring, tomato }

with Fs, Disk, FileInfo, FileControl = FakeDisk.new()

fn saved_plan() -> Plan? { load("plan.json")?.plan }

test "a plan reads back as it was saved" (draw: PlanDraw) {
  expect saved_plan() is none
  save("plan.json", Plan {}, draw.to_plan())
  expect saved_plan() == draw.to_plan()
}

test "any name, space and frost date reads back" (
  name: Name,
  stage: Stage,
  greenhouse: Greenhouse,
) {
  plan = Plan { greenhouse, crops: [Crop { name, hardiness: :hardy, stages: [stage] }] }
  save("plan.json", Plan {}, plan)
  expect saved_plan() == plan
}

test "a file with a value that's out of range, or a field that's unknown, is refused" {
  good = json.encode(spring())
  (from, to) = each(
    (`"loss_percent":20`, `"loss_percent":100`),
    (`"cells_per_tray":72`, `"cells_per_tray":0`),
    (`"weeks":3`, `"weeks":0`),
    (`"tray_area":1.50`, `"tray_area":0`),
    (`"2027-05-10"`, `"2027-05-11"`),
    (`"2027-05-10"`, `"2100-01-04"`),
    (`"2027-05-10":200`, `"2027-05-10":200,"2027-05-10":5`),
    (`"Tomato"`, `"To\u001bmato"`),
    (`"Tomato"`, `"Pansy"`),
    (`"hardiness":"tender",`, ""),
    (`"frost_date"`, `"frost_day"`),
  )
  Fs.files["plan.json"] = good.replace(from, to).into_bytes()
  expect load("plan.json") fails json.Error { .. }
}

test "a save doesn't overwrite what something else wrote" {
  other = each(json.encode(spring()), "a shopping list")
  Fs.files["plan.json"] = copy other.bytes
  expect save("plan.json", Plan {}, Plan { crops: [tomato()] }) fails Conflict {}
  expect Fs.files["plan.json"] == other.bytes
}

test "a change to any one part of the file is a conflict" {
  (from, to) = each(
    (`"2027-05-01"`, `"2027-05-15"`),
    (`"2027-05-10":200`, `"2027-05-10":201`),
    (`"hardy"`, `"tender"`),
  )
  other = json.encode(spring()).replace(from, to)
  Fs.files["plan.json"] = copy other.bytes
  expect save("plan.json", spring(), Plan {}) fails Conflict {}
  expect Fs.files["plan.json"] == other.bytes
}

fn try_to_save(plan: Plan) -> Bool {
  save("plan.json", Plan {}, plan) catch _ { return false }
  true
}

test "of two saves at once, one wins and the other is told" {
  plans = [Plan { crops: [tomato()] }, Plan { crops: [pansy()] }]
  simulate(only: [], () => {
    results = tasks.map(plans, 2, plan => try_to_save(plan))
    expect results.count(is_saved => is_saved) == 1
    expect saved_plan() == plans[if results[0] { 0 } else { 1 }]
  })
}

const example: [u8] = embed "../examples/spring.json"

test "the example in the README reads" {
  Fs.files["plan.json"] = copy example
  expect load("plan.json")?.batches.size == 22
}
