import codec
import sha256
import system { FakeDisk }
import tasks
import ./driver { saved_plan }
import ./jobs
import ./plan { Crop, Greenhouse, Name, Stage }
import ./samples { PlanDraw, held_peppers, old_sample_file, pansy, sample_file, spring, tomato }

with Fs, Disk, FileInfo, FileControl = FakeDisk.new()

test "a plan reads back as it was saved" (draw: PlanDraw) {
  expect saved_plan() is none
  save("plan.json", Plan {}, draw.to_plan())
  expect saved_plan() == draw.to_plan()
}

test "any name, space and frost date reads back" (
  name: Name,
  stage: Stage,
  greenhouse: Greenhouse,
) {
  plan = Plan { greenhouse, crops: [Crop { name, hardiness: :hardy, stages: [stage] }] }
  save("plan.json", Plan {}, plan)
  expect saved_plan() == plan
}

test "a file with a value that's out of range, or a field that's unknown, is refused" {
  good = json.encode(spring())
  (from, to) = each(
    (`"loss_percent":20`, `"loss_percent":100`),
    (`"cells_per_tray":72`, `"cells_per_tray":0`),
    (`"weeks":3`, `"weeks":0`),
    (`"tray_area":1.50`, `"tray_area":0`),
    (`"2027-05-10"`, `"2027-05-11"`),
    (`"2027-05-10"`, `"2100-01-04"`),
    (`"2027-05-10":200`, `"2027-05-10":200,"2027-05-10":5`),
    (`"Tomato"`, `"To\u001bmato"`),
    (`"Tomato"`, `"Pansy"`),
    (`"hardiness":"tender",`, ""),
    (`"frost_date"`, `"frost_day"`),
  )
  Fs.files["plan.json"] = good.replace(from, to).into_bytes()
  expect load("plan.json") fails json.Error { .. }
}

test "a save doesn't overwrite what something else wrote" {
  other = each(json.encode(spring()), "a shopping list")
  Fs.files["plan.json"] = copy other.bytes
  expect save("plan.json", Plan {}, Plan { crops: [tomato()] }) fails Conflict {}
  expect Fs.files["plan.json"] == other.bytes
}

test "a change to any one part of the file is a conflict" {
  (from, to) = each(
    (`"2027-05-01"`, `"2027-05-15"`),
    (`"2027-05-10":200`, `"2027-05-10":201`),
    (`"hardy"`, `"tender"`),
  )
  other = json.encode(spring()).replace(from, to)
  Fs.files["plan.json"] = copy other.bytes
  expect save("plan.json", spring(), Plan {}) fails Conflict {}
  expect Fs.files["plan.json"] == other.bytes
}

fn try_to_save(plan: Plan) -> Bool {
  save("plan.json", Plan {}, plan) catch _ { return false }
  true
}

test "of two saves at once, one wins and the other is told" {
  plans = [Plan { crops: [tomato()] }, Plan { crops: [pansy()] }]
  simulate(only: [], () => {
    results = tasks.map(plans, 2, plan => try_to_save(plan))
    expect results.count(is_saved => is_saved) == 1
    expect saved_plan() == plans[if results[0] { 0 } else { 1 }]
  })
}

test "the example in the README reads" {
  Fs.files["plan.json"] = copy sample_file
  expect load("plan.json")?.batches.size == 22
}

test "a file is refused if a batch is earlier than its crop can hold, or has no order" {
  (from, to) = each(
    (`"can_hold_weeks":2`, `"can_hold_weeks":1`),
    (`"can_hold_weeks":2`, `"can_hold_weeks":9`),
    (`"can_hold_weeks":2,`, ""),
    (`"2027-05-17":2`, `"2027-05-17":3`),
    (`"2027-05-17":2`, `"2027-05-17":-1`),
    (`"2027-05-17":2`, `"2027-05-24":2`),
    (`"2027-05-17":180`, ""),
  )
  Fs.files["plan.json"] = json.encode(held_peppers(2)).replace(from, to).into_bytes()
  expect load("plan.json") fails json.Error { .. }
}

test "a plan from before crops could hold opens, and prints the pages that it did then" {
  Fs.files["plan.json"] = old_sample_file().into_bytes()
  sheet = load("plan.json") else panic("it's there")
  expect sheet.plan.crops.all(crop => crop.can_hold_weeks == 0)

  // This is the hash of what --jobs printed then.
  expect codec.hex(sha256.sha256(jobs.all_pages(sheet)))
    == "d7c1e181c214f490a1a46b2a0319e14b8c1336910da8a5fd4477a1ad491d6055"
}
