import io
import json
import system { FakeDisk }
import ./driver { DiskStep, Driver, clear, down, escape, opened, right, saved_plan }
import ./plan { Greenhouse }
import ./samples { date, spring, tomato }

with Fs, Disk, FileInfo, FileControl = FakeDisk.new()

test "the greenhouse's form changes the plan, the file and the verdict" {
  var driver = Driver.new(spring())
  driver.press("g.5\t{clear}40{down}{clear}2027-05-15\r")
  expect driver.plan().greenhouse
    == Greenhouse { heated_area: 7.5, unheated_area: 40, frost_date: date("2027-05-15") }
  expect saved_plan() == driver.plan() and driver.shows("Everything fits on the benches.")

  driver.press("g{clear}\t\t{clear}\r")
  expect driver.plan().greenhouse == Greenhouse { unheated_area: 40, frost_date: none }
}

test "a value that's refused stays in its form, and Esc drops it" {
  (keys, reason) = each(
    ("x", "Heated space must be"),
    (".125", "Heated space must be"),
    ("\t{clear}-1", "Unheated space must be"),
    ("\t{clear}10000001", "Unheated space must be"),
    ("\t\t{clear}2027-02-30", "Write the frost date as"),
  )
  var driver = Driver.new(spring())
  driver.press("g{keys}\r")
  expect driver.shows(reason) and driver.shows("Last frost date")
  driver.press(escape)
  expect not driver.shows("Last frost date") and driver.plan() == spring()
}

test "u undoes one change at a time, and saves" {
  var driver = Driver.new(spring())
  driver.press("g0\rg\rg0\r")
  expect driver.plan().greenhouse.heated_area == 700
  driver.press("u")
  expect driver.plan().greenhouse.heated_area == 70
  driver.press("uu")
  expect driver.shows("There's nothing to undo.") and saved_plan() == spring()
}

test "a change that can't be saved isn't made, and can be tried again" {
  var driver = Driver.new(spring())
  Fs.free_bytes = 0
  driver.press("g0\r")
  expect driver.shows("Not saved: ") and driver.plan() == spring()
  Fs.free_bytes = 1 << 20
  driver.press("\r")
  expect driver.plan().greenhouse.heated_area == 70 and saved_plan() == driver.plan()
}

test "a plan that was changed elsewhere is shown, and not overwritten" {
  var driver = Driver.new(spring())
  driver.press("g0\rj{right}")
  other = Plan { crops: [tomato()] }
  Fs.files["plan.json"] = json.encode(other).into_bytes()
  driver.press(each("g0\r", "u"))
  expect driver.shows("Not saved: the file was changed by something else.")
  driver.press("u")
  expect driver.plan() == other and saved_plan() == other
}

test "an order that was typed for one crop isn't given to the crop that has taken its place" {
  var driver = Driver.new(spring())
  other = Plan { crops: [tomato()] }
  Fs.files["plan.json"] = json.encode(other).into_bytes()
  driver.press("o500\r")
  expect driver.app.form is none and driver.plan() == other and saved_plan() == other
}

test "a file that was damaged meanwhile is left alone, and the change isn't made" {
  var driver = Driver.new(spring())
  driver.press("g0\r")
  shown = driver.plan()
  damaged = each("", json.encode(spring()).first_bytes(100), `{"crops":[],"notes":"mine"}`)
  Fs.files["plan.json"] = copy damaged.bytes
  driver.press(each("g0\r", "u"))
  expect driver.shows("Not saved: ") and driver.plan() == shown
  expect Fs.files["plan.json"] == damaged.bytes
}

test "a file that was deleted meanwhile is written again by the next change" {
  var driver = Driver.new(spring())
  driver.press("g0\r")
  io.remove("plan.json")
  driver.press("g0\r")
  expect driver.plan().greenhouse.heated_area == 700 and saved_plan() == driver.plan()
}

test "whichever step of a save fails, the screen shows what the file holds" {
  var driver = opened(spring())
  driver.press("g0\r")
  Fs.failing_changes = [each(0..12)]
  driver.press(each("g0\r", "u"))
  expect saved_plan() == driver.plan()
  expect driver.shows("Not saved: ") or driver.plan().greenhouse.heated_area != 70
}

test "a save that's written but can't be synced is reported, and shown as it is in the file" {
  var driver = opened(spring())
  Fs.syncs_before_failure = 1
  driver.press("g0\r")
  expect driver.shows("Not saved: ")
  expect driver.plan().greenhouse.heated_area == 70 and saved_plan() == driver.plan()
}

// Returns a copy that's open at the jobs for 3 May, when the tomatoes go outside. Another copy has
// just put the frost date back to 30 May.
fn copy_with_old_frost_date() -> Driver {
  var plan = spring()
  plan.greenhouse.unheated_area = 0
  var driver = opened(plan, "2027-05-03"), other = Driver.new(plan)
  driver.press("j")
  expect driver.shows("Outside Tomato")
  other.press("g\t\t{clear}2027-05-30\r")
  driver
}

test "a second copy doesn't print a move outside that's before the saved frost date" {
  (key, file) = each(("p", "jobs-2027-05-03.txt"), ("P", "jobs-all.txt"))
  var driver = copy_with_old_frost_date()
  driver.press(key)
  expect not Fs.files.has(file)
  expect driver.shows("Not printed: the file was changed by something else.")
  driver.press(key)
  expect Fs.files[file].contains("Ready   Pansy") and not Fs.files[file].contains("Outside Tomato")
}

test "a second copy stops showing a move outside that's before the saved frost date" {
  var driver = copy_with_old_frost_date()
  driver.wait(1s)
  expect driver.shows("Week of Monday 3 May 2027") and not driver.shows("Outside Tomato")
  expect driver.shows("The file was changed by something else.")
}

test "what's being typed is kept while the file changes, and isn't saved over it" {
  var driver = copy_with_old_frost_date()
  saved = saved_plan()
  driver.press("g{clear}123")
  driver.wait(5s)
  expect driver.shows("Heated benches, sq ft 123")
  driver.press("\r")
  expect driver.shows("Not saved: ") and driver.plan() == saved and saved_plan() == saved
}

test "a pause loses nothing to undo" {
  var driver = Driver.new(spring())
  driver.press("cd")
  driver.wait(5s)
  driver.press("u")
  expect driver.plan() == spring()
}

test "a damaged file is reported, and nothing is printed until it's mended or deleted" {
  var driver = Driver.new(spring())
  driver.press(each("", "jp"))
  Fs.files["plan.json"] =
    copy each("", json.encode(spring()).replace("2027-05-10", "2000-01-03")).bytes
  driver.wait(1s)
  expect driver.shows("Can't read the plan's file: ") and driver.plan() == spring()
  driver.press("jP")
  expect driver.shows("Not printed: can't read the plan's file: ")
  expect not Fs.files.has("jobs-all.txt")

  if each(true, false) {
    io.remove("plan.json")
  } else {
    io.save("plan.json", json.encode(spring()))
  }

  driver.press("P")
  expect Fs.files["jobs-all.txt"] == jobs.all_pages(Sheet.new(spring())).bytes
}

test "a form isn't taken as saved when the file holds something else" {
  var driver = copy_with_old_frost_date()
  driver.press("g\t\t{clear}2027-05-01\r")
  expect driver.shows("Not saved: the file was changed by something else.")
  expect saved_plan() == driver.plan()
}

test "a crop that's deleted by a save that then fails comes back with undo" {
  var driver = opened(spring())
  Fs.syncs_before_failure = 1
  driver.press("cd")
  expect driver.shows("Not saved: ") and driver.plan().crops.size == 1
  Fs.syncs_before_failure = none
  driver.press("u")
  expect driver.plan() == spring() and saved_plan() == spring()
}

type Attempt = add_crop | delete_crop | save_as_it_is | undo

// If an attempt has a number, the disk fails once, after that many steps of its save.
test "undo retraces every plan that was shown, whichever saves failed" (
  attempts: List<(Attempt, DiskStep?)>,
) {
  var driver = opened(spring()), earlier = List<Plan>()
  for index, (attempt, fails_after) in attempts.first_items(20) {
    before = driver.plan()
    Fs.failing_changes = if fails_after is some(steps) { [steps] } else { [] }
    driver.press(match attempt {
      :add_crop => "cnCrop {index}\r"
      :delete_crop => "cd"
      :save_as_it_is => "g\r"
      :undo => "u"
    })

    if driver.app.form is not none { driver.press(escape) }
    driver.wait(1s)
    if driver.plan() == before { continue }
    if attempt is :undo { expect earlier.pop() == driver.plan() } else { earlier.push(before) }
  }

  Fs.failing_changes = []
  for plan in reverse earlier {
    driver.press("u")
    expect driver.plan() == plan and saved_plan() == plan
  }

  driver.press("u")
  expect driver.shows("There's nothing to undo.")
}
