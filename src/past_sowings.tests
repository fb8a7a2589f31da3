import system { FakeDisk }
import ./driver { Driver, clear, down }
import ./plan { Plan }
import ./samples { sample_season }
import ./storage

with Fs, Disk, FileInfo, FileControl = FakeDisk.new()

fn opened(plan: Plan, today: Str) -> Driver {
  storage.save("plan.json", Plan {}, plan)
  Driver.new(plan, today)
}

// Goes to a crop on Crops, or to one of its stages, counted from 1.
fn Driver.select_stage(edit self, crop: Str, stage: Size) {
  above = @plan().crops[..@plan().crop_index(crop)].sum(each => 1 + each.stages.size)
  @press("c\x1b[H{down.repeat(above + stage)}")
}

fn Driver.warns(self) -> Bool { @says("past sowing") }

test "a stage that's changed in mid-season is saved, with a warning" {
  (weeks, count, batch) = each(
    (4, 3, "Tomato for 17 May: was 768 seeds on 29 Mar, now 768 seeds on 22 Mar."),
    (2, 2, "Tomato for 10 May: was 768 seeds on 22 Mar, now 768 seeds on 29 Mar."),
  )
  var driver = opened(sample_season(), "2027-03-31")
  driver.select_stage("Tomato", 1)
  driver.press("\r\t{clear}{weeks}\r")
  expect driver.says("Changed {count} past sowings. {batch}")
  expect storage.load("plan.json")?.plan.crops[2].stages[0].weeks == weeks
  driver.press("u")
  expect driver.shows("Undid the last change.") and not driver.warns()
}

test "a stage that's changed before anything is sown gives no warning" {
  var driver = opened(sample_season(), "2027-01-07")
  driver.select_stage("Tomato", 1)
  driver.press("\r\t{clear}{each(4, 2)}\r")
  expect driver.plan() != sample_season() and not driver.warns()
}

test "a sown order that's changed or deleted gives a warning" {
  (keys, now) = each(
    ("900\r", "1,152 seeds on 15 Mar"),
    ("309\r", "512 seeds on 15 Mar"),
    ("100\r", "128 seeds on 15 Mar"),
    ("d", "none"),
  )
  var driver = opened(sample_season(), "2027-04-08")
  driver.select("Tomato", "2027-05-03")
  driver.press(keys)
  expect driver.says("Changed 1 past sowing. Tomato for 3 May: was 384 seeds on 15 Mar, now {now}.")
}

test "a new order whose sowing week has passed gives a warning" {
  var driver = opened(sample_season(), "2027-04-08")
  driver.select("Tomato", "2027-04-26")
  driver.press("100\r")
  expect driver.says("Changed 1 past sowing. Tomato for 26 Apr: was none, now 128 seeds on 8 Mar.")
}

test "an order gives no warning if its seeds are the same, or it's to be sown this week" {
  (monday, pots) = each(("2027-05-03", 308), ("2027-05-24", 900))
  var driver = opened(sample_season(), "2027-04-08")
  driver.select("Tomato", monday)
  driver.press("{pots}\r")
  expect driver.plan() != sample_season() and not driver.warns()
}

test "an order gives a warning until its sale week has passed" {
  (monday, is_unsold) = each(("2027-04-12", true), ("2027-04-05", false))
  var driver = opened(sample_season(), "2027-04-14")
  driver.select("Pansy", monday)
  driver.press("100\r")
  expect driver.plan() != sample_season() and driver.warns() == is_unsold
}

test "e gives a warning when it moves a sowing into the past" {
  var driver = opened(sample_season(), "2027-04-08")
  driver.select_batch("Tomato", "2027-05-24")
  driver.press("e")
  expect driver.says(
    "Changed 1 past sowing. Tomato for 24 May: was 512 seeds on 5 Apr, now 512 seeds on 29 Mar."
  )
}

test "renaming a crop gives no warning" {
  var driver = opened(sample_season(), "2027-04-08")
  driver.select_stage("Tomato", 0)
  driver.press("\r{clear}Roma\r")
  expect driver.plan().crops[2].name == "Roma" and not driver.warns()
}

test "w and deleting a crop keep their own messages" {
  (keys, message) = each(
    ("w", "Put off Tomato: 5 orders, 3 already sown."),
    ("cd", "Deleted Tomato and its orders. Press u to undo."),
  )
  var driver = opened(sample_season(), "2027-04-08")
  driver.select("Tomato", "2027-05-03")
  driver.press(keys)
  expect driver.screen.lines().last() == message and not driver.warns()
}
