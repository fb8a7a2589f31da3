import system { FakeDisk }
import ./calendar
import ./driver { DiskStep, Driver, clear, down, escape, home, opened, saved_plan }
import ./model
import ./samples { CropDraw, PlanDraw, Some, date, sample_season, week }

with Fs, Disk, FileInfo, FileControl = FakeDisk.new()

fn Driver.warns(self) -> Bool { @says("past sowing") }

test "a stage that's changed in mid-season is saved, with a warning" {
  (weeks, count, batch) = each(
    (4, 3, "Tomato for 17 May: was 768 seeds on 29 Mar, now 768 seeds on 22 Mar."),
    (2, 2, "Tomato for 10 May: was 768 seeds on 22 Mar, now 768 seeds on 29 Mar."),
  )
  var driver = opened(sample_season(), "2027-03-31")
  driver.select_stage("Tomato", 1)
  driver.press("\r\t{clear}{weeks}\r")
  expect driver.says("Changed {count} past sowings. {batch}")
  expect saved_plan()?.crops[2].stages[0].weeks == weeks
  driver.press("u")
  expect driver.shows("Undid the last change.") and not driver.warns()
}

test "deleting a stage gives the warning, if there is one, in place of its own message" {
  (today, message) = each(
    ("2027-01-07", "Deleted Plug. Press u to undo."),
    (
      "2027-03-24",
      "Changed 1 past sowing. Tomato for 3 May: was 384 seeds on 15 Mar, now 324 seeds",
    ),
  )
  var driver = opened(sample_season(), today)
  driver.select_stage("Tomato", 1)
  driver.press("d")
  expect driver.says(message) and driver.says("Deleted") != driver.warns()
}

test "a stage that's changed before anything is sown gives no warning" {
  var driver = opened(sample_season(), "2027-01-07")
  driver.select_stage("Tomato", 1)
  driver.press("\r\t{clear}{each(4, 2)}\r")
  expect driver.plan() != sample_season() and not driver.warns()
}

test "a sown order that's changed or deleted gives a warning" {
  (keys, now) = each(
    ("900\r", "1,152 seeds on 15 Mar"),
    ("309\r", "512 seeds on 15 Mar"),
    ("100\r", "128 seeds on 15 Mar"),
    ("d", "none"),
  )
  var driver = opened(sample_season(), "2027-04-08")
  driver.select("Tomato", "2027-05-03")
  driver.press(keys)
  expect driver.says("Changed 1 past sowing. Tomato for 3 May: was 384 seeds on 15 Mar, now {now}.")
}

test "a new order whose sowing week has passed gives a warning" {
  var driver = opened(sample_season(), "2027-04-08")
  driver.select("Tomato", "2027-04-26")
  driver.press("100\r")
  expect driver.says("Changed 1 past sowing. Tomato for 26 Apr: was none, now 128 seeds on 8 Mar.")
}

test "an order gives no warning if its seeds are the same, or it's to be sown this week" {
  (monday, pots) = each(("2027-05-03", 308), ("2027-05-24", 900))
  var driver = opened(sample_season(), "2027-04-08")
  driver.select("Tomato", monday)
  driver.press("{pots}\r")
  expect driver.plan() != sample_season() and not driver.warns()
}

test "an order gives a warning until its sale week has passed" {
  (monday, is_unsold) = each(("2027-04-12", true), ("2027-04-05", false))
  var driver = opened(sample_season(), "2027-04-14")
  driver.select("Pansy", monday)
  driver.press("100\r")
  expect driver.plan() != sample_season() and driver.warns() == is_unsold
}

test "r gives a warning when it replaces a sown order's pots" {
  var driver = opened(sample_season(), "2027-04-08")
  driver.select("Tomato", "2027-05-03")
  driver.press("r")
  expect driver.says(
    "Changed 1 past sowing. Tomato for 10 May: was 768 seeds on 22 Mar, now 384 seeds on 22 Mar."
  )
}

test "e gives a warning when it moves a sowing into the past, and l when it moves it back" {
  var driver = opened(sample_season(), "2027-04-08")
  driver.select_batch("Tomato", "2027-05-24")
  driver.press("e")
  expect driver.says(
    "Changed 1 past sowing. Tomato for 24 May: was 512 seeds on 5 Apr, now 512 seeds on 29 Mar."
  )
  driver.press("l")
  expect driver.says(
    "Changed 1 past sowing. Tomato for 24 May: was 512 seeds on 29 Mar, now 512 seeds on 5 Apr."
  )
}

test "renaming a crop gives no warning" {
  var driver = opened(sample_season(), "2027-04-08")
  driver.select_stage("Tomato", 0)
  driver.press("\r{clear}Roma\r")
  expect driver.plan().crops[2].name == "Roma" and not driver.warns()
}

test "a crop or a stage that's changed gives a warning only if its seeds or its dates change" {
  var driver = opened(sample_season(), "2027-04-08")
  driver.select_stage("Tomato", 0)
  driver.press("\r\t \t{clear}3\r")
  tomato = copy driver.plan().crops[2]
  expect tomato.hardiness is :hardy and tomato.can_hold_weeks == 3
  expect saved_plan() == driver.plan() and not driver.warns()

  driver.select_stage("Tomato", 1)
  driver.press("\r{clear}Seedling\t\t\t{clear}2\r")
  expect driver.selection == "Seedling 3 128 2 15% heated"
  expect saved_plan() == driver.plan() and not driver.warns()
}

test "a higher loss gives a warning" {
  var driver = opened(sample_season(), "2027-04-08")
  driver.select_stage("Tomato", 1)
  driver.press("\r\t\t\t\t{clear}30\r")
  expect driver.says(
    "Changed 3 past sowings. Tomato for 17 May: was 768 seeds on 29 Mar, now 1,024 seeds on 29 Mar."
  )
}

test "a new stage gives a warning, until the next key" {
  var driver = opened(sample_season(), "2027-04-08")
  driver.select_stage("Tomato", 3)
  driver.press("aCool\t1\t18\t1.6\t0\r")
  expect driver.says(
    "Changed 4 past sowings. Tomato for 24 May: was 512 seeds on 5 Apr, now 512 seeds on 29 Mar."
  )
  expect not driver.shows("q quit")
  driver.press(down)
  expect not driver.warns() and driver.shows("d delete u undo q quit")
}

test "typing a sown order's own pots gives no warning, and nothing to undo" {
  var driver = opened(sample_season(), "2027-04-08")
  driver.select("Tomato", "2027-05-03")
  driver.press("300\r")
  expect driver.app.form is none and not driver.warns()
  driver.press("u")
  expect driver.shows("There's nothing to undo.")
}

test "r from a sown order gives no warning if the next is yet to be sown" {
  var driver = opened(sample_season(), "2027-04-08")
  driver.select("Tomato", "2027-05-17")
  driver.press("r")
  expect driver.shows("Tomato: 600 pots ready on 24 May 2027") and not driver.warns()
}

test "w and deleting a crop keep their own messages" {
  (keys, message) = each(
    ("w", "Put off Tomato: 5 orders, 3 already sown."),
    ("cd", "Deleted Tomato and its orders. Press u to undo."),
  )
  var driver = opened(sample_season(), "2027-04-08")
  driver.select("Tomato", "2027-05-03")
  driver.press(keys)
  expect driver.screen.lines().last() == message and not driver.warns()
}

test "a save that fails gives the warning too, but only if it reached the file" {
  is_written = each(true, false)
  var driver = opened(sample_season(), "2027-04-08")
  driver.select("Tomato", "2027-05-03")
  if is_written { Fs.syncs_before_failure = 1 } else { Fs.free_bytes = 0 }
  driver.press("d")
  expect driver.shows("Not saved: ") and driver.warns() == is_written
}

test "another copy's change keeps its own message" {
  var driver = opened(sample_season(), "2027-04-08")
  var other = Driver.new(sample_season(), "2027-04-08")
  other.select("Tomato", "2027-05-03")
  other.press("d")
  if each(true, false) { driver.wait(1s) } else { driver.press("o900\r") }
  expect driver.says("file was changed by something else.")
  expect other.warns() and not driver.warns()
}

// Every way to change the plan, and whether it's one that can rewrite a past sowing.
table Kind     | can_rewrite: Bool {
  type_pots    | true
  repeat       | true
  delete_order | true
  sow_earlier  | true
  sow_later    | true
  edit_stage   | true
  add_stage    | true
  delete_stage | true
  rename       | false
  put_off      | false
  take_remedy  | false
  change_space | false
  delete_crop  | false
  undo         | false
}

// `place` chooses a week, a stage or a row. With `fails_after`, the disk fails once, after that
// many steps of the save.
data Change { place: Some, number: Some, fails_after: DiskStep? }

fn Driver.make(edit self, kind: Kind, change: Change) {
  crop = @plan().crops.first() else return
  Change { place, number, fails_after } = change
  match kind {
    :type_pots | :delete_order | :repeat | :put_off => {
      @select(crop.name, "{calendar.monday(week("2027-04-05") + place % 8)}")
    }
    :edit_stage | :add_stage | :delete_stage => {
      @select_stage(crop.name, 1 + place % crop.stages.size)
    }
    :rename | :delete_crop => @select_stage(crop.name, 0)
    :sow_earlier | :sow_later => @press("s{home}{down.repeat(place % 8)}")
    :take_remedy => @press("b{home}{down.repeat(place % 20)}m")
    :change_space | :undo => {}
  }

  Fs.failing_changes = if fails_after is some(steps) { [steps] } else { [] }
  @press(match kind {
    :type_pots => "{number * 3}\r"
    :delete_order => if number % 2 == 0 { "d" } else { "\x1b[3~" }
    :repeat => "r"
    :sow_earlier => "e"
    :sow_later => "l"
    :edit_stage => "\r{"\t".repeat(number % 5)}{clear}{1 + number / 10}\r"
    :add_stage => "aCell\t{1 + number % 3}\t36\t1.5\t{number % 20}\r"
    :delete_stage | :delete_crop => "d"
    :rename => "\r{clear}Tomato 'Brandywine Sudduth Strain' F1, from saved seed, lot {number}\r"
    :put_off => "w"
    :take_remedy => "\r"
    :change_space => "g{clear}{number}\r"
    :undo => "u"
  })
}

test "each change warns just as a plain model does, whole at 80 columns, even if its save fails" (
  crops: (CropDraw, CropDraw),
  day: Some,
  changes: (Change, Change, Change),
) {
  draw = PlanDraw { heated: 5, unheated: 5, frost_day: none, crops: [crops.0, crops.1] }
  today = date("2027-03-15").plus_days(day % 70) else panic("it's near")
  var driver = opened(draw.to_plan(), "{today}")
  for index, kind in Kind.all {
    before = driver.plan()
    driver.press("j")
    driver.make(kind, [changes.0, changes.1, changes.2][index % 3])
    if kind.can_rewrite and model.warning(before, driver.plan(), today) is some(warning) {
      expect driver.says(warning)
    } else {
      expect not driver.warns()
    }

    if driver.app.form is not none { driver.press(escape) }
  }
}
