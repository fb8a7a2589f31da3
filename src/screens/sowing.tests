import system { FakeDisk }
import /src/batch { BatchId }
import /src/calendar { Week }
import /src/driver { Driver, clear, down, saved_plan }
import /src/plan { Crop, Plan }
import /src/samples {
  CropDraw, PlanDraw, Some, date, week, held_peppers, moved_peppers, old_sample_file, ordered,
  sample_season, spring, stage, tomato,
}

with Fs, Disk, FileInfo, FileControl = FakeDisk.new()

test "each batch has a row, and the selected one shows its stages" {
  var driver = Driver.new(spring())
  driver.press("s")
  expect driver.selection == "22 Mar 2027 Tomato 4 288 12 Apr 10 May 200"
  expect driver.shows("Tomato: 200 pots ready on 10 May 2027\n")
  expect driver.shows("22 Mar Plug 288 in 4 trays of 72 6 sq ft heated 20% lost")
  expect driver.shows("12 Apr Pot 211 in 12 trays of 18 18 sq ft unheated 5% lost")

  driver.press(down)
  expect driver.shows("Pansy: 100 pots ready on 3 May 2027")
}

test "it says when a sowing week is over" {
  (today, is_over) = each(("2027-03-28", false), ("2027-03-29", true))
  var driver = Driver.new(spring(), today)
  driver.press("s")
  expect driver.shows("its sowing week has passed") == is_over
}

test "a variety's name and a large order don't cut off the date or the trays" {
  crop = ordered(Crop { ..tomato(), name: "Tomato 'Brandywine Sudduth Strain'" }, [
    ("2027-05-10", 20_000),
  ])
  var driver = Driver.new(Plan { crops: [crop] }, "2027-04-01")
  driver.press(each("s", "o"))
  expect driver.says("20,000 pots ready on 10 May 2027 (its sowing week has passed)")
  expect driver.shows("12 Apr Pot 21,053 in 1,170 trays of 18 1,755 sq ft unheated 5% lost")
}

test "a batch with many stages keeps its heading, and says if some are left out" {
  count = each(8, 9, 30)
  stages = List.filled_by(count, index => stage("Step {index + 1}", 1, 10, 0, :heated))
  crop = Crop { ..tomato(), name: "Tomato 'Brandywine Sudduth Strain'", stages }
  var driver = Driver.new(Plan { crops: [ordered(crop, [("2027-05-10", 200)])] }, "2027-04-01")
  driver.press("s")
  expect driver.says("200 pots ready on 10 May 2027 (its sowing week has passed)")
  expect driver.shows("Step 7 200 in") and driver.shows("Step 8 200 in") == (count == 8)
  expect driver.shows("The later stages are in") == (count > 8)
}

test "a stage that's moved shows all of its trays, here and on the other screens" {
  var driver = Driver.new(moved_peppers(:tender), "2027-04-12")
  expect driver.selection.contains("30.00 ■") and driver.selection.ends_with("▒ 6.00")
  driver.press(each("s", "o"))
  expect driver.shows("12 Apr Grow on 750 in 20 trays of 50 30 sq ft unheated 0% lost")
  driver.press("j")
  expect driver.shows("Pepper for 26 Apr: Grow on, 20 trays of 50, 30 sq ft unheated\n")
}

test "e sows a batch a week earlier, as far as its crop can hold, and each is saved" {
  var driver = Driver.new(held_peppers(0))
  driver.press("s")
  expect driver.selection == "19 Apr 2027 Pepper 2 200 3 May 17 May 180"
  driver.press("e")
  expect driver.shows("Pepper: 180 pots ready on 17 May 2027, 1 week early\n")
  expect saved_plan() == held_peppers(1)
  driver.press("e")
  expect driver.selection == "5 Apr 2027 Pepper 2 200 19 Apr 17 May 180"
  expect driver.shows("Pepper: 180 pots ready on 17 May 2027, 2 weeks early\n")
  expect driver.shows("Short of bench space in 3 weeks, first on 19 Apr 2027.")
  driver.press("e")
  expect driver.shows("Pepper can hold 2 weeks, so it can't be sown any earlier.")
  expect driver.plan() == held_peppers(2) and saved_plan() == held_peppers(2)
}

test "l takes a week back, as far as normal, and each is one step of undo" {
  var driver = Driver.new(held_peppers(2))
  driver.press("sl")
  expect saved_plan() == held_peppers(1)
  driver.press("ll")
  expect driver.shows("It can't be sown later than normal") and saved_plan() == held_peppers(0)
  driver.press("u")
  expect saved_plan() == held_peppers(1)
}

test "the cursor stays with a batch as its row changes" {
  var driver = Driver.new(sample_season())
  driver.select_batch("Tomato", "2027-05-10")
  expect driver.shows("Tomato: 600 pots ready on 10 May")
  row = driver.app.batch_row
  driver.press("ee")
  expect driver.selection.starts_with("8 Mar 2027 Tomato") and driver.app.batch_row < row
  expect driver.shows("Tomato: 600 pots ready on 10 May 2027, 2 weeks early")
  driver.press(each("ll", "uu"))
  expect driver.app.batch_row == row and driver.plan() == sample_season()
}

test "the cursor stays with its batch when w is undone" {
  var driver = Driver.new(sample_season())
  driver.select("Petunia", "2027-04-05")
  driver.press("w")
  driver.select_batch("Petunia", "2027-05-24")
  expect driver.shows("Petunia: 400 pots ready on 24 May 2027")
  driver.press("u")
  expect driver.shows("Petunia: 400 pots ready on 17 May 2027")
  driver.press("e")
  expect driver.selection.starts_with("1 Mar 2027 Petunia")
  expect driver.shows("Petunia: 400 pots ready on 17 May 2027, 1 week early")
}

test "the cursor stays with its batch when another copy puts it off, and undoes that" {
  var driver = Driver.new(sample_season()), other = Driver.new(sample_season())
  driver.select_batch("Tomato", "2027-05-03")
  other.select("Tomato", "2027-05-03")
  other.press("w")
  driver.wait(1s)
  expect driver.shows("Tomato: 300 pots ready on 10 May 2027")
  other.press("u")
  driver.wait(1s)
  expect driver.shows("Tomato: 300 pots ready on 3 May 2027")
}

test "the cursor goes to the new last row when the last batch is undone" {
  var driver = Driver.new(sample_season())
  driver.select("Basil", "2027-06-07")
  driver.press("100\r")
  driver.select_batch("Basil", "2027-06-07")
  expect driver.app.batch_row == driver.app.sheet.batches.size - 1
  driver.press("u")
  expect driver.shows("Basil: 200 pots ready on 31 May 2027")
  driver.press("e")
  expect driver.shows("Basil can hold 0 weeks, so it can't be sown any earlier.")
}

test "the cursor keeps its row when another copy deletes its batch" {
  var driver = Driver.new(sample_season()), other = Driver.new(sample_season())
  driver.select_batch("Tomato", "2027-05-03")
  row = driver.app.batch_row
  other.select("Tomato", "2027-05-03")
  other.press("d")
  driver.wait(1s)
  expect driver.app.batch_row == row and driver.shows("Lettuce: 480 pots ready on 26 Apr 2027")
  expect driver.says(
    "The file was changed by something else. The plan now shown is the one in the file."
  )
}

// Each is a change to one crop. `week` counts from 5 April, when generated plans' sales begin.
type Kind = put_off | order | lengthen | rename
data Change { kind: Kind, is_second_crop: Bool, week: Some }

// Makes the changes, and returns the crop and sale week that the first crop's batch for `ready` has
// before them and after each one that's accepted.
fn Driver.make(edit self, changes: [Change], ready: Week) -> List<BatchId> {
  var places: List<BatchId> = [BatchId { crop: @plan().crops[0].name, ready }]
  for index, change in changes {
    before = @plan()
    var sale = places[places.size - 1].ready
    crop = if change.is_second_crop { 1 } else { 0 }
    from: Week = week("2027-04-05") + change.week % 10
    name = before.crops[crop].name
    match change.kind {
      :put_off | :order => @select(name, "{calendar.monday(from)}")
      :lengthen => @select_stage(name, 1)
      :rename => @select_stage(name, 0)
    }

    @press(match change.kind {
      :put_off => "w"
      :order => "100\r"
      :lengthen => "\r\t{clear}9\r"
      :rename => "\r{clear}Kale {index}\r"
    })

    if @plan() == before { continue }
    if change.kind is :put_off and crop == 0 and from <= sale { sale += 1 }
    places.push(BatchId { crop: @plan().crops[0].name, ready: sale })
  }

  places
}

fn Driver.selected(self) -> BatchId { @app.sheet.batches[@app.batch_row].id() }

// The first crop has an order for 3 May. If `is_alike`, all its orders have the same pots.
data Season { crops: (CropDraw, CropDraw), is_alike: Bool, day: Some }

fn Season.opened(self) -> Driver {
  var plan =
    PlanDraw { heated: 0, unheated: 0, frost_day: none, crops: [@crops.0, @crops.1] }.to_plan()
  plan.crops[0].orders[date("2027-05-03")] = 100
  if @is_alike {
    plan.crops[0].orders = Map.of(plan.crops[0].orders.keys(), monday => (monday, 100))
  }

  Driver.new(plan, "{date("2027-01-07").plus_days(@day) else panic("it's near")}")
}

test "the cursor stays with its batch as any changes are undone, here or in another copy" (
  season: Season,
  changes: List<Change>,
) {
  var driver = season.opened()
  places = driver.make(changes.first_items(6), week("2027-05-03"))
  var other = Driver.new(driver.plan())
  BatchId { crop, ready } = places[places.size - 1]
  driver.select_batch(crop, "{calendar.monday(ready)}")
  other.select_batch(crop, "{calendar.monday(ready)}")
  for place in reverse places[..places.size - 1] {
    driver.press("u")
    other.wait(1s)
    expect driver.selected() == place and other.selected() == place
  }
}

test "the cursor stays with its batch however often another copy puts off before it catches up" (
  season: Season,
  put_offs: List<(Bool, Some)>,
) {
  var driver = season.opened(), other = season.opened()
  driver.select_batch("Crop 0", "2027-05-03")
  changes = put_offs.first_items(6)
    .map(((is_second_crop, week)) => Change { kind: :put_off, is_second_crop, week })
  places = other.make(changes, week("2027-05-03"))
  driver.wait(1s)
  expect driver.selected() == places.last()
}

test "e can enter a sowing that's already been made, but not one before the calendar" {
  var driver = Driver.new(held_peppers(0), "2027-04-19")
  driver.press("se")
  expect driver.says("1 week early (its sowing week has passed)")

  crop = ordered(held_peppers(0).crops[0], [("2000-01-31", 5)])
  driver = Driver.new(Plan { crops: [crop] })
  driver.press("se")
  expect driver.shows("would have to be sown before the year 2000.")
}

test "in a plan from before crops could hold, e is refused on every batch" {
  Fs.files["plan.json"] = old_sample_file().into_bytes()
  var driver = Driver.new(saved_plan() else panic("it's there"))
  driver.press("s")
  for batch in copy driver.app.sheet.batches {
    driver.press("e")
    expect driver.shows("{batch.crop} can hold 0 weeks, so")
    driver.press(down)
  }

  expect Fs.files["plan.json"] == old_sample_file().bytes
}
