import system { FakeDisk }
import /src/driver { Driver, clear, down }
import /src/samples { date, held_peppers, sample_season, spring, stage, tomato }

with Fs, Disk, FileInfo, FileControl = FakeDisk.new()

fn stage_names(driver: Driver) -> List<Text> {
  driver.plan().crops[0].stages.map(each => each.name)
}

test "a new crop has the usual stages, and is selected" {
  var driver = Driver.new(Plan {})
  expect driver.shows("n to add your first crop")
  driver.press("nBasil\rn Sweet pea \t \r")
  expect driver.selection == "Sweet pea (hardy) 8 0"
  expect driver.shows("Basil (tender) 8 0\nPlug 4 128 1.6 15% heated\nPot 4 18 1.6 5% heated\n")
  expect driver.shows("(hardy) 8 0\nPlug 4 128 1.6 15% heated\nPot 4 18 1.6 5% unheated\n")
}

test "a crop's name can't be blank or another's" {
  var driver = Driver.new(spring())
  driver.press("cn \r")
  expect driver.shows("Enter a name")
  driver.press("TOMATO\r")
  expect driver.shows("There's already a crop called Tomato.") and driver.plan() == spring()
}

test "making a crop tender withdraws its move outside, and keeps its orders" {
  var driver = Driver.new(spring())
  expect driver.app.sheet.outings.size == 1
  driver.press("c\r\t \r")
  expect driver.plan().crops[0] == Crop { ..spring().crops[0], hardiness: :tender }
  expect driver.app.sheet.outings.is_empty()
}

test "making a stage need heat withdraws its move outside, and the reverse brings it back" {
  var driver = Driver.new(spring())
  driver.press("c{down}{down}\r\t\t\t\t\t \r")
  expect driver.plan().crops[0].stages[1].bench is :heated and driver.app.sheet.outings.is_empty()
  driver.press("\r\t\t\t\t\t \r")
  expect driver.plan() == spring() and driver.app.sheet.outings.size == 1
}

test "renaming a crop keeps it as hardy or as tender as it was" {
  (keys, index) = each(("", 0), (down.repeat(3), 1))
  var driver = Driver.new(spring())
  driver.press("c{keys}\r{clear}Kale\r")
  expect driver.plan().crops[index] == Crop { ..spring().crops[index], name: "Kale" }
}

test "a stage that's added below the crop's heading is the one that's sown" {
  var driver = Driver.new(Plan { crops: [tomato()] })
  driver.press("aFlat\t1\t500\t1.5\t10\r")
  expect stage_names(driver) == ["Flat", "Plug", "Pot"]
}

test "a stage is added below the cursor, edited and deleted" {
  var driver = Driver.new(Plan { crops: [tomato()] })
  driver.press("{down}aCell\t2\t36\t1.5\t3\t \r")
  expect driver.plan().crops[0].stages[1] == stage("Cell", 2, 36, 3, :heated)
  driver.press("\r\t{clear}5\r")
  expect driver.selection == "Cell 5 36 1.5 3% heated"
  driver.press("d")
  expect driver.shows("Deleted Cell.") and stage_names(driver) == ["Plug", "Pot"]
  driver.press("dd")
  expect driver.shows("A crop needs at least one stage.") and stage_names(driver) == ["Plug"]
}

test "a stage's numbers are checked" {
  (field, value, reason) = each(
    (1, "0", "Weeks must be"),
    (1, "105", "Weeks must be"),
    (2, "0", "Plants per tray must be"),
    (2, "99999999999999999999", "Plants per tray must be"),
    (3, "0", "A tray's space must be"),
    (3, "1.005", "A tray's space must be"),
    (4, "100", "The loss must be"),
    (4, "-1", "The loss must be"),
    (4, "", "The loss must be"),
  )
  var driver = Driver.new(spring())
  driver.press("c{down}\r{"\t".repeat(field)}{clear}{value}\r")
  expect driver.shows(reason) and driver.plan() == spring()
}

test "a deleted crop comes back with its orders" {
  var driver = Driver.new(spring())
  driver.press("cdd")
  expect driver.shows("Deleted Tomato and its orders.") and driver.plan().crops.is_empty()
  driver.press("uu")
  expect driver.plan() == spring()
}

test "a crop's form takes the weeks that it can hold, which the table shows" {
  var driver = Driver.new(Plan {})
  driver.press("nBasil\t\t8\r")
  expect driver.shows("Weeks Can hold") and driver.selection == "Basil (tender) 8 8"
  driver.press("\r")
  expect driver.shows("Can hold, weeks 8")
  driver.press("{clear}Kale\r")
  expect driver.selection == "Kale (tender) 8 8"
  driver.press("\r\t\t{clear}{each("", "0")}\r")
  expect driver.selection == "Kale (tender) 8 0"
}

test "the weeks that a crop can hold are checked" {
  var driver = Driver.new(spring())
  driver.press("c\r\t\t{each("9", "-1", "1.5", "x")}\r")
  expect driver.shows("it can hold must be a whole number from 0 to 8.")
  expect driver.plan() == spring()
}

test "three of the sample season's crops can hold" {
  expect sample_season().crops.map(crop => "{crop.name} {crop.can_hold_weeks}")
    == ["Pansy 2", "Lettuce 0", "Tomato 2", "Basil 0", "Petunia 2"]
}

test "a crop's limit can't go below a batch's weeks" {
  var plan = held_peppers(1)
  plan.crops[0].orders[date("2027-05-24")] = 10
  plan.crops[0].weeks_early[date("2027-05-24")] = 2
  var driver = Driver.new(plan)
  driver.press("c\r\t\t{clear}{each("1", "0", "")}\r")
  expect driver.shows("Pepper for 24 May is 2 weeks early, so") and driver.plan() == plan
  driver.press("{clear}2\r")
  expect driver.app.form is none and driver.plan() == plan
}

test "a batch stays early when its crop is changed" {
  var driver = Driver.new(held_peppers(2))
  driver.press("c" + each("\r{clear}Kale\t \t{clear}5\r", "aFlat\t1\t500\t1.5\t10\r", "{down}d"))
  expect driver.plan() != held_peppers(2) and driver.app.sheet.batches[0].weeks_early == 2
}
