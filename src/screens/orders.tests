import system { FakeDisk }
import /src/driver { Driver, clear, down, left, right }
import /src/plan { Plan }
import /src/samples { held_peppers, ordered, spring, stage, tomato }

with Fs, Disk, FileInfo, FileControl = FakeDisk.new()

fn orders_of(driver: Driver, crop: Size) -> List<Text> {
  driver.plan().crops[crop].orders.map((date, pots) => "{date} {pots}").sorted()
}

test "typing a number orders pots, and shows their sowing" {
  var driver = Driver.new(Plan { crops: [tomato()] })
  driver.press("o")
  expect driver.shows("Tomato: type the pots wanted for 29 Mar 2027.")
  driver.press(">{right}{right}200\r")
  expect orders_of(driver, 0) == ["2027-05-10 200"]
  expect driver.selection.ends_with("[ 200]") and driver.shows("22 Mar Plug 288 in 4 trays of 72")
}

test "the sowing that's shown is for the selected crop and week" {
  var driver = Driver.new(spring())
  driver.press("o{down}")
  expect driver.shows("Tomato: type the pots wanted for 3 May 2027.")
  driver.press(right)
  expect driver.shows("Tomato: 200 pots ready on 10 May 2027")
  driver.press("<")
  expect driver.shows("Tomato: type the pots wanted for 12 Apr 2027.")
}

test "an order is changed, repeated and deleted" {
  var driver = Driver.new(spring())
  driver.press("o{down}{right}\r5\rrr")
  expect orders_of(driver, 1) == ["2027-05-10 2005", "2027-05-17 2005", "2027-05-24 2005"]
  driver.press(left + each("d", "\x1b[3~", "0\r", "\r{clear}\r"))
  expect orders_of(driver, 1) == ["2027-05-10 2005", "2027-05-24 2005"]
  expect orders_of(driver, 0) == ["2027-05-03 100"]
}

test "repeating an empty week doesn't erase the next" {
  var driver = Driver.new(spring())
  driver.press("o{left}r")
  expect driver.plan() == spring()
}

test "a number of pots that's out of range is refused" {
  var driver = Driver.new(spring())
  driver.press("o{each("1000001", "1.5", "1x")}\r")
  expect driver.shows("Pots must be a whole number") and driver.plan() == spring()
}

test "an order that can't be planned is refused" {
  stages = [stage("A", 1, 1, 99, :heated), stage("B", 1, 1, 99, :heated)]
  var driver = Driver.new(Plan { crops: [Crop { ..tomato(), stages }] })
  driver.press("o100001\r")
  expect driver.shows("Tomato for 29 Mar 2027 would need more than a billion")
  expect orders_of(driver, 0) == []
}

test "the cursor stops at the end of the calendar" {
  var driver = Driver.new(Plan { crops: [ordered(tomato(), [("2099-12-28", 5)])] })
  driver.press("o{right}>r")
  expect driver.shows("5 pots ready on 28 Dec 2099") and orders_of(driver, 0).size == 1
}

test "a batch stays early when its pots change, but isn't early once it's repeated or deleted" {
  var driver = Driver.new(held_peppers(2))
  driver.press("o108\r")
  expect driver.shows("108 pots ready on 17 May") and driver.shows("\n5 Apr Plug")
  driver.press("r")
  expect driver.shows("108 pots ready on 24 May") and driver.shows("\n26 Apr Plug")
  driver.press("{left}{each("d", "0\r")}108\r")
  expect driver.shows("108 pots ready on 17 May") and driver.shows("\n19 Apr Plug")
}

test "repeating an order onto an early one changes only its pots" {
  var driver = Driver.new(held_peppers(2))
  driver.press("o{left}50\rr")
  expect driver.shows("50 pots ready on 17 May") and driver.shows("\n5 Apr Plug")
}
