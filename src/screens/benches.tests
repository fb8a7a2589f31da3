import system { FakeDisk }
import /src/driver { Driver, down }
import /src/plan { Crop, Greenhouse }
import /src/samples { ordered, sample_season, spring, tomato }

with Fs, Disk, FileInfo, FileControl = FakeDisk.new()

test "each week shows its space, and the selected one says what's short" {
  var driver = Driver.new(spring())
  expect driver.shows("Heated of 7 sq ft Unheated of 20 sq ft Outside Short")
  expect driver.shows("Everything fits in this week.")

  driver.press(down)
  expect driver.selection.contains("29 Mar 2027 7.50 ■") and driver.selection.ends_with("· 0.50")
  expect driver.shows("Heated benches are 0.5 sq ft short.")

  driver.press(down + down)
  expect driver.selection.contains("33.00 ■") and driver.selection.ends_with("▒ 15.00")
}

test "Short is what both kinds of bench lack after the moves" {
  var plan = spring()
  plan.crops.push(ordered(Crop { ..tomato(), name: "Pepper" }, [("2027-05-31", 200)]))
  plan.greenhouse = Greenhouse { heated_area: 5, unheated_area: 10, frost_date: none }
  selection = Driver.new(plan, "2027-04-12").selection
  expect selection.contains("12 Apr 2027 6.00 ■") and selection.ends_with("▒ 15.00 9.00")
}

test "it opens at this week, which is marked" {
  expect Driver.new(spring(), "2027-04-18").selection.contains("▸12 Apr 2027")
}

test "the selected week stays selected when an order adds a row above it" {
  var driver = Driver.new(sample_season())
  driver.select_week("2027-04-12")
  driver.select("Pansy", "2027-03-29")
  driver.press("100\rb")
  expect calendar.full_name(driver.app.sheet.weeks[0].week) == "11 Jan 2027"
  expect driver.selection.starts_with("12 Apr 2027")
  driver.press("j")
  expect driver.shows("Week of Monday 12 Apr 2027")
}

test "a warning's last number isn't cut off" {
  var plan = spring()
  plan.crops[1] = ordered(tomato(), [("2027-05-10", 20_000)])
  plan.greenhouse.unheated_area = 20.25
  driver = Driver.new(plan, "2027-04-12")
  expect driver.says("1,749.75 sq ft short. Moving plants outside leaves them 1,734.75 short.")
}
