import /src/driver { Driver, down }
import /src/plan { Crop, Plan }
import /src/samples { moved_peppers, ordered, spring, stage, tomato }

test "each batch has a row, and the selected one shows its stages" {
  var driver = Driver.new(spring())
  driver.press("s")
  expect driver.selection == "22 Mar 2027 Tomato 4 288 12 Apr 10 May 200"
  expect driver.shows("Tomato: 200 pots ready on 10 May 2027\n")
  expect driver.shows("22 Mar Plug 288 in 4 trays of 72 6 sq ft heated 20% lost")
  expect driver.shows("12 Apr Pot 211 in 12 trays of 18 18 sq ft unheated 5% lost")

  driver.press(down)
  expect driver.shows("Pansy: 100 pots ready on 3 May 2027")
}

test "it says when a sowing week is over" {
  (today, is_over) = each(("2027-03-28", false), ("2027-03-29", true))
  var driver = Driver.new(spring(), today)
  driver.press("s")
  expect driver.shows("its sowing week has passed") == is_over
}

test "a variety's name and a large order don't cut off the date or the trays" {
  crop = ordered(Crop { ..tomato(), name: "Tomato 'Brandywine Sudduth Strain'" }, [
    ("2027-05-10", 20_000),
  ])
  var driver = Driver.new(Plan { crops: [crop] }, "2027-04-01")
  driver.press(each("s", "o"))
  expect driver.says("20,000 pots ready on 10 May 2027 (its sowing week has passed)")
  expect driver.shows("12 Apr Pot 21,053 in 1,170 trays of 18 1,755 sq ft unheated 5% lost")
}

test "a batch with many stages keeps its heading, and says if some are left out" {
  count = each(8, 9, 30)
  stages = List.filled_by(count, index => stage("Step {index + 1}", 1, 10, 0, :heated))
  crop = Crop { ..tomato(), name: "Tomato 'Brandywine Sudduth Strain'", stages }
  var driver = Driver.new(Plan { crops: [ordered(crop, [("2027-05-10", 200)])] }, "2027-04-01")
  driver.press("s")
  expect driver.says("200 pots ready on 10 May 2027 (its sowing week has passed)")
  expect driver.shows("Step 7 200 in") and driver.shows("Step 8 200 in") == (count == 8)
  expect driver.shows("The later stages are in") == (count > 8)
}

test "a stage that's moved shows all of its trays, here and on the other screens" {
  var driver = Driver.new(moved_peppers(:tender), "2027-04-12")
  expect driver.selection.contains("30.00 ■") and driver.selection.ends_with("▒ 6.00")
  driver.press(each("s", "o"))
  expect driver.shows("12 Apr Grow on 750 in 20 trays of 50 30 sq ft unheated 0% lost")
  driver.press("j")
  expect driver.shows("Pepper for 26 Apr: Grow on, 20 trays of 50, 30 sq ft unheated\n")
}
