import /src/driver { Driver, down }
import /src/samples { spring }

test "each week shows its space, and the selected one says what's short" {
  var driver = Driver.new(spring())
  expect driver.shows("Heated of 7 sq ft Unheated of 20 sq ft Outside Short")
  expect driver.shows("Everything fits in this week.")

  driver.press(down)
  expect driver.selection.contains("29 Mar 2027 7.50 ■") and driver.selection.ends_with("· 0.50")
  expect driver.shows("Heated benches are 0.5 sq ft short.")

  driver.press(down + down)
  expect driver.selection.contains("33.00 ■") and driver.selection.ends_with("▒ 15.00")
}

test "it opens at this week, which is marked" {
  expect Driver.new(spring(), "2027-04-18").selection.contains("▸12 Apr 2027")
}
