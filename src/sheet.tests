import ./model
import ./samples { PlanDraw, ordered, sample_season, spring, tomato, week }

test "space is totaled for each week from the first sowing to the last sale" {
  sheet = Sheet.new(spring())
  expect sheet.batches.map(each => each.crop) == ["Tomato", "Pansy"]
  expect sheet.weeks[0].week == week("2027-03-22")
  expect sheet.weeks.map(row => row.heated) == [6, 7.5, 7.5, 0, 0, 0, 0, 0]
  expect sheet.weeks.map(row => row.unheated) == [0, 0, 0, 33, 33, 33, 18, 0]
  expect sheet.weeks.map(row => sheet.heated_excess(row)) == [0, 0.5, 0.5, 0, 0, 0, 0, 0]
  expect sheet.weeks.map(row => sheet.unheated_excess(row)) == [0, 0, 0, 13, 13, 13, 0, 0]
}

test "each stage takes the space of its own trays" {
  var crop = ordered(tomato(), [("2027-05-10", 200)])
  crop.stages[0].tray_area = 0.33
  crop.stages[1].tray_area = 2.75
  sheet = Sheet.new(Plan { crops: [crop] })
  expect sheet.weeks.map(row => row.heated) == [1.32, 1.32, 1.32, 0, 0, 0, 0, 0]
  expect sheet.weeks.map(row => row.unheated) == [0, 0, 0, 33, 33, 33, 33, 0]
}

test "a plan with no orders has no weeks" {
  expect Sheet.new(Plan { crops: [tomato()] }).weeks.is_empty()
}

test "the empty weeks between distant orders are left out" {
  crop = ordered(tomato(), [("2099-12-28", 5), ("2027-05-10", 5)])
  weeks = Sheet.new(Plan { crops: [crop] }).weeks.map(row => row.week)
  expect weeks.size == 16 and weeks[7] == week("2027-05-10") and weeks[8] == week("2099-11-09")
}

test "an order that can't be planned is named" {
  _ = Sheet.new(Plan { crops: [ordered(tomato(), [("2000-01-10", 5)])] }) catch e {
    expect "{e}" == "Tomato for 10 Jan 2000 would have to be sown before the year 2000"
    return
  }

  panic("it was planned")
}

test "batches are in the order that they're sown, and then sold" (draw: PlanDraw) {
  expect Sheet.new(draw.to_plan()).batches
    .map(each => (each.sowing().start, each.ready))
    .is_sorted()
}

test "the weeks and their totals match a plain model" (draw: PlanDraw) {
  sheet = Sheet.new(draw.to_plan())
  expect sheet.weeks.map(row => (calendar.monday(row.week), row.heated, row.unheated))
    == model.weeks(draw.to_plan()).map(row => (row.monday, row.heated, row.unheated))
}

test "the sample season's sowings and heated totals" {
  sheet = Sheet.new(sample_season())
  expect sheet.batches.map(each => each.sowing().trays)
    == [3, 4, 4, 3, 2, 3, 3, 3, 2, 3, 3, 3, 6, 3, 3, 6, 2, 4, 4, 4, 2, 3]
  expect sheet.weeks.map(row => row.heated) == [
    4.8, 11.2, 17.6, 22.4, 25.6, 25.6, 24, 25.6, 30.4, 65.6, 123.2, 211.2, 270.4, 286.4, 254.4,
    196.8, 134.4, 67.2, 19.2, 0,
  ]
}
