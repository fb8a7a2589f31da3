import ./samples { PlanDraw, ordered, spring, tomato, week }

test "space is totaled for each week from the first sowing to the last sale" {
  sheet = Sheet.new(spring())
  expect sheet.batches.map(each => each.crop) == ["Tomato", "Pansy"]
  expect sheet.weeks[0].week == week("2027-03-22")
  expect sheet.weeks.map(row => row.heated) == [6, 7.5, 7.5, 0, 0, 0, 0, 0]
  expect sheet.weeks.map(row => row.unheated) == [0, 0, 0, 33, 33, 33, 18, 0]
  expect sheet.weeks.map(row => sheet.heated_excess(row)) == [0, 0.5, 0.5, 0, 0, 0, 0, 0]
  expect sheet.weeks.map(row => sheet.unheated_excess(row)) == [0, 0, 0, 13, 13, 13, 0, 0]
}

test "each stage takes the space of its own trays" {
  var crop = ordered(tomato(), [("2027-05-10", 200)])
  crop.stages[0].tray_area = 0.33
  crop.stages[1].tray_area = 2.75
  sheet = Sheet.new(Plan { crops: [crop] })
  expect sheet.weeks.map(row => row.heated) == [1.32, 1.32, 1.32, 0, 0, 0, 0, 0]
  expect sheet.weeks.map(row => row.unheated) == [0, 0, 0, 33, 33, 33, 33, 0]
}

test "a plan with no orders has no weeks" {
  expect Sheet.new(Plan { crops: [tomato()] }).weeks.is_empty()
}

test "the empty weeks between distant orders are left out" {
  crop = ordered(tomato(), [("2099-12-28", 5), ("2027-05-10", 5)])
  weeks = Sheet.new(Plan { crops: [crop] }).weeks.map(row => row.week)
  expect weeks.size == 16 and weeks[7] == week("2027-05-10") and weeks[8] == week("2099-11-09")
}

test "an order that can't be planned is named" {
  _ = Sheet.new(Plan { crops: [ordered(tomato(), [("2000-01-10", 5)])] }) catch e {
    expect "{e}" == "Tomato for 10 Jan 2000 would have to be sown before the year 2000"
    return
  }

  panic("it was planned")
}

// This model counts up to each quantity, and walks back through the calendar a week at a time.
fn model_space(plan: Plan) -> Map<(Date, Bench), Area> {
  var space = Map<(Date, Bench), Area>()
  for crop in plan.crops {
    for sale, pots in crop.orders {
      var day = sale, plants: Int = pots
      for stage in reverse crop.stages {
        wanted = plants
        while plants - (plants * stage.loss_percent).ceil_div(100) < wanted { plants += 1 }
        var trays = 0
        while trays * stage.cells_per_tray < plants { trays += 1 }
        for _ in 0..stage.weeks {
          day = day.plus_days(-7) else panic("it's near")
          space.get_or_insert((day, stage.bench), 0) += stage.tray_area * trays
        }
      }
    }
  }

  space
}

test "the totals match a plain model" (draw: PlanDraw) {
  sheet = Sheet.new(draw.to_plan())
  var space = Map<(Date, Bench), Area>()
  for row in sheet.weeks {
    if row.heated > 0 { space[(calendar.monday(row.week), :heated)] = row.heated }
    if row.unheated > 0 { space[(calendar.monday(row.week), :unheated)] = row.unheated }
  }

  expect space == model_space(sheet.plan)
}
