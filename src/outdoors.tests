import ./model
import ./plan { Bench, BenchArea, Crop, Hardiness, Plan, Stage }
import ./samples { PlanDraw, date, ordered, pansy, spring, stage, tomato }
import ./sheet { Sheet }

fn outings_for(crops: List<Crop>, unheated_area: BenchArea, frost_date: Date?) -> List<Text> {
  greenhouse = Greenhouse { unheated_area, frost_date }
  Sheet.new(Plan { greenhouse, crops }).outings
    .map(outing => { "{outing.batch.crop} {calendar.monday(outing.week)}" })
}

test "nothing is moved while it all fits" {
  expect outings_for(spring().crops, 33, date("2027-04-01")) == []
}

test "a hardy crop goes first, even if a tender one is larger and the frost is over" {
  expect outings_for(spring().crops, 32.99, date("2027-04-01")) == ["Pansy 2027-04-12"]
}

test "the largest batch goes first" {
  viola = ordered(Crop { ..pansy(), name: "Viola" }, [("2027-05-03", 200)])
  expect outings_for(spring().crops + [viola], 40, none) == ["Viola 2027-04-12"]
}

test "of equal batches, the earlier sale goes first, and then the first by name" {
  pansies = ordered(pansy(), [("2027-05-10", 100)])
  viola = Crop { ..pansies, name: "Viola" }
  expect outings_for([viola, pansies], 15, none) == ["Pansy 2027-04-19"]
  expect outings_for([pansies, ordered(viola, [("2027-05-03", 100)])], 15, none)
    == ["Viola 2027-04-19"]
}

test "a tender crop waits for the first Monday that isn't before the frost date" {
  tomatoes = [ordered(tomato(), [("2027-05-10", 200)])]
  expect outings_for(tomatoes, 0, date("2027-04-26")) == ["Tomato 2027-04-26"]
  expect outings_for(tomatoes, 0, date("2027-04-27")) == ["Tomato 2027-05-03"]
  expect outings_for(tomatoes, 0, date("2027-05-04")) == []
}

test "a tender crop stays in if the frost date is missing, last year's or far ahead" {
  tomatoes = [ordered(tomato(), [("2027-05-10", 200)])]
  expect outings_for(tomatoes, 0, none) == []
  expect outings_for(tomatoes, 0, date(each("2026-05-01", "2027-01-09", "9999-12-31"))) == []
  expect outings_for(tomatoes, 0, date("2027-01-10")) == ["Tomato 2027-04-12"]
}

test "a hardy crop stays in while a later stage needs heat" {
  stages = [stage("Chill", 4, 10, 0, :unheated), stage("Force", 2, 10, 0, :heated)]
  tulips = ordered(Crop { name: "Tulip", hardiness: :hardy, stages }, [("2027-04-05", 50)])
  expect outings_for([tulips], 0, none) == []
}

test "a move frees space until the batch is ready" {
  sheet = Sheet.new(spring())
  expect sheet.weeks.map(row => row.outside) == [0, 0, 0, 15, 15, 15, 0, 0]
  expect sheet.weeks.map(row => sheet.shortfall(row)) == [0, 0.5, 0.5, 0, 0, 0, 0, 0]
}

test "a batch that's outside frees the space of whichever trays it's in that week" {
  var crop = ordered(pansy(), [("2027-05-03", 100)])
  crop.stages.push(Stage { ..stage("Pot", 1, 10, 0, :unheated), tray_area: 2.75 })
  expect Sheet.new(Plan { crops: [crop] }).weeks.map(row => row.outside)
    == [0, 0, 15, 15, 15, 27.5, 0]
}

test "batches go out once, only from full benches, and none is overlooked" (draw: PlanDraw) {
  sheet = Sheet.new(draw.to_plan())
  greenhouse = sheet.plan.greenhouse
  modeled = model.batches(sheet.plan)
  expect sheet.outings.all(outing => sheet.outings.count(other => other.batch == outing.batch) == 1)

  for row in sheet.weeks {
    left = row.unheated - row.outside
    if sheet.outings.last_where(outing => outing.week == row.week) is some(last) {
      expect left + last.area_freed(row.week) > greenhouse.unheated_area
    }

    if left <= greenhouse.unheated_area { continue }
    monday = calendar.monday(row.week)
    for each in modeled {
      is_out = sheet.outings.any(outing => {
        (outing.batch.crop, calendar.monday(outing.batch.ready)) == (each.crop, each.sale)
          and outing.week <= row.week
      })

      expect is_out == each.can_go_out(monday, greenhouse.frost_date) or each.sale <= monday
    }
  }
}

fn expect_outings_of_model(plan: Plan) {
  sheet = Sheet.new(plan)
  modeled = model.weeks(plan)
  expect sheet.outings.map(outing => {
    (calendar.monday(outing.week), outing.batch.crop, calendar.monday(outing.batch.ready))
  }) == modeled.flat_map(row => row.gone_out.map(each => (row.monday, each.crop, each.sale)))

  expect sheet.weeks.map(row => (row.outside, sheet.shortfall(row)))
    == modeled.map(row => (row.outside, row.short))
}

test "the moves, Outside and Short match a plain model" (draw: PlanDraw) {
  expect_outings_of_model(draw.to_plan())
}

// Drawn plans seldom land on the frost date, and never 120 days past it.
test "the moves match the model for every frost date around a sale" {
  stages = [
    stage("Plug", 2, 72, 0, each(Bench.all)),
    stage("Pack", 1, 18, 0, each(Bench.all)),
    stage("Pot", 2, 18, 0, each(Bench.all)),
  ]
  crop = Crop { name: "Basil", hardiness: each(Hardiness.all), stages }
  crops = [ordered(crop, [("2027-05-10", 200)])]
  for days in -130..10 {
    greenhouse = Greenhouse { frost_date: date("2027-05-10").plus_days(days) }
    expect_outings_of_model(Plan { greenhouse, crops })
  }
}

test "a hardy batch that's held on the heated benches stays in until it's sold" {
  var crop = ordered(Crop { ..pansy(), can_hold_weeks: 3 }, [("2027-05-03", 100)])
  crop.stages.push(stage("Force", 1, 10, 0, :heated))
  crop.weeks_early[date("2027-05-03")] = 3
  expect outings_for([crop], 0, none) == []
}
