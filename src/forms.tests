import ./plan { Pots }
import ./samples { date, spring }

test "a stage's form gives back the stage that it was opened on" (stage: Stage, is_last: Bool) {
  var plan = spring()
  at = if is_last { 1 } else { 0 }
  plan.crops[1].stages[at] = Stage { ..stage, name: "Cell" }
  var after = spring()
  Form.stage(StageForm.changing(plan.crops[1], 1, at)).apply(edit after)
  expect after == plan
}

test "the greenhouse's form gives back what it was opened on" (greenhouse: Greenhouse) {
  var plan = spring()
  Form.greenhouse(GreenhouseForm.new(greenhouse)).apply(edit plan)
  expect plan == Plan { ..spring(), greenhouse }
}

test "an order's form changes that crop's pots for that week, and nothing else" (
  week: Week,
  pots: Pots,
) {
  var plan = spring(), expected = spring()
  Form.order(OrderForm { crop: 1, week, pots: "{pots}" }).apply(edit plan)
  expected.crops[1].orders[date("2000-01-03").plus_days(7 * week) else panic("it's a date")] = pots
  expect plan == expected
}

test "the ends of each range are accepted" {
  (weeks, cells, area, loss) = each((1, 1, "0.01", 0), (104, 10_000, "100", 99))
  form = StageForm {
    crop: 0,
    position: 0,
    is_new: false,
    name: "Cell",
    weeks: "{weeks}",
    cells_per_tray: "{cells}",
    tray_area: area,
    loss_percent: "{loss}",
  }

  var plan = spring()
  form.apply(edit plan)
  stage = plan.crops[0].stages[0]
  expect (stage.weeks, stage.cells_per_tray, area_field(stage.tray_area), stage.loss_percent)
    == (weeks, cells, area, loss)
  expect read_bench_area("10000000", "Heated") == 10_000_000
  OrderForm { crop: 0, week: 1000, pots: "1000000" }.apply(edit plan)
  expect plan.crops[0].orders.values() == [100, 1_000_000]
}
