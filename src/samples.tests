// Crops and dates that the tests share.
import json
import time { Date }
import ./calendar { Week }
import ./plan {
  Bench, Cells, Crop, Greenhouse, Hardiness, HoldWeeks, LossPercent, Plan, Pots, Stage, StageWeeks,
  Stages, TrayArea,
}
import ./sheet { BenchWeek, Sheet }

pub fn date(text: Str) -> Date { Date.parse(text) else panic("{text} isn't a date") }

pub fn week(text: Str) -> Week {
  calendar.week_of(date(text)) else panic("{text} has no week")
}

pub fn row_index(sheet: Sheet, monday: Str) -> Size {
  sheet.weeks.find_where(row => row.week == week(monday)) else panic("{monday} has no row")
}

pub fn row_on(sheet: Sheet, monday: Str) -> BenchWeek { sheet.weeks[row_index(sheet, monday)] }

// Every tray takes 1.5 square feet.
pub fn stage(name: Str, weeks: StageWeeks, cells: Cells, loss: LossPercent, bench: Bench) -> Stage {
  Stage { name, weeks, cells_per_tray: cells, tray_area: 1.5, loss_percent: loss, bench }
}

pub fn tomato() -> Crop {
  stages = [stage("Plug", 3, 72, 20, :heated), stage("Pot", 4, 18, 5, :unheated)]
  Crop { name: "Tomato", hardiness: :tender, stages }
}

pub fn pansy() -> Crop {
  stages = [stage("Plug", 2, 100, 0, :heated), stage("Pack", 3, 10, 0, :unheated)]
  Crop { name: "Pansy", hardiness: :hardy, stages }
}

pub fn ordered(crop: Crop, orders: [(Str, Pots)]) -> Crop {
  Crop { ..crop, orders: Map.of(orders, order => (date(order.0), order.1)) }
}

// The tomatoes take 6 heated square feet from 22 March, and 18 unheated from 12 April. The pansies
// take 1.5 heated from 29 March, and 15 unheated from 12 April.
pub fn spring() -> Plan {
  Plan {
    greenhouse: Greenhouse { heated_area: 7, unheated_area: 20, frost_date: date("2027-05-01") },
    crops: [ordered(pansy(), [("2027-05-03", 100)]), ordered(tomato(), [("2027-05-10", 200)])],
  }
}

// One order of peppers for 26 April, with 100 heated square feet and 24 unheated.
pub fn peppers(hardiness: Hardiness, pots: Pots, stages: Stages) -> Plan {
  Plan {
    greenhouse: Greenhouse { heated_area: 100, unheated_area: 24, frost_date: date("2027-05-08") },
    crops: [ordered(Crop { name: "Pepper", hardiness, stages }, [("2027-04-26", pots)])],
  }
}

// A quarter of the seeds fail, and the next stage keeps the same trays.
pub fn moved_peppers(hardiness: Hardiness) -> Plan {
  stages = [stage("Germinate", 2, 50, 25, :heated), stage("Grow on", 2, 50, 0, :unheated)]
  peppers(hardiness, 750, stages)
}

// They're sown on 22 March, moved twice, repotted and moved again, a week apart.
pub fn five_stage_peppers() -> Plan {
  peppers(:hardy, 540, [
    stage("Germinate", 1, 50, 25, :heated),
    stage("Sprout", 1, 50, 20, :heated),
    stage("Cool", 1, 50, 0, :unheated),
    stage("Pot", 1, 18, 10, :unheated),
    stage("Finish", 1, 18, 0, :unheated),
  ])
}

// They can hold 2 weeks. Unless they're early, they're sown on 19 April, and from 3 May they take
// 15 of the 10 unheated square feet.
pub fn held_peppers(weeks_early: HoldWeeks) -> Plan {
  stages = [stage("Plug", 2, 100, 0, :heated), stage("Pot", 2, 20, 10, :unheated)]
  pepper = Crop { name: "Pepper", hardiness: :tender, can_hold_weeks: 2, stages }
  var crop = ordered(pepper, [("2027-05-17", 180)])
  if weeks_early > 0 { crop.weeks_early[date("2027-05-17")] = weeks_early }
  Plan {
    greenhouse: Greenhouse { heated_area: 100, unheated_area: 10, frost_date: date("2027-05-08") },
    crops: [crop],
  }
}

pub const sample_file: [u8] = embed "../examples/spring.json"

pub fn sample_season() -> Plan { json.decode<Plan>(sample_file) }

// The sample season's file, as it was before crops could hold.
pub fn old_sample_file() -> Text { sample_file.utf8_lossy().replace(`"can_hold_weeks": 2,`, "") }

// The parts of a generated plan. The ranges are small so that batches overlap and benches fill.
type Few = Int where 0 <= it <= 7
pub type Some = Int where 0 <= it <= 99

pub data StageDraw {
  weeks: Few,
  cells: Some,
  tray: Few,
  loss: Few,
  bench: Bench,
  keeps_trays: Bool,
}

const tray_areas: List<TrayArea> = [1.5, 2, 0.33, 1.6, 0.01, 2.75, 1, 100]

// Two stages would seldom draw the same trays by chance.
fn StageDraw.to_stage(self, name: Str, before: Stage?) -> Stage {
  drawn = stage(name, @weeks + 1, @cells + 1, @loss * 7, @bench)
  if @keeps_trays and before is some(kept) {
    return Stage { ..drawn, cells_per_tray: kept.cells_per_tray, tray_area: kept.tray_area }
  }

  Stage { ..drawn, tray_area: tray_areas[@tray] }
}

pub data CropDraw {
  hardiness: Hardiness,
  first: StageDraw,
  later: List<StageDraw>,
  can_hold: HoldWeeks,
  orders: List<OrderDraw>,
}

pub data OrderDraw { week: Few, pots: Some, early: HoldWeeks? }

pub data PlanDraw { heated: Some, unheated: Some, frost_day: Some?, crops: List<CropDraw> }

pub fn PlanDraw.to_plan(self) -> Plan {
  var crops = List<Crop>()
  for index, crop in @crops {
    var stages = List<Stage>()
    for draw in [crop.first] + crop.later.first_items(4) {
      stages.push(draw.to_stage("Stage {stages.size + 1}", stages.last()))
    }

    var orders = Map<Date, Pots>(), weeks_early = Map<Date, HoldWeeks>()
    for order in crop.orders {
      monday = calendar.monday(week("2027-04-05") + order.week)
      orders[monday] = order.pots * 3 + 1
      if order.early is some(weeks) { weeks_early[monday] = min(weeks, crop.can_hold) }
    }

    crops.push(Crop {
      name: "Crop {index}",
      hardiness: crop.hardiness,
      can_hold_weeks: crop.can_hold,
      stages,
      orders,
      weeks_early,
    })
  }

  greenhouse = Greenhouse {
    heated_area: plan.Area.units(@heated * 100),
    unheated_area: plan.Area.units(@unheated * 100),
    frost_date: @frost_day.map(days => date("2027-03-01").plus_days(days) else panic("it's near")),
  }

  Plan { greenhouse, crops }
}
