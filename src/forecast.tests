import ./model
import ./plan { Plan, Pots }
import ./samples { PlanDraw, sample_season, week }

test "each kind of bench lacks what's left after the moves outside" {
  sheet = Sheet.new(sample_season())
  forecast = Forecast.new(sheet)
  (monday, heated, unheated) = each(
    ("2027-04-05", 0, 0),
    ("2027-04-12", 1040, 0),
    ("2027-05-03", 0, 1360),
    ("2028-01-03", 0, 0),
  )
  expect forecast.lack_on(:heated, week(monday)) == Area.units(heated)
  expect forecast.lack_on(:unheated, week(monday)) == Area.units(unheated)
}

type FewPots = Int where 1 <= it <= 400

test "a forecast matches a plain model of the changed plan, in every week" (
  draw: PlanDraw,
  choice: u8,
  pots: FewPots?,
  early: plan.HoldWeeks,
) {
  sheet = Sheet.new(draw.to_plan())
  if sheet.batches.is_empty() { return }
  before = sheet.batches[choice % sheet.batches.size]
  var after = copy sheet.plan, changed: Batch? = none
  edit crop = after.crops[after.crop_index(before.crop)]
  crop.set_pots(before.ready, pots)
  if pots is some(count) {
    crop.set_weeks_early(before.ready, min(early, crop.can_hold_weeks))
    changed = Batch.new(crop, before.ready, count, min(early, crop.can_hold_weeks))
  }

  forecast = Forecast.new(sheet)
  (rows, changed_rows) = (model.weeks(sheet.plan), model.weeks(after))
  for monday in (rows + changed_rows).map(row => row.monday) {
    at = calendar.week_of(monday) else panic("it's in the calendar")
    expect forecast.short(at) == model.short_on(rows, monday)
    expect forecast.short_with(before, changed, at) == model.short_on(changed_rows, monday)
  }
}
