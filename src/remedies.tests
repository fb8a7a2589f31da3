import json
import ./jobs
import ./model
import ./plan { Greenhouse }
import ./samples {
  CropDraw, PlanDraw, date, held_peppers, old_sample_file, ordered, sample_season, stage, week,
}

fn lines(plan: Plan, monday: Str, today: Str = "2027-01-07") -> List<Text> {
  for_week(Sheet.new(plan), week(monday), date(today)).map(remedy => remedy.line())
}

fn actions(plan: Plan, monday: Str, today: Str = "2027-01-07") -> List<Text> {
  lines(plan, monday, today).map(line => "{line.cut(':').0}")
}

test "an early batch is cut by the fewest pots that free what's lacking" {
  expect lines(held_peppers(2), "2027-04-26")
    == ["Cut Pepper for 17 May from 180 to 108 pots: leaves 0 sq ft short"]
}

test "a cut that frees exactly what's lacking is enough" {
  var plan = held_peppers(2)
  (area, pots) = each((Area.units(1200), "144"), (Area.units(1199), "126"))
  plan.greenhouse.unheated_area = area
  expect actions(plan, "2027-04-26") == ["Cut Pepper for 17 May from 180 to {pots} pots"]
}

test "earlier sowings come before cuts, and a batch that's too small is cut to 0" {
  found = lines(sample_season(), "2027-04-12")
  expect found.size == 16
  expect found[..10] == [
    "Sow Tomato for 3 May 2 weeks earlier: leaves 0 sq ft short",
    "Sow Petunia for 10 May 2 weeks earlier: leaves 0 sq ft short",
    "Sow Petunia for 3 May 1 week earlier: leaves 0 sq ft short",
    "Sow Petunia for 3 May 2 weeks earlier: leaves 0 sq ft short",
    "Cut Tomato for 10 May from 600 to 495 pots: leaves 0 sq ft short",
    "Cut Tomato for 3 May from 300 to 188 pots: leaves 0 sq ft short",
    "Cut Petunia for 10 May from 600 to 485 pots: leaves 0 sq ft short",
    "Cut Petunia for 3 May from 500 to 385 pots: leaves 0 sq ft short",
    "Cut Petunia for 17 May from 400 to 284 pots: leaves 0 sq ft short",
    "Cut Tomato for 17 May from 600 to 0 pots: leaves 0.8 sq ft short",
  ]
}

test "a sowing that would make another week shorter isn't listed" {
  found = actions(sample_season(), "2027-04-19")
  expect found.size == 15
  expect found.filter(action => action.starts_with("Sow")) == [
    "Sow Tomato for 3 May 2 weeks earlier",
    "Sow Petunia for 10 May 2 weeks earlier",
    "Sow Tomato for 3 May 1 week earlier",
    "Sow Petunia for 10 May 1 week earlier",
  ]
}

test "a sowing may be this week, but not in one that has passed" {
  sowing = "Sow Tomato for 3 May 1 week earlier"
  cut = "Cut Petunia for 17 May from 400 to 116 pots: leaves 0 sq ft short"
  found = lines(sample_season(), "2027-04-19", each("2027-03-08", "2027-03-10", "2027-03-14"))
  expect found.filter(line => line.starts_with("Sow")).map(line => "{line.cut(':').0}") == [sowing]
  expect found.has(cut) and not found.any(line => line.contains("Petunia for 10 May"))

  later = lines(sample_season(), "2027-04-19", each("2027-03-15", "2027-03-17"))
  expect not later.has(cut) and not later.any(line => line.starts_with(sowing))
}

test "in a plan from before crops could hold, there are only cuts" {
  expect lines(json.decode_saved<Plan>(old_sample_file()), "2027-04-12")
    == lines(sample_season(), "2027-04-12")[4..]
}

// Each crop has one pot for 10 May, which takes heat for two weeks and then none for one.
fn crowded(names: [Str], can_hold_weeks: HoldWeeks) -> Plan {
  stages = [stage("Plug", 2, 1, 0, :heated), stage("Pot", 1, 1, 0, :unheated)]
  crops = names.map(name => {
    ordered(Crop { name, hardiness: :tender, can_hold_weeks, stages }, [("2027-05-10", 1)])
  })

  Plan { greenhouse: Greenhouse { heated_area: 1.5, unheated_area: 9, frost_date: none }, crops }
}

test "ties go to the least Short over the season, the fewest weeks, and then by name" {
  expect actions(crowded(["Sage", "Dill"], 3), "2027-04-26") == [
    "Sow Dill for 10 May 2 weeks earlier",
    "Sow Sage for 10 May 2 weeks earlier",
    "Sow Dill for 10 May 3 weeks earlier",
    "Sow Sage for 10 May 3 weeks earlier",
    "Sow Dill for 10 May 1 week earlier",
    "Sow Sage for 10 May 1 week earlier",
    "Cut Dill for 10 May from 1 to 0 pots",
    "Cut Sage for 10 May from 1 to 0 pots",
  ]
}

test "a batch that's already early is offered only the further weeks" {
  var plan = crowded(["Dill", "Sage"], 3)
  plan.crops[0].weeks_early[date("2027-05-10")] = 1
  expect actions(plan, "2027-04-19").filter(action => action.starts_with("Sow Dill"))
    == ["Sow Dill for 10 May 1 week earlier", "Sow Dill for 10 May 2 weeks earlier"]
}

test "the earlier sale goes before the first by name" {
  var plan = crowded(["Dill", "Sage"], 0)
  plan.crops[1] = ordered(plan.crops[1], [("2027-05-03", 1)])
  expect actions(plan, "2027-04-19")
    == ["Cut Sage for 3 May from 1 to 0 pots", "Cut Dill for 10 May from 1 to 0 pots"]
}

test "the ends of the calendar, and a today that's outside it" {
  var plan = crowded(["Dill", "Sage"], 8)
  for edit crop in plan.crops { crop = ordered(crop, [("2000-01-31", 1), ("2099-12-28", 1)]) }
  expect actions(plan, "2000-01-17", "1999-01-01").filter(action => action.contains("Dill"))
    == ["Sow Dill for 31 Jan 1 week earlier", "Cut Dill for 31 Jan from 1 to 0 pots"]
  expect actions(plan, "2099-12-14").size == 18 and actions(plan, "2099-12-14", "2100-06-01") == []
}

type Tenths = Int where 0 <= it <= 10

// It has two or three crops with a few orders, so that the model is quick.
data Season {
  crops: (CropDraw, CropDraw, CropDraw?),
  frost_day: samples.Some?,
  // How much of its peak each kind of bench lacks.
  heated: Tenths,
  unheated: Tenths,
  // Today is this many days before a week after one of the sowings.
  sowing: u8,
  days: samples.Some,
}

fn Season.plan(self) -> Plan {
  var crops: List<CropDraw> = [@crops.0, @crops.1]
  if @crops.2 is some(third) { crops.push(third) }
  for edit crop in crops {
    crop.orders =
      crop.orders.first_items(2) + [samples.OrderDraw { week: 3, pots: 30, early: none }]
    crop.later.truncate(2)
  }

  var plan = PlanDraw { heated: 0, unheated: 0, frost_day: @frost_day, crops }.to_plan()
  rows = model.weeks(plan)
  plan.greenhouse.heated_area = below_peak(rows.map(row => row.heated), @heated)
  plan.greenhouse.unheated_area = below_peak(rows.map(row => row.unheated), @unheated)
  plan
}

fn below_peak(areas: [Area], tenths: Tenths) -> Area {
  Area.units((areas.max() else 0).units * (10 - tenths) / 10)
}

fn Season.today(self) -> Date {
  batches = model.batches(@plan())
  batches[@sowing % batches.size].stays[0].monday.plus_days(7 - @days) else panic("it's near")
}

test "every week's list matches a plain model" (season: Season) {
  (sheet, today) = (Sheet.new(season.plan()), season.today())
  for row in sheet.weeks {
    expect for_week(sheet, row.week, today).map(remedy => remedy.line())
      == model.remedies(sheet.plan, calendar.monday(row.week), today)
  }
}

fn short_in(sheet: Sheet, week: Week) -> Area {
  sheet.shortfall(sheet.weeks.first_where(row => row.week == week) else return 0)
}

fn past_pages(sheet: Sheet, today: Date) -> List<Text> {
  past = sheet.weeks.filter(row => model.has_passed(calendar.monday(row.week), today))
  past.map(row => jobs.page(sheet, row))
}

fn expect_no_harm(plan: Plan, today: Date) {
  before = Sheet.new(plan)
  for row in before.weeks {
    for remedy in for_week(before, row.week, today) {
      var changed = copy plan
      remedy.apply(edit changed)
      after = Sheet.new(changed)
      expect short_in(after, row.week) == remedy.short and remedy.short < before.shortfall(row)
      expect after.weeks.all(each => after.shortfall(each) <= short_in(before, each.week))
      expect before.batches.filter(each => not after.batches.has(each)) == [remedy.batch]
      expect after.batches.filter(each => not before.batches.has(each))
        == if remedy.changed is some(batch) { [batch] } else { [] }
      expect past_pages(after, today) == past_pages(before, today)
    }
  }
}

test "a remedy does just what it says, and changes no page that has passed" (season: Season) {
  expect_no_harm(season.plan(), season.today())
}

test "the same goes for the sample season, whatever the week" {
  expect_no_harm(sample_season(), calendar.monday(week("2027-02-01") + each(0..12)))
}
