import ./model { ModelBatch }
import ./plan { Plan }
import ./samples { CropDraw, OrderDraw, PlanDraw, date, held_peppers, ordered, sample_season, week }
import ./sheet { Sheet }

// Returns the message, whether the orders are put off or not.
fn outcome(edit crop: Crop, from: Str, today: Str = "2027-01-07") -> Text {
  tally = apply(edit crop, week(from), date(today)) catch refusal { return refusal.message }
  tally.message(crop.name)
}

fn orders_of(crop: Crop) -> List<Text> {
  crop.orders.map((monday, pots) => "{monday} {pots} {crop.weeks_early_for(monday)}").sorted()
}

test "a batch counts as sown once the Sunday of its sowing week is over" {
  (today, sown) = each(("2027-04-11", 0), ("2027-04-12", 0), ("2027-04-18", 0), ("2027-04-19", 1))
  var crop = copy held_peppers(1).crops[0]
  expect outcome(edit crop, "2027-05-17", today) == "Put off Pepper: 1 order, {sown} already sown."
  expect orders_of(crop) == ["2027-05-24 180 {1 + sown}"]
}

test "a week can be put off until its Sunday is over" {
  var crop = copy held_peppers(0).crops[0]
  expect outcome(edit crop, "2027-05-17", "2027-05-24") == "The week of 17 May 2027 has passed."
  expect outcome(edit crop, "2027-05-17", "2027-05-23")
    == "Put off Pepper: 1 order, 1 already sown."
}

test "each order takes its own weeks early along, however the file lists them" {
  var crop = ordered(held_peppers(0).crops[0], [
    ("2027-05-24", 3),
    ("2027-05-10", 1),
    ("2028-01-03", 4),
    ("2027-05-17", 2),
  ])
  crop.set_weeks_early(week("2027-05-10"), 1)
  crop.set_weeks_early(week("2027-05-17"), 2)
  expect outcome(edit crop, "2027-05-17") == "Put off Pepper: 3 orders, 0 already sown."
  expect orders_of(crop) == ["2027-05-10 1 1", "2027-05-24 2 2", "2027-05-31 3 0", "2028-01-10 4 0"]
}

test "a sown batch never waits longer than its crop can hold" {
  var tomato = copy sample_season().crops[2]
  for monday in ["2027-05-17", "2027-05-10"] { tomato.set_weeks_early(week(monday), 2) }
  before = copy tomato
  expect outcome(edit tomato, "2027-05-03", "2027-03-31")
    == "Tomato for 10 May is already sown and would wait 3 weeks, but can hold 2 weeks."
  expect tomato == before

  // Those batches are no obstacle if they stay where they are.
  expect outcome(edit tomato, "2027-05-24", "2027-03-31")
    == "Put off Tomato: 2 orders, 0 already sown."
}

test "an order can be put off into the calendar's last week, and no further" {
  var crop = ordered(held_peppers(0).crops[0], [("2099-12-21", 5)])
  expect outcome(edit crop, "2000-01-03", "1999-01-01")
    == "Put off Pepper: 1 order, 0 already sown."
  expect outcome(edit crop, "2099-12-28")
    == "Pepper for 28 Dec 2099 is in the calendar's last week."
  expect outcome(edit crop, "2099-12-28", "2100-06-01") == "The week of 28 Dec 2099 has passed."
  expect orders_of(crop) == ["2099-12-28 5 0"]
}

type Weeks = Int where 0 <= it <= 9

// The first crop is put off. Its orders are for the eight weeks from 5 April.
data Attempt { crop: CropDraw, order: OrderDraw, rest: PlanDraw, from: Weeks, days: samples.Some }

fn Attempt.plan(self) -> Plan {
  var crops: List<CropDraw> = [CropDraw { ..@crop, orders: @crop.orders + [@order] }]
  crops.extend(@rest.crops.first_items(2))
  PlanDraw { ..@rest, crops }.to_plan()
}

fn Attempt.week(self) -> Week { week("2027-03-29") + @from }

fn Attempt.today(self) -> Date {
  calendar.monday(@week()).plus_days(8 - @days) else panic("it's near")
}

fn in_order(batches: [ModelBatch]) -> List<ModelBatch> {
  batches.sorted_by(batch => (batch.crop, batch.sale))
}

test "putting off matches a plain model" (attempt: Attempt) {
  (before, today) = (attempt.plan(), attempt.today())
  expected = model.put_off(before, before.crops[0], calendar.monday(attempt.week()), today)
  var after = copy before
  tally = apply(edit after.crops[0], attempt.week(), today) catch _ {
    expect expected is none and after == before
    return
  }

  batches = expected else panic("it should have been refused")
  expect in_order(model.batches(after)) == in_order(batches)
  was = model.batches(before)
  expect tally.sown == batches.sum(batch => batch.early) - was.sum(batch => batch.early)
  expect tally.orders
    == before.crops[0].orders.count((sale, _) => sale >= calendar.monday(attempt.week()))
}

fn quantities(sheet: Sheet) -> List<(Text, Int, List<(Int, Int)>)> {
  sheet.batches
    .sorted_by(each => (each.crop, each.ready))
    .map(each => (each.crop, each.pots, each.steps.map(step => (step.plants, step.trays))))
}

fn past_totals(sheet: Sheet, today: Date) -> List<(Week, plan.Area, plan.Area)> {
  past = sheet.weeks.filter(row => model.has_passed(calendar.monday(row.week), today))
  past.map(row => (row.week, row.heated, row.unheated))
}

fn expect_no_harm(take plan: Plan, crop: Size, from: Week, today: Date) {
  before = Sheet.new(plan)
  _ = apply(edit plan.crops[crop], from, today) catch _ { return }
  after = Sheet.new(plan)
  expect quantities(after) == quantities(before)
  expect past_totals(after, today) == past_totals(before, today)
}

test "putting off changes no batch's quantities, and no past week's totals" (attempt: Attempt) {
  expect_no_harm(attempt.plan(), 0, attempt.week(), attempt.today())
}

test "the same goes for each crop of the sample season, whatever the week" {
  this_week = week("2027-01-18") + each(0..20)
  for crop in 0..5 {
    for ahead in [0, 6] {
      expect_no_harm(sample_season(), crop, this_week + ahead, calendar.monday(this_week))
    }
  }
}
