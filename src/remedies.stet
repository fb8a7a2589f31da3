// Finds the changes to one batch that make room in a week that's short of space.
import time { Date }
import ./batch { Batch }
import ./calendar { Week }
import ./forecast { Forecast, is_unchanged, lacking_with }
import ./plan { Area, Crop, HoldWeeks, Plan, Pots }
import ./sheet { Sheet, space_lacking }
import ./wording { area_text, count_text }

pub type Remedy {
  pub readonly batch: Batch,
  // What takes the batch's place. It's sown earlier or has fewer pots, or it's none if it's cut
  // to 0.
  pub readonly changed: Batch?,
  // The week's new Short.
  pub readonly short: Area,
  // How far Short falls, summed over the season.
  relief: Area,
}
  claim if @changed is some(changed) { is_earlier(changed, @batch) or is_smaller(changed, @batch) }

spec fn is_earlier(changed: Batch, each: Batch) -> Bool {
  batch.are_for_same_sale(changed, each)
    and changed.pots == each.pots
    and changed.weeks_early > each.weeks_early
}

spec fn is_smaller(changed: Batch, each: Batch) -> Bool {
  batch.are_for_same_sale(changed, each)
    and changed.pots < each.pots
    and changed.weeks_early == each.weeks_early
}

// By the forecast, that week's Short falls to the remedy's figure, and no week's Short rises.
pub spec fn makes_room(remedy: Remedy, sheet: Sheet, week: Week) -> Bool {
  sheet.batches.has(remedy.batch)
    and remedy.short == lacking_with(sheet, remedy.batch, remedy.changed, week)
    and remedy.short < space_lacking(sheet, week)
    and every other: Week {
      lacking_with(sheet, remedy.batch, remedy.changed, other) <= space_lacking(sheet, other)
    }
}

fn Remedy.pots_left(self) -> Int { @changed?.pots else 0 }

fn Remedy.weeks_earlier(self) -> Int {
  if @changed is some(changed) { changed.weeks_early - @batch.weeks_early } else { 0 }
}

// Returns the first week that the remedy changes.
pub fn Remedy.first_week(self) -> Week { @changed?.sowing().start else @batch.sowing().start }

pub fn Remedy.line(self) -> Text {
  spec sale = "{@batch.crop} for {calendar.short_name(@batch.ready)} ".bytes
  spec figure = ": leaves {area_text(@short)} sq ft short".bytes
  claim if @changed is some(changed) and is_earlier(changed, @batch) {
    weeks = wording.with_plural(changed.weeks_early - @batch.weeks_early, "week")
    result == "Sow ".bytes + sale + weeks + " earlier".bytes + figure
  } else {
    left = wording.with_plural(@changed?.pots else 0, "pot")
    result
      == "Cut ".bytes
        + sale
        + "from ".bytes
        + decimal_with_commas(@batch.pots)
        + " to ".bytes
        + left
        + figure
  }

  name = wording.batch_name(@batch.id())
  action = if @weeks_earlier() > 0 {
    "Sow {name} {count_text(@weeks_earlier(), "week")} earlier"
  } else {
    "Cut {name} from {@batch.pots.with_commas()} to {count_text(@pots_left(), "pot")}"
  }

  "{action}: leaves {area_text(@short)} sq ft short"
}

// allow(slow-guard): it runs once for each change, and so does working out the whole sheet
pub fn Remedy.apply(self, edit plan: Plan) {
  claim is_applied(self, old plan, plan)

  edit crop = plan.crops[plan.crop_index(@batch.crop)]
  crop.set_pots(@batch.ready, @changed?.pots)
  if @changed is some(changed) { crop.set_weeks_early(@batch.ready, changed.weeks_early) }
}

// The second plan has the remedy's pots and weeks for its order, and nothing else is different.
pub spec fn is_applied(remedy: Remedy, before: Plan, after: Plan) -> Bool {
  before.greenhouse == after.greenhouse
    and before.crops.size == after.crops.size
    and every index, crop in before.crops {
      if crop.name == remedy.batch.crop {
        has_changed_order(remedy, crop, after.crops[index])
      } else {
        identical(crop, after.crops[index])
      }
    }
}

spec fn has_changed_order(remedy: Remedy, before: Crop, after: Crop) -> Bool {
  sale = calendar.monday(remedy.batch.ready)
  plan.differ_in_order(before, after, sale)
    and after.orders.get(sale) == remedy.changed?.pots
    and after.weeks_early_for(sale) == (remedy.changed?.weeks_early else 0)
}

// Returns the remedies for that week, with the best first.
pub fn for_week(sheet: Sheet, week: Week, today: Date) -> List<Remedy> {
  claim every remedy in result { makes_room(remedy, sheet, week) }
  claim every remedy in result { not calendar.has_passed(remedy.first_week(), today) }

  forecast = Forecast.new(sheet)
  outside = sheet.batches_outside(week)
  var found = List<Remedy>()
  for each in sheet.batches {
    if calendar.has_passed(each.sowing().start, today) { continue }
    if outside.has(each.id()) { continue }
    step = each.steps.first_where(step => step.covers(week)) else continue
    lack = forecast.lack_on(step.stage.bench, week)
    if lack == 0 { continue }

    crop = crop_of(sheet, each)
    for changed in earlier_sowings(crop, each, today) {
      if weigh(forecast, each, changed, week) is some(remedy) { found.push(remedy) }
    }

    smaller = largest_within(crop, each, week, step.area() - lack)
    if weigh(forecast, each, smaller, week) is some(remedy) { found.push(remedy) }
  }

  found.sort_by(remedy => remedy.rank())
  found
}

fn crop_of(sheet: Sheet, each: Batch) -> read Crop {
  proved require sheet.batches.has(each)
  claim batch.is_of_crop(each, result)

  sheet.plan.crops[sheet.plan.crop_index(each.crop)]
}

fn earlier_sowings(crop: Crop, each: Batch, today: Date) -> List<Batch> {
  proved require batch.is_of_crop(each, crop)
  claim every changed in result {
    is_earlier(changed, each) and not calendar.has_passed(changed.sowing().start, today)
  }

  var found = List<Batch>()
  for further in 1..crop.can_hold_weeks - each.weeks_early + 1 {
    start = Week.of(each.sowing().start - further) else break
    if calendar.has_passed(start, today) { break }
    earlier = replanned(crop, each.ready, each.pots, each.weeks_early + further)
    proof batch.starts_by_weeks_early(earlier, each, 0)
    found.push(earlier)
  }

  found
}

// A try has no more pots than a batch that's been planned, and is sown within the calendar.
fn replanned(crop: Crop, ready: Week, pots: Pots, weeks_early: HoldWeeks) -> Batch {
  Batch.new(crop, ready, pots, weeks_early) catch _ { panic("a try is within the limits") }
}

// Returns the batch cut by the fewest pots that leave it no more than `area` in that week, or none
// if even one pot would take more. Fewer pots never take more space, so it can search by halves.
fn largest_within(crop: Crop, each: Batch, week: Week, area: Area) -> Batch? {
  proved require batch.is_of_crop(each, crop)
  claim if result is some(changed) {
    is_smaller(changed, each) and changed.sowing().start == each.sowing().start
  }

  var best: Batch? = none, low = 0, high: Int = each.pots
  while high - low > 1 {
    pots = (low + high) / 2
    smaller = replanned(crop, each.ready, pots, each.weeks_early)
    proof batch.starts_by_weeks_early(smaller, each, 0)
    if smaller.area_on(:heated, week) + smaller.area_on(:unheated, week) <= area {
      (best, low) = (smaller, pots)
    } else {
      high = pots
    }
  }

  best
}

// Returns none unless the change makes that week's Short fall, and no week's rise.
fn weigh(forecast: Forecast, each: Batch, changed: Batch?, week: Week) -> Remedy? {
  proved require forecast.sheet.batches.has(each)
  proved require if changed is some(other) { is_earlier(other, each) or is_smaller(other, each) }
  claim if result is some(remedy) {
    remedy.batch == each and remedy.changed == changed and makes_room(remedy, forecast.sheet, week)
  }

  short = forecast.short_with(each, changed, week)
  if short >= forecast.short(week) { return none }

  var remedy = Remedy { batch: each, changed, short, relief: 0 }
  first = remedy.first_week()
  for other in first..each.ready {
    invariant every done in first..other {
      lacking_with(forecast.sheet, each, changed, done) <= space_lacking(forecast.sheet, done)
    }

    fall = forecast.short(other) - forecast.short_with(each, changed, other)
    if fall < 0 { return none }
    remedy.relief += fall
  }

  prove every other: Week {
    lacking_with(forecast.sheet, each, changed, other) <= space_lacking(forecast.sheet, other)
  } by {
    is_unchanged(forecast.sheet, each, changed, other)
  }

  remedy
}

fn Remedy.rank(self) -> (Bool, Area, Int, Area, Int, Week, Text) {
  pots_lost = @batch.pots - @pots_left()
  (pots_lost > 0, @short, pots_lost, -@relief, @weeks_earlier(), @batch.ready, @batch.crop)
}

// In a whole new sheet, that week's Short has fallen to the remedy's figure, no week's Short has
// risen, and every other batch is as it was.
pub proof fn does_what_it_says(remedy: Remedy, before: Sheet, after: Sheet, week: Week) {
  require makes_room(remedy, before, week) and is_applied(remedy, before.plan, after.plan)
  claim space_lacking(after, week) == remedy.short and remedy.short < space_lacking(before, week)
  claim every other: Week { space_lacking(after, other) <= space_lacking(before, other) }
  claim forecast.differ_in(before, after, remedy.batch, remedy.changed)

  changes_one_batch(remedy, before, after)
  prove every other: Week {
    space_lacking(after, other) == lacking_with(before, remedy.batch, remedy.changed, other)
  } by {
    forecast.comes_true(before, after, remedy.batch, remedy.changed, other)
  }
}

// A week that has passed has the same Short, and the same batches growing or ready.
pub proof fn leaves_the_past(remedy: Remedy, before: Sheet, after: Sheet, week: Week, today: Date) {
  require before.batches.has(remedy.batch) and is_applied(remedy, before.plan, after.plan)
  require calendar.has_passed(week, today) and not calendar.has_passed(remedy.first_week(), today)
  claim space_lacking(after, week) == space_lacking(before, week)
  claim every each in before.batches { each.steps[0].start > week or after.batches.has(each) }
  claim every each in after.batches { each.steps[0].start > week or before.batches.has(each) }

  starts_at_first_week(remedy)
  changes_one_batch(remedy, before, after)
  forecast.comes_true(before, after, remedy.batch, remedy.changed, week)
  is_unchanged(before, remedy.batch, remedy.changed, week)
}

proof fn starts_at_first_week(remedy: Remedy) {
  claim remedy.first_week() <= remedy.batch.steps[0].start

  if remedy.changed is some(changed) { batch.starts_by_weeks_early(changed, remedy.batch, 0) }
}

proof fn changes_one_batch(remedy: Remedy, before: Sheet, after: Sheet) {
  require before.batches.has(remedy.batch) and is_applied(remedy, before.plan, after.plan)
  claim forecast.differ_in(before, after, remedy.batch, remedy.changed)

  prove every each in before.batches { each == remedy.batch or after.batches.has(each) } by {
    if each != remedy.batch { is_kept(remedy, before, after, each) }
  }

  prove every each in after.batches {
    each == remedy.changed or (each != remedy.batch and before.batches.has(each))
  } by {
    is_not_new(remedy, before, after, each)
  }

  if remedy.changed is some(changed) { has_changed_batch(remedy, before, after, changed) }
}

proof fn has_changed_batch(remedy: Remedy, before: Sheet, after: Sheet, changed: Batch) {
  require before.batches.has(remedy.batch) and is_applied(remedy, before.plan, after.plan)
  require remedy.changed == changed
  claim after.batches.has(changed)

  at = sheet.crop_position(before, remedy.batch)
  prove has_changed_order(remedy, before.plan.crops[at], after.plan.crops[at])
  prove changed.ready == remedy.batch.ready
  prove after.plan.crops[at].weeks_early_for(calendar.monday(changed.ready)) == changed.weeks_early
  sheet.has_batch(after, at, changed)
}

proof fn is_kept(remedy: Remedy, before: Sheet, after: Sheet, each: Batch) {
  require before.batches.has(remedy.batch) and is_applied(remedy, before.plan, after.plan)
  require before.batches.has(each) and each != remedy.batch
  claim after.batches.has(each)

  prove each.id() != remedy.batch.id()

  sheet.has_batch(after, sheet.crop_position(before, each), each)
}

proof fn is_not_new(remedy: Remedy, before: Sheet, after: Sheet, each: Batch) {
  require before.batches.has(remedy.batch) and is_applied(remedy, before.plan, after.plan)
  require after.batches.has(each)
  claim each == remedy.changed or (each != remedy.batch and before.batches.has(each))

  at = sheet.crop_position(after, each)
  if each.id() != remedy.batch.id() {
    sheet.has_batch(before, at, each)
  } else if remedy.changed is some(changed) {
    prove sheet.crop_position(before, remedy.batch) == at
    batch.is_planned_one_way(each, changed)
  }
}
