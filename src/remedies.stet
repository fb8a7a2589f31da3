// Finds the changes to one batch that make room in a week that's short of space.
import time { Date }
import ./batch { Batch }
import ./calendar { Week }
import ./forecast { Forecast }
import ./jobs { area_text, count_text }
import ./plan { Area, Crop, HoldWeeks, Plan, Pots }
import ./sheet { Sheet }

pub type Remedy {
  pub readonly batch: Batch,
  // What takes the batch's place. It's sown earlier or has fewer pots, or it's none if it's cut
  // to 0.
  pub readonly changed: Batch?,
  // The week's new Short.
  pub readonly short: Area,
  // How far Short falls, summed over the season.
  relief: Area,
}

fn Remedy.pots_left(self) -> Int { @changed?.pots else 0 }

fn Remedy.weeks_earlier(self) -> Int {
  if @changed is some(changed) { changed.weeks_early - @batch.weeks_early } else { 0 }
}

// Returns the first week that the remedy changes.
pub fn Remedy.first_week(self) -> Week { @changed?.sowing().start else @batch.sowing().start }

// The crop's name is passed in, since a screen may have to shorten it.
pub fn Remedy.line(self, crop: Str) -> Text {
  name = jobs.batch_name(crop, @batch.ready)
  action = if @weeks_earlier() > 0 {
    "Sow {name} {count_text(@weeks_earlier(), "week")} earlier"
  } else {
    "Cut {name} from {@batch.pots.with_commas()} to {count_text(@pots_left(), "pot")}"
  }

  "{action}: leaves {area_text(@short)} sq ft short"
}

// allow(slow-guard): it runs once for each change, and so does working out the whole sheet
pub fn Remedy.apply(self, edit plan: Plan) {
  edit crop = plan.crops[plan.crop_index(@batch.crop)]
  crop.set_pots(@batch.ready, @changed?.pots)
  if @changed is some(changed) { crop.set_weeks_early(@batch.ready, changed.weeks_early) }
}

// Returns the remedies for that week, with the best first.
pub fn for_week(sheet: Sheet, week: Week, today: Date) -> List<Remedy> {
  forecast = Forecast.new(sheet)
  outside = sheet.batches_outside(week)
  var found = List<Remedy>()
  for each in sheet.batches {
    if calendar.has_passed(each.sowing().start, today) { continue }
    if outside.has((each.crop, each.ready)) { continue }
    step = each.steps.first_where(step => step.covers(week)) else continue
    lack = forecast.lack_on(step.stage.bench, week)
    if lack == 0 { continue }

    crop = sheet.plan.crops[sheet.plan.crop_index(each.crop)]
    for changed in earlier_sowings(crop, each, today) {
      if weigh(forecast, each, changed, week) is some(remedy) { found.push(remedy) }
    }

    smaller = largest_within(crop, each, week, step.area() - lack)
    if weigh(forecast, each, smaller, week) is some(remedy) { found.push(remedy) }
  }

  found.sort_by(remedy => remedy.rank())
  found
}

fn earlier_sowings(crop: Crop, each: Batch, today: Date) -> List<Batch> {
  var found = List<Batch>()
  for further in 1..crop.can_hold_weeks - each.weeks_early + 1 {
    start = Week.of(each.sowing().start - further) else break
    if calendar.has_passed(start, today) { break }
    found.push(replanned(crop, each.ready, each.pots, each.weeks_early + further))
  }

  found
}

// A try has no more pots than a batch that's been planned, and is sown within the calendar.
fn replanned(crop: Crop, ready: Week, pots: Pots, weeks_early: HoldWeeks) -> Batch {
  Batch.new(crop, ready, pots, weeks_early) catch _ { panic("a try is within the limits") }
}

// Returns the batch cut by the fewest pots that leave it no more than `area` in that week, or none
// if even one pot would take more. Fewer pots never take more space, so it can search by halves.
fn largest_within(crop: Crop, each: Batch, week: Week, area: Area) -> Batch? {
  var best: Batch? = none, low = 0, high: Int = each.pots
  while high - low > 1 {
    pots = (low + high) / 2
    smaller = replanned(crop, each.ready, pots, each.weeks_early)
    if smaller.area_on(:heated, week) + smaller.area_on(:unheated, week) <= area {
      (best, low) = (smaller, pots)
    } else {
      high = pots
    }
  }

  best
}

// Returns none unless the change makes that week's Short fall, and no week's rise.
fn weigh(forecast: Forecast, each: Batch, changed: Batch?, week: Week) -> Remedy? {
  short = forecast.short_with(each, changed, week)
  if short >= forecast.short(week) { return none }

  var remedy = Remedy { batch: each, changed, short, relief: 0 }
  for other in remedy.first_week()..each.ready {
    fall = forecast.short(other) - forecast.short_with(each, changed, other)
    if fall < 0 { return none }
    remedy.relief += fall
  }

  remedy
}

fn Remedy.rank(self) -> (Bool, Area, Int, Area, Int, Week, Text) {
  pots_lost = @batch.pots - @pots_left()
  (pots_lost > 0, @short, pots_lost, -@relief, @weeks_earlier(), @batch.ready, @batch.crop)
}
