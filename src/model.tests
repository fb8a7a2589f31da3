// A slow, plain planner for the tests to compare with. It's written from NOTES.md, and works in
// dates. It mustn't call the program's own rules, or a mistake in one would be in both.
import time { Date }
import ./plan { Area, Bench, Crop, Greenhouse, Hardiness, Name, Plan, Stage }

// What a batch has on the benches in the week of that Monday.
pub data Stay { monday: Date, stage: Stage, plants: Int, trays: Int }

// The stays are in order, one for each week.
pub data ModelBatch {
  crop: Name,
  hardiness: Hardiness,
  sale: Date,
  pots: Int,
  early: Int,
  stays: List<Stay>,
}

// Counts up to each quantity, and walks back through the calendar a week at a time. It then goes
// forward, and only counts trays when the plants go into a new kind.
pub fn batches(plan: Plan) -> List<ModelBatch> {
  var all = List<ModelBatch>()
  for crop in plan.crops {
    for sale, pots in crop.orders {
      var monday = sale, plants: Int = pots, stays = List<Stay>()
      for stage in reverse crop.stages {
        wanted = plants
        while plants - (plants * stage.loss_percent).ceil_div(100) < wanted { plants += 1 }
        for _ in 0..stage.weeks {
          monday = monday.plus_days(-7) else panic("it's near")
          stays.insert(0, Stay { monday, stage, plants, trays: 0 })
        }
      }

      var kind: (Int, Area) = (0, 0), trays = 0
      for edit stay in stays {
        if kind != (stay.stage.cells_per_tray, stay.stage.tray_area) {
          (kind, trays) = ((stay.stage.cells_per_tray, stay.stage.tray_area), 0)
          while trays * stay.stage.cells_per_tray < stay.plants { trays += 1 }
        }

        stay.trays = trays
      }

      // For each week that it's early, everything happens a week sooner and it then waits as it is.
      early = crop.weeks_early.get(sale) else 0
      for _ in 0..early {
        last = copy stays[stays.size - 1]
        for edit stay in stays {
          stay.monday = stay.monday.plus_days(-7) else panic("it's near")
        }

        stays.push(last)
      }

      all.push(ModelBatch { crop: crop.name, hardiness: crop.hardiness, sale, pots, early, stays })
    }
  }

  all
}

pub fn ModelBatch.space(self, monday: Date, bench: Bench) -> Area {
  stay = @stays.first_where(each => each.monday == monday) else return 0
  if stay.stage.bench == bench { stay.stage.tray_area * stay.trays } else { 0 }
}

pub fn ModelBatch.can_go_out(self, monday: Date, frost_date: Date?) -> Bool {
  if not @stays[1..].any(stay => stay.monday == monday) { return false }
  if @stays.any(stay => stay.monday >= monday and stay.stage.bench is :heated) { return false }
  if @hardiness is :hardy { return true }
  frost = frost_date else return false
  monday >= frost and @sale.day_number() - frost.day_number() <= 120
}

// `gone_out` has the batches that go outside on this Monday, in the order that they're chosen.
pub data ModelWeek {
  monday: Date,
  heated: Area,
  unheated: Area,
  outside: Area,
  short: Area,
  gone_out: List<ModelBatch>,
}

pub fn weeks(plan: Plan) -> List<ModelWeek> {
  greenhouse = plan.greenhouse
  all = batches(plan)
  mondays = all.flat_map(batch => batch.stays.map(stay => stay.monday) + [batch.sale])
  var inside = copy all, rows = List<ModelWeek>()
  for monday in Set.of(mondays).keys().sorted() {
    var gone_out = List<ModelBatch>()
    while space(inside, monday, :unheated) > greenhouse.unheated_area {
      choices = inside.filter(batch => batch.can_go_out(monday, greenhouse.frost_date))
      best = choices.min_by(batch => {
        (batch.hardiness is :tender, -batch.space(monday, :unheated).units, batch.sale, batch.crop)
      }) else break

      inside.retain(batch => batch != best)
      gone_out.push(best)
    }

    heated = space(all, monday, :heated)
    unheated = space(all, monday, :unheated)
    left = space(inside, monday, :unheated)
    short = max(heated - greenhouse.heated_area, 0) + max(left - greenhouse.unheated_area, 0)
    rows.push(ModelWeek { monday, heated, unheated, outside: unheated - left, short, gone_out })
  }

  rows
}

pub fn short_on(rows: [ModelWeek], monday: Date) -> Area {
  rows.first_where(row => row.monday == monday)?.short else 0
}

fn space(present: [ModelBatch], monday: Date, bench: Bench) -> Area {
  present.sum(batch => batch.space(monday, bench))
}

// Returns the job that the batch has on that Monday, other than going outside.
fn job_line(each: ModelBatch, monday: Date, is_out: Bool) -> Text? {
  if monday == each.sale { return "Ready   {each.crop}: {count_text(each.pots, "pot")}" }

  index = try each.stays.find_where(stay => stay.monday == monday)
  Stay { stage: now, plants, trays, .. } = each.stays[index]
  name = "{each.crop} for {day_text(each.sale)}"
  bench = if is_out { "unheated or outside" } else { now.bench.name }
  place = "in {count_text(trays, "tray")} of {now.cells_per_tray} ({now.name}, {bench})"
  if index == 0 {
    early = if each.early > 0 { ", {count_text(each.early, "week")} early" } else { "" }
    return "Sow     {name}: {count_text(trays * now.cells_per_tray, "seed")} {place}{early}"
  }

  // The stages of a drawn crop have different names.
  before = each.stays[index - 1].stage
  if before.name == now.name { return none }
  is_same_tray = (before.cells_per_tray, before.tray_area) == (now.cells_per_tray, now.tray_area)
  "{if is_same_tray { "Move   " } else { "Repot  " }} {name}: {count_text(plants, "plant")} {place}"
}

// `gone_out` has the batches that have gone outside, in this week or an earlier one.
pub fn job_lines(batches: [ModelBatch], gone_out: [ModelBatch], row: ModelWeek) -> List<Text> {
  batches.filter_map(each => job_line(each, row.monday, gone_out.has(each)))
    + row.gone_out.map(each => {
      freed = area_text(each.space(row.monday, :unheated))
      "Outside {each.crop} for {day_text(each.sale)}: suggested, to free {freed} sq ft"
    })
}

pub fn heading_lines(greenhouse: Greenhouse, row: ModelWeek) -> List<Text> {
  heated = "{area_text(row.heated)} of {area_text(greenhouse.heated_area)}"
  unheated = "{area_text(row.unheated)} of {area_text(greenhouse.unheated_area)}"
  var lines: List<Text> = [
    "Week of Monday {date_text(row.monday)}",
    "  Heated {heated} sq ft, unheated {unheated} sq ft",
  ]

  if row.heated > greenhouse.heated_area {
    over = area_text(row.heated - greenhouse.heated_area)
    lines.push("  ! Heated benches are {over} sq ft short.")
  }

  if row.unheated > greenhouse.unheated_area {
    left = row.unheated - row.outside
    outlook = if left <= greenhouse.unheated_area {
      "Moving plants outside makes room."
    } else if left < row.unheated {
      "Moving plants outside leaves them {area_text(left - greenhouse.unheated_area)} short."
    } else {
      "Nothing can go outside."
    }

    over = area_text(row.unheated - greenhouse.unheated_area)
    lines.push("  ! Unheated benches are {over} sq ft short. {outlook}")
  }

  lines
}

// `earlier` has the weeks before this Monday's.
pub fn counted_lines(earlier: [ModelWeek], monday: Date) -> List<Text> {
  earlier.flat_map(row => row.gone_out.filter(each => each.sale > monday).map(each => {
    name = "{each.crop} for {day_text(each.sale)}"
    space = area_text(each.space(monday, :unheated))
    "  Counted as outside since {day_text(row.monday)}: {name}, {space} sq ft"
  }))
}

pub fn verdict(plan: Plan, today: Date) -> Text {
  all = weeks(plan)
  rows = all.filter(row => not has_passed(row.monday, today))
  short = rows.filter(row => row.short > 0)
  if short.first() is some(first) {
    return "in {count_text(short.size, "week")}, first on {date_text(first.monday)}."
  }

  if rows.first_where(row => row.unheated > plan.greenhouse.unheated_area) is some(first) {
    return "only if plants move outside, first on {date_text(first.monday)}."
  }

  if all.is_empty() { "No pots are ordered yet." } else { "Everything fits on the benches." }
}

// Its line is listed in the order of its rank.
data ModelRemedy { line: Text, rank: (Bool, Area, Int, Area, Int, Date, Text) }

// Makes each change to a copy of the plan, and works out all of its weeks again.
pub fn remedies(plan: Plan, monday: Date, today: Date) -> List<Text> {
  rows = weeks(plan)
  row = rows.first_where(each => each.monday == monday) else return []
  var found = List<ModelRemedy>()
  for batch in batches(plan) {
    stay = batch.stays.first_where(each => each.monday == monday) else continue
    lack = match stay.stage.bench {
      :heated => row.heated - plan.greenhouse.heated_area
      :unheated => row.unheated - row.outside - plan.greenhouse.unheated_area
    }

    is_out = rows.any(each => each.monday <= monday and each.gone_out.has(batch))
    weeks_ahead = (batch.stays[0].monday.day_number() + 6 - today.day_number()).floor_div(7)
    if lack <= 0 or is_out or weeks_ahead < 0 { continue }

    crop = plan.crops.first_where(each => each.name == batch.crop) else panic("it has a crop")
    name = "{batch.crop} for {day_text(batch.sale)}"
    var tries = List<(Text, Int, Int)>()
    for sooner in 1..=min(crop.can_hold_weeks - batch.early, weeks_ahead) {
      tries.push(("Sow {name} {count_text(sooner, "week")} earlier", batch.pots, sooner))
    }

    left = pots_after_cut(crop, batch, stay, lack)
    tries.push(("Cut {name} from {batch.pots.with_commas()} to {count_text(left, "pot")}", left, 0))
    for (action, pots, sooner) in tries {
      crops = plan.crops.map(each => {
        if each == crop { with_order(crop, batch.sale, pots, batch.early + sooner) } else { each }
      })

      after = weeks(Plan { ..plan, crops })
      short = short_on(after, monday)
      if short >= row.short or after.any(each => each.short > short_on(rows, each.monday)) {
        continue
      }

      total = after.sum(each => each.short)
      found.push(ModelRemedy {
        line: "{action}: leaves {area_text(short)} sq ft short",
        rank: (sooner == 0, short, batch.pots - pots, total, sooner, batch.sale, batch.crop),
      })
    }
  }

  found.sorted_by(each => each.rank).map(each => each.line)
}

// Takes off one pot at a time, until the batch has freed what's lacking or is gone.
fn pots_after_cut(crop: Crop, batch: ModelBatch, stay: Stay, lack: Area) -> Int {
  bench = stay.stage.bench
  alone = Crop { ..crop, orders: Map(), weeks_early: Map() }
  for pots in reverse 1..batch.pots {
    smaller = batches(Plan { crops: [with_order(alone, batch.sale, pots, batch.early)] })[0]
    if batch.space(stay.monday, bench) - smaller.space(stay.monday, bench) >= lack { return pots }
  }

  0
}

fn with_order(crop: Crop, sale: Date, pots: Int, early: Int) -> Crop {
  var orders = copy crop.orders, weeks_early = copy crop.weeks_early
  _ = orders.swap_remove(sale)
  _ = weeks_early.swap_remove(sale)
  if pots > 0 { (orders[sale], weeks_early[sale]) = (pots, early) }
  Crop { ..crop, orders, weeks_early }
}

// Returns the plan's batches once that crop is put off from that Monday, or none if it's refused.
pub fn put_off(plan: Plan, crop: Crop, from: Date, today: Date) -> List<ModelBatch>? {
  var all = batches(plan)
  if has_passed(from, today) { return none }
  if not all.any(batch => batch.crop == crop.name and batch.sale >= from) { return none }

  for edit batch in all {
    if batch.crop != crop.name or batch.sale < from { continue }
    if has_passed(batch.stays[0].monday, today) {
      batch.stays.push(Stay { ..batch.stays[batch.stays.size - 1], monday: batch.sale })
      batch.early += 1
    } else {
      for edit stay in batch.stays { stay.monday = week_on(stay.monday) }
    }

    batch.sale = week_on(batch.sale)
    if batch.early > crop.can_hold_weeks or batch.sale.year > 2099 { return none }
  }

  all
}

// Returns what a change from one plan to the other has to say about past sowings, if anything.
pub fn warning(before: Plan, after: Plan, today: Date) -> Text? {
  (was, now) = (batches(before), batches(after))
  var counted_sales = Set<(Date, Text)>()
  for batch in was + now {
    is_sown = has_passed(batch.stays[0].monday, today)
    is_altered = sowing(was, batch.crop, batch.sale) != sowing(now, batch.crop, batch.sale)
    if not has_passed(batch.sale, today) and is_sown and is_altered {
      counted_sales.add((batch.sale, batch.crop))
    }
  }

  (sale, crop) = counted_sales.keys().max() else return none
  count = count_text(counted_sales.size, "past sowing")
  change = "was {sowing_text(sowing(was, crop, sale))}, now {sowing_text(sowing(now, crop, sale))}"
  "Changed {count}. {crop} for {day_text(sale)}: {change}."
}

// Returns the seeds and the day of that crop's sowing for that sale.
fn sowing(all: [ModelBatch], crop: Str, sale: Date) -> (Int, Date)? {
  batch = all.first_where(each => each.crop == crop and each.sale == sale) else return none
  first = batch.stays[0]
  (first.trays * first.stage.cells_per_tray, first.monday)
}

fn sowing_text(found: (Int, Date)?) -> Text {
  (seeds, monday) = found else return "none"
  "{count_text(seeds, "seed")} on {day_text(monday)}"
}

pub fn has_passed(monday: Date, today: Date) -> Bool { week_on(monday) <= today }

fn week_on(monday: Date) -> Date { monday.plus_days(7) else panic("it's near") }

const months = ["Jan", "Feb", "Mar", "Apr", "May", "Jun", "Jul", "Aug", "Sep", "Oct", "Nov", "Dec"]

pub fn day_text(date: Date) -> Text { "{date.day} {months[date.month - 1]}" }

pub fn date_text(date: Date) -> Text { "{day_text(date)} {date.year}" }

pub fn count_text(count: Int, noun: Str) -> Text {
  if count == 1 { "1 {noun}" } else { "{count.with_commas()} {noun}s" }
}

pub fn area_text(area: Area) -> Text {
  (whole, hundredths) = ((area.units / 100).with_commas(), area.units % 100)
  if hundredths == 0 { return whole }
  if hundredths % 10 == 0 {
    "{whole}.{hundredths / 10}"
  } else {
    "{whole}.{hundredths.zero_pad(2)}"
  }
}
