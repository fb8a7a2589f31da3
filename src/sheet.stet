// Works out every batch of a plan, and the bench space that they take each week.
import time { Date }
import ./batch { Batch, BatchId, total_space }
import ./calendar { Week }
import ./outdoors { Outing }
import ./plan { Area, Bench, Crop, Crops, Plan, Pots }

// `outside` is the part of `unheated` that the outings would take off the benches.
pub data BenchWeek { week: Week, heated: Area, unheated: Area, outside: Area }

pub type Sheet {
  pub readonly plan: Plan,
  // In the order that they're sown.
  pub readonly batches: List<Batch>,
  pub readonly weeks: List<BenchWeek>,
  pub readonly outings: List<Outing>,
}
  // Each order has a batch, each batch is for an order, and no order has two.
  claim has_every_order(@batches, @plan.crops)
  claim has_only_orders(@batches, @plan.crops)
  claim batch.are_distinct(@batches)
  claim every outing in @outings { outdoors.is_harmless(outing, @plan.greenhouse.frost_date) }
  claim outdoors.go_out_once(@batches, @outings)
  // Each outing keeps the rules and is needed, and none that would help is overlooked.
  claim outdoors.are_called_for(@batches, @outings, @plan.greenhouse)
  claim every row in @weeks {
    outdoors.overlooks_none(@batches, @outings, row.week, @plan.greenhouse)
  }
  // The rows are the weeks in which anything is growing or ready, once each and in order.
  claim every week: Week {
    @weeks.any(row => row.week == week) == is_in_season(@batches, week)
  }
  claim @weeks.strictly_sorted((a, b) => a.week < b.week)
  claim every row in @weeks {
    row.heated == total_space(@batches, row.week, :heated)
      and row.unheated == total_space(@batches, row.week, :unheated)
  }
  // Outside is the space of the unheated trays that have gone out, so it's part of their total.
  claim every row in @weeks {
    row.outside == outdoors.space_outside(@batches, @outings, row.week)
  }
  claim every row in @weeks { 0 <= row.outside <= row.unheated }

spec fn has_every_order(batches: [Batch], crops: [Crop]) -> Bool {
  every crop in crops { has_orders_of(batches, crop) }
}

spec fn has_orders_of(batches: [Batch], crop: Crop) -> Bool {
  every monday, pots in crop.orders {
    any each in batches { batch.fills_order(each, crop, monday, pots) }
  }
}

spec fn has_only_orders(batches: [Batch], crops: [Crop]) -> Bool {
  every each in batches {
    any crop in crops { is_ordered(each, crop) }
  }
}

spec fn is_ordered(each: Batch, crop: Crop) -> Bool {
  any monday, pots in crop.orders { batch.fills_order(each, crop, monday, pots) }
}

spec fn is_in_season(batches: [Batch], week: Int) -> Bool {
  any each in batches { each.steps[0].start <= week <= each.ready }
}

pub data Unplannable { batch: BatchId, problem: batch.Problem }

pub Unplannable is Shown {
  fn text(self) -> Text {
    "{@batch.crop} for {calendar.full_name(@batch.ready)} {@problem.message}"
  }
}

spec fn can_be_planned(crop: Crop) -> Bool {
  every monday, pots in crop.orders {
    calendar.week_of(monday) is some(ready)
      and batch.is_within_limits(crop, ready - crop.weeks_early_for(monday), pots)
  }
}

pub fn Sheet.empty() -> Sheet { Sheet { plan: Plan {}, batches: [], weeks: [], outings: [] } }

pub fn Sheet.new(take plan: Plan) -> Sheet {
  claim if succeeds { identical(result.plan, old plan) }
  claim succeeds == every crop in (old plan).crops { can_be_planned(crop) }

  batches = batches_of(plan.crops)
  all_weeks = season(batches)
  outings = outdoors.suggest_outings(batches, all_weeks, plan.greenhouse)
  weeks = all_weeks.map(week => row_for(batches, outings, week))
  Sheet { plan, batches, weeks, outings }
}

fn batches_of(crops: Crops) -> List<Batch> {
  claim if succeeds {
    has_every_order(result, crops) and has_only_orders(result, crops)
  }

  claim if succeeds { batch.are_distinct(result) }
  claim succeeds == every crop in crops { can_be_planned(crop) }

  var batches = List<Batch>()
  for index, crop in crops {
    invariant has_every_order(batches, crops[..index]) and has_only_orders(batches, crops[..index])
    invariant batch.are_distinct(batches)

    batches.append(batches_of_crop(crop))
  }

  batches.sort_by(each => (each.sowing().start, each.ready))
  batches
}

fn batches_of_crop(crop: Crop) -> List<Batch> {
  claim if succeeds { has_orders_of(result, crop) and batch.are_distinct(result) }
  claim if succeeds {
    every each in result { is_ordered(each, crop) }
  }

  claim succeeds == can_be_planned(crop)

  crop.orders.map((monday, pots) => batch_for(crop, monday, pots))
}

fn batch_for(crop: Crop, monday: Date, pots: Pots) -> Batch {
  claim if succeeds and monday.weekday() == 1 { batch.fills_order(result, crop, monday, pots) }

  ready = calendar.week_of(monday) else panic("orders are within the calendar")
  Batch.new(crop, ready, pots, crop.weeks_early_for(monday)) catch problem {
    fail Unplannable { batch: BatchId { crop: crop.name, ready }, problem }
  }
}

fn row_for(batches: [Batch], outings: [Outing], week: Week) -> BenchWeek {
  proved require batch.are_distinct(batches) and outdoors.go_out_once(batches, outings)
  claim result.week == week
  claim result.heated == total_space(batches, week, :heated)
  claim result.unheated == total_space(batches, week, :unheated)
  claim result.outside == outdoors.space_outside(batches, outings, week)
  claim 0 <= result.outside <= result.unheated

  proof outdoors.frees_each_tray_once(batches, outings, week)
  BenchWeek {
    week,
    heated: total_area(batches, week, :heated),
    unheated: total_area(batches, week, :unheated),
    outside: outings.sum(outing => outing.area_freed(week)),
  }
}

fn total_area(batches: [Batch], week: Week, bench: Bench) -> Area {
  claim result == total_space(batches, week, bench)

  batches.sum(each => each.area_on(bench, week))
}

fn season(batches: [Batch]) -> List<Week> {
  claim every week: Week { result.has(week) == is_in_season(batches, week) }
  claim result.strictly_sorted((a, b) => a < b)

  var weeks = Set<Week>()
  for index, each in batches {
    invariant every week: Week { weeks.has(week) == is_in_season(batches[..index], week) }

    for week in each.sowing().start..each.ready + 1 {
      invariant every other: Week {
        weeks.has(other)
          == (is_in_season(batches[..index], other) or each.steps[0].start <= other < week)
      }

      weeks.add(week)
    }
  }

  weeks.keys().sorted()
}

// With nothing moved outside, one kind of bench or the other is too full in that week.
pub spec fn is_crowded(sheet: Sheet, week: Int) -> Bool {
  total_space(sheet.batches, week, :heated) > sheet.plan.greenhouse.heated_area
    or total_space(sheet.batches, week, :unheated) > sheet.plan.greenhouse.unheated_area
}

// How far the trays that stay indoors overrun each kind of bench, added together.
pub spec fn space_lacking(sheet: Sheet, week: Int) -> Area {
  heated = total_space(sheet.batches, week, :heated)
  unheated = outdoors.space_inside(sheet.batches, sheet.outings, week)
  max(heated - sheet.plan.greenhouse.heated_area, 0)
    + max(unheated - sheet.plan.greenhouse.unheated_area, 0)
}

// Returns the batch's position, which is its row on Sowing.
pub fn Sheet.find_batch(self, id: BatchId) -> Size? {
  // Comparing with `each.id()` would copy every name.
  @batches.find_where(each => each.crop == id.crop and each.ready == id.ready)
}

// Returns the batches that the outings have growing outside in that week.
pub fn Sheet.batches_outside(self, week: Week) -> Set<BatchId> {
  claim every each in @batches { result.has(each.id()) == grows_outside(each, @outings, week) }

  var ids = Set<BatchId>()
  for index, outing in @outings {
    invariant every each in @batches {
      ids.has(each.id()) == grows_outside(each, @outings[..index], week)
    }

    if outing.week <= week < outing.batch.ready { ids.add(outing.batch.id()) }
  }

  ids
}

pub spec fn grows_outside(each: Batch, outings: [Outing], week: Int) -> Bool {
  outdoors.is_outside(each, outings, week) and week < each.ready
}

// The space that the heated benches lack in that week, or 0.
pub fn Sheet.heated_excess(self, row: BenchWeek) -> Area {
  max(row.heated - @plan.greenhouse.heated_area, 0)
}

pub fn Sheet.unheated_excess(self, row: BenchWeek) -> Area {
  max(row.unheated - @plan.greenhouse.unheated_area, 0)
}

// The space that both kinds of bench would still lack after the outings.
pub fn Sheet.shortfall(self, row: BenchWeek) -> Area {
  claim if @weeks.has(row) { result == space_lacking(self, row.week) }

  @heated_excess(row) + max(@unheated_excess(row) - row.outside, 0)
}

// A week that has no row has no trays on either kind of bench, so no crowded week is left out.
pub proof fn has_no_trays_without_row(sheet: Sheet, week: Week, bench: Bench) {
  claim sheet.weeks.any(row => row.week == week) or total_space(sheet.batches, week, bench) == 0

  prove every each in sheet.batches {
    is_in_season(sheet.batches, week) or batch.tray_space(each, week, bench) == 0
  } by {
    batch.takes_space_only_while_growing(each, week, bench)
  }
}

pub spec fn is_in_plan(each: Batch, crop: Crop) -> Bool {
  monday = calendar.monday(each.ready)
  crop.orders.get(monday) == each.pots and batch.fills_order(each, crop, monday, each.pots)
}

// The position of the crop that a batch is for.
pub spec fn crop_position(sheet: Sheet, each: Batch) -> Int {
  require sheet.batches.has(each)
  claim 0 <= result < sheet.plan.crops.size and is_in_plan(each, sheet.plan.crops[result])

  sheet.plan.crops.find_where(crop => is_in_plan(each, crop)) else 0
}

// The batch for one of a sheet's orders.
pub spec fn batch_of(sheet: Sheet, crop: Int, ready: Week) -> Batch {
  require 0 <= crop < sheet.plan.crops.size
  require sheet.plan.crops[crop].orders.has(calendar.monday(ready))
  claim sheet.batches.has(result) and result.ready == ready
  claim is_in_plan(result, sheet.plan.crops[crop])

  sheet.batches.first_where(
    each => each.ready == ready and is_in_plan(each, sheet.plan.crops[crop])
  ) else sheet.batches[0]
}

// A batch that fills one of a sheet's orders is in that sheet.
pub proof fn has_batch(sheet: Sheet, crop: Int, each: Batch) {
  require 0 <= crop < sheet.plan.crops.size and is_in_plan(each, sheet.plan.crops[crop])
  claim sheet.batches.has(each)

  if sheet.batches.first_where(other => {
    batch.fills_order(other, sheet.plan.crops[crop], calendar.monday(each.ready), each.pots)
  }) is some(found) {
    batch.is_planned_one_way(each, found)
  }
}
