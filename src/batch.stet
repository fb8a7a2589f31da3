// Works backward from a sale week to the sowing, for one crop.
import time { Date }
import ./calendar { Week }
import ./plan { Area, Bench, Crop, Hardiness, HoldWeeks, LossPercent, Name, Pots, Stage }

// Heavy losses multiply, so this stops them before they overflow.
pub type Count = Int where 1 <= it <= 1_000_000_000

// A stage's own weeks, and any for which the finished plants are then held.
pub type StepWeeks = Int where 1 <= it <= 112

// The time that a batch spends in one stage. It needs `plants` at the start, and has `trays`.
pub data Step { stage: Stage, start: Week, weeks: StepWeeks, plants: Count, trays: Count }

// Returns the first week after the step.
pub fn Step.end(self) -> Int { @start + @weeks }

pub fn Step.covers(self, week: Int) -> Bool { @start <= week < @end() }

pub fn Step.area(self) -> Area { @stage.tray_area * @trays }

// Says which batch is meant. No two of a sheet's have the same crop and sale week.
pub data BatchId { crop: Name, ready: Week }

// The pots of one crop that are wanted in one week.
pub type Batch {
  pub readonly crop: Name,
  pub readonly hardiness: Hardiness,
  pub readonly ready: Week,
  pub readonly pots: Pots,
  pub readonly weeks_early: HoldWeeks,
  pub readonly steps: List<Step>,
}
  claim @steps.size > 0
  // Each stage begins as the one before it ends, and the last ends in the sale week.
  claim runs_until(@steps, @ready)
  // Each stage takes its own weeks, and the last runs on for as long as the batch is early.
  claim is_held_for(@steps, @weeks_early)
  // The sowing is whole trays.
  claim @steps[0].plants == @steps[0].trays * @steps[0].stage.cells_per_tray
  // Each stage leaves enough plants for the next, and the last leaves enough to sell.
  claim supplies(@steps, @pots)
  // The sowing meets the target, and one tray fewer wouldn't.
  claim harvest(stages_of(@steps), @steps[0].plants) >= @pots
  claim harvest(stages_of(@steps), @steps[0].plants - @steps[0].stage.cells_per_tray) < @pots
  // A later stage counts just the plants that it needs.
  claim every i in 1..@steps.size { has_no_spare_plant(@steps, i, @pots) }
  // The plants fit in their trays.
  claim every step in @steps { fits_in_trays(step) }
  // A move takes every tray along. A sowing or a repotting takes the fewest that will do.
  claim every i in 0..@steps.size { has_right_trays(@steps, i) }

spec fn survivors(plants: Int, loss_percent: Int) -> Int { plants * (100 - loss_percent) / 100 }

spec fn runs_until(steps: [Step], ready: Int) -> Bool {
  every i in 0..steps.size {
    steps[i].start + steps[i].weeks == if i + 1 < steps.size { steps[i + 1].start } else { ready }
  }
}

spec fn is_held_for(steps: [Step], weeks: Int) -> Bool {
  every i, step in steps {
    step.weeks == step.stage.weeks + if i + 1 < steps.size { 0 } else { weeks }
  }
}

spec fn supplies(steps: [Step], pots: Int) -> Bool {
  every i in 0..steps.size {
    survivors(steps[i].plants, steps[i].stage.loss_percent)
      >= if i + 1 < steps.size { steps[i + 1].plants } else { pots }
  }
}

spec fn has_no_spare_plant(steps: [Step], i: Int, pots: Int) -> Bool {
  require 0 <= i < steps.size

  survivors(steps[i].plants - 1, steps[i].stage.loss_percent)
    < if i + 1 < steps.size { steps[i + 1].plants } else { pots }
}

pub spec fn stages_of(steps: [Step]) -> [Stage] { steps.map(step => step.stage) }

spec fn fits_in_trays(step: Step) -> Bool { step.plants <= step.trays * step.stage.cells_per_tray }

spec fn has_fewest_trays(step: Step) -> Bool {
  fits_in_trays(step) and (step.trays - 1) * step.stage.cells_per_tray < step.plants
}

// The step's trays hold as many plants and take as much space as those of the step before.
pub spec fn has_same_trays(steps: [Step], i: Int) -> Bool {
  0 < i < steps.size
    and steps[i].stage.cells_per_tray == steps[i - 1].stage.cells_per_tray
    and steps[i].stage.tray_area == steps[i - 1].stage.tray_area
}

spec fn has_right_trays(steps: [Step], i: Int) -> Bool {
  require 0 <= i < steps.size

  if has_same_trays(steps, i) {
    steps[i].trays == steps[i - 1].trays
  } else {
    has_fewest_trays(steps[i])
  }
}

// Grows these plants forward through the stages, and returns how many are left to sell.
spec fn harvest(stages: [Stage], plants: Int) -> Int {
  if stages.size == 0 { return plants }
  harvest(stages[1..], survivors(plants, stages[0].loss_percent))
}

// The sowing falls within the calendar, and a billion seeds at most are enough.
pub spec fn is_within_limits(crop: Crop, ready: Int, pots: Int) -> Bool {
  crop.stages.sum(stage => stage.weeks) <= ready
    and harvest(crop.stages, largest_sowing(crop)) >= pots
}

spec fn largest_sowing(crop: Crop) -> Int {
  cells = crop.stages[0].cells_per_tray
  1_000_000_000 / cells * cells
}

pub table Problem | message: Str {
  too_many_plants | "would need more than a billion plants"
  too_early       | "would have to be sown before the year 2000"
}

// Returns the fewest plants that leave `wanted` after the loss.
fn plants_needed(wanted: Count, loss_percent: LossPercent) -> Int {
  claim every plants: Int {
    (survivors(plants, loss_percent) >= wanted) == (plants >= result)
  }

  (wanted * 100).ceil_div(100 - loss_percent)
}

// The batch has the crop's name, hardiness and stages, and is no earlier than the crop can hold.
pub spec fn is_of_crop(batch: Batch, crop: Crop) -> Bool {
  batch.crop == crop.name
    and batch.hardiness == crop.hardiness
    and stages_of(batch.steps) == crop.stages
    and batch.weeks_early <= crop.can_hold_weeks
}

// The batch is this crop's, has these pots on this day, and is as early as the plan says.
pub spec fn fills_order(batch: Batch, crop: Crop, monday: Date, pots: Int) -> Bool {
  is_of_crop(batch, crop)
    and calendar.monday(batch.ready) == monday
    and batch.pots == pots
    and batch.weeks_early == (crop.weeks_early.get(monday) else 0)
}

pub spec fn are_distinct(batches: [Batch]) -> Bool { batches.all_distinct(each => each.id()) }

pub fn Batch.new(crop: Crop, ready: Week, pots: Pots, weeks_early: HoldWeeks = 0) -> Batch {
  require weeks_early <= crop.can_hold_weeks
  claim if succeeds {
    is_of_crop(result, crop)
      and (result.ready, result.pots, result.weeks_early) == (ready, pots, weeks_early)
  }

  claim succeeds == is_within_limits(crop, ready - weeks_early, pots)

  finished = Week.of(ready - weeks_early) else fail Problem.too_early
  var steps = work_backward(crop, finished, pots)
  keep_moved_trays(edit steps)
  steps[steps.size - 1].weeks += weeks_early
  Batch { crop: crop.name, hardiness: crop.hardiness, ready, pots, weeks_early, steps }
}

// Returns each stage's start and plants, with the fewest trays that would hold them.
fn work_backward(crop: Crop, ready: Week, pots: Pots) -> List<Step> {
  claim succeeds == is_within_limits(crop, ready, pots)
  claim if succeeds {
    stages_of(result) == crop.stages
      and runs_until(result, ready)
      and is_held_for(result, 0)
      and supplies(result, pots)
      and result[0].plants == result[0].trays * result[0].stage.cells_per_tray
      and harvest(crop.stages, result[0].plants) >= pots
      and harvest(crop.stages, result[0].plants - result[0].stage.cells_per_tray) < pots
      and (every i in 1..result.size { has_no_spare_plant(result, i, pots) })
      and (every step in result { has_fewest_trays(step) })
  }

  var steps = List<Step>(), wanted: Count = pots, end: Week = ready
  for index, stage in reverse crop.stages {
    invariant wanted == if steps.is_empty() { pots } else { steps[0].plants }
    invariant end == if steps.is_empty() { ready } else { steps[0].start }

    // The steps so far are the last stages, and lead up to the sale.
    invariant stages_of(steps) == crop.stages[index..]

    // Each of them starts as the one before it ends, with enough plants.
    invariant supplies(steps, pots) and runs_until(steps, ready)
    invariant end == ready - crop.stages[index..].sum(each => each.weeks)
    invariant every i in 0..steps.size { index + i == 0 or has_no_spare_plant(steps, i, pots) }

    // `wanted` is the fewest plants that get through the stages so far, until it's rounded up.
    invariant if index > 0 {
      every plants: Int {
        (harvest(crop.stages[index..], plants) >= pots) == (plants >= wanted)
      }
    }

    // The sowing is rounded up by less than a tray.
    invariant if index == 0 {
      harvest(crop.stages, wanted) >= pots
        and harvest(crop.stages, wanted - crop.stages[0].cells_per_tray) < pots
    }

    needed = plants_needed(wanted, stage.loss_percent)
    trays = needed.ceil_div(stage.cells_per_tray)
    plants = if index == 0 { trays * stage.cells_per_tray } else { needed }
    proof losses_only_shrink(crop.stages, index, largest_sowing(crop))
    wanted = Count.of(plants) else fail Problem.too_many_plants
    end = Week.of(end - stage.weeks) else fail Problem.too_early
    steps.insert(0, Step { stage, start: end, weeks: stage.weeks, plants: wanted, trays })
  }

  proof more_plants_leave_more(crop.stages, wanted, largest_sowing(crop))
  steps
}

// Nobody packs seedlings together as they're moved, so the trays go along with their gaps.
fn keep_moved_trays(edit steps: List<Step>) {
  proved require every step in steps { has_fewest_trays(step) }
  proved require every i in 1..steps.size { steps[i].plants <= steps[i - 1].plants }
  claim differ_in_moved_trays(steps, old steps)
  claim every i, step in steps { fits_in_trays(step) and has_right_trays(steps, i) }

  for index in 1..steps.size {
    // Only trays change, and never the sowing's.
    invariant differ_in_moved_trays(steps, old steps)

    // The steps so far have their right trays, and the rest are untouched.
    invariant every i, step in steps {
      if i < index {
        fits_in_trays(step) and has_right_trays(steps, i)
      } else {
        step == (old steps)[i]
      }
    }

    if steps[index].stage.keeps_trays_of(steps[index - 1].stage) {
      steps[index].trays = steps[index - 1].trays
    }
  }
}

spec fn differ_in_moved_trays(after: [Step], before: [Step]) -> Bool {
  after.size == before.size and every i, step in after {
    step == Step { ..before[i], trays: if i == 0 { before[i].trays } else { step.trays } }
  }
}

// Plants that start at a later stage leave at least as many as those that go through them all.
proof fn losses_only_shrink(stages: [Stage], from: Int, plants: Int) {
  require 0 <= from <= stages.size and plants >= 0
  claim harvest(stages, plants) <= harvest(stages[from..], plants)

  if from > 0 {
    left = survivors(plants, stages[0].loss_percent)
    losses_only_shrink(stages[1..], from - 1, left)
    more_plants_leave_more(stages[from..], left, plants)
  }
}

proof fn more_plants_leave_more(stages: [Stage], fewer: Int, more: Int) {
  require fewer <= more
  claim harvest(stages, fewer) <= harvest(stages, more)
}

pub fn Batch.id(self) -> BatchId {
  claim result.crop == @crop and result.ready == @ready

  BatchId { crop: @crop, ready: @ready }
}

pub fn Batch.sowing(self) -> read Step { @steps[0] }

// Returns the space that the batch takes on that kind of bench in that week.
pub fn Batch.area_on(self, bench: Bench, week: Week) -> Area {
  claim result == tray_space(self, week, bench)

  @steps.sum(step => if step.covers(week) and step.stage.bench == bench { step.area() } else { 0 })
}

pub spec fn tray_space(batch: Batch, week: Int, bench: Bench) -> Area {
  claim result >= 0

  batch.steps.sum(step => {
    is_there = step.stage.bench == bench and step.start <= week < step.start + step.weeks
    if is_there { step.stage.tray_area * step.trays } else { 0 }
  })
}

// The space that's taken by all the trays on one kind of bench.
pub spec fn total_space(batches: [Batch], week: Int, bench: Bench) -> Area {
  batches.sum(each => tray_space(each, week, bench))
}

// From its sowing until it's ready, a batch is in exactly one stage. At other times it's in none.
pub proof fn has_one_stage_a_week(batch: Batch, week: Int) {
  claim batch.steps.count(step => step.covers(week))
    == if batch.steps[0].start <= week < batch.ready { 1 } else { 0 }

  steps_tile(batch.steps, batch.ready, week)
}

pub proof fn takes_space_only_while_growing(batch: Batch, week: Int, bench: Bench) {
  claim batch.steps[0].start <= week < batch.ready or tray_space(batch, week, bench) == 0

  has_one_stage_a_week(batch, week)
}

// However early they are, two batches with the same stages and pots have the same seeds, plants and
// trays.
pub proof fn being_early_changes_no_quantity(a: Batch, b: Batch) {
  require stages_of(a.steps) == stages_of(b.steps) and a.pots == b.pots
  claim a.steps.size == b.steps.size
  claim every i, step in a.steps {
    step.plants == b.steps[i].plants and step.trays == b.steps[i].trays
  }

  prove every i, step in a.steps { step.plants == b.steps[i].plants } by {
    if i == 0 {
      sows_no_more(a, b)
      sows_no_more(b, a)
    } else {
      needs_same_plants(a, b, i)
    }
  }

  prove every i, step in a.steps { step.trays == b.steps[i].trays } by { needs_same_trays(a, b, i) }
}

proof fn sows_no_more(a: Batch, b: Batch) {
  require stages_of(a.steps) == stages_of(b.steps) and a.pots == b.pots
  claim a.steps[0].plants <= b.steps[0].plants

  if a.steps[0].trays > b.steps[0].trays {
    fewer = a.steps[0].plants - a.steps[0].stage.cells_per_tray
    more_plants_leave_more(stages_of(a.steps), b.steps[0].plants, fewer)
  }
}

proof fn needs_same_plants(a: Batch, b: Batch, i: Int) {
  require stages_of(a.steps) == stages_of(b.steps) and a.pots == b.pots and 0 < i < a.steps.size
  claim a.steps[i].plants == b.steps[i].plants
  decreases a.steps.size - i

  prove stages_of(a.steps)[i] == stages_of(b.steps)[i]
  prove has_no_spare_plant(a.steps, i, a.pots) and has_no_spare_plant(b.steps, i, b.pots)

  if i + 1 < a.steps.size { needs_same_plants(a, b, i + 1) }
}

proof fn needs_same_trays(a: Batch, b: Batch, i: Int) {
  require stages_of(a.steps) == stages_of(b.steps) and 0 <= i < a.steps.size
  require every at, step in a.steps { step.plants == b.steps[at].plants }
  claim a.steps[i].trays == b.steps[i].trays
  decreases i

  prove has_right_trays(a.steps, i) and has_right_trays(b.steps, i)

  if i > 0 { needs_same_trays(a, b, i - 1) }
}

// The two are for the same crop and the same sale.
pub spec fn are_for_same_sale(a: Batch, b: Batch) -> Bool {
  a.crop == b.crop
    and a.hardiness == b.hardiness
    and stages_of(a.steps) == stages_of(b.steps)
    and a.ready == b.ready
}

// An order can be planned in just one way, so working it out again gives the same batch.
pub proof fn is_planned_one_way(a: Batch, b: Batch) {
  require are_for_same_sale(a, b) and a.pots == b.pots and a.weeks_early == b.weeks_early
  claim a == b

  being_early_changes_no_quantity(a, b)
  prove every i, step in a.steps { step == b.steps[i] }
}

// Every stage starts sooner by just the weeks that a batch is earlier.
pub proof fn starts_by_weeks_early(a: Batch, b: Batch, i: Int) {
  require are_for_same_sale(a, b) and 0 <= i < a.steps.size
  claim a.steps[i].start + a.weeks_early == b.steps[i].start + b.weeks_early
  decreases a.steps.size - i

  if i + 1 < a.steps.size { starts_by_weeks_early(a, b, i + 1) }
}

// A stage starts before the sale by its own weeks, those of the later stages and the weeks early.
pub proof fn starts_before_sale(batch: Batch, i: Int) {
  require 0 <= i < batch.steps.size
  claim batch.steps[i].start
    == batch.ready - batch.weeks_early - stages_of(batch.steps)[i..].sum(stage => stage.weeks)
  decreases batch.steps.size - i

  if i + 1 < batch.steps.size { starts_before_sale(batch, i + 1) }
}

pub proof fn steps_start_in_order(batch: Batch) {
  claim batch.steps.strictly_sorted((a, b) => a.start < b.start)
  claim every step in batch.steps { step.start < batch.ready }
}

proof fn steps_tile(steps: [Step], ready: Int, week: Int) {
  require steps.size > 0 and runs_until(steps, ready)
  claim steps[0].start < ready
  claim steps.count(step => step.covers(week)) == if steps[0].start <= week < ready { 1 } else { 0 }

  if steps.size > 1 {
    steps_tile(steps[..steps.size - 1], steps[steps.size - 1].start, week)
  }
}
