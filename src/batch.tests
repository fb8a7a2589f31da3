import ./samples { PlanDraw, stage, tomato, week }

fn with_losses(losses: [LossPercent]) -> Crop {
  Crop { ..tomato(), stages: losses.map(loss => stage("Cell", 1, 1, loss, :heated)) }
}

test "dates and quantities are worked out backward from the sale" {
  batch = Batch.new(tomato(), week("2027-05-10"), 200)

  // 200 pots take 211 at a loss of 5%, which take 264 seeds at 20%, or 4 trays of 72.
  expect batch.steps.map(step => (step.start, step.plants, step.trays))
    == [(week("2027-03-22"), 288, 4), (week("2027-04-12"), 211, 12)]
  expect batch.steps.map(step => step.area()) == [6, 18]
}

test "a target that just fills its trays takes no more, and one more pot takes another" {
  crop = Crop { ..tomato(), stages: [stage("Pot", 1, 50, 10, :heated)] }
  expect Batch.new(crop, 100, 90).sowing().trays == 2
  expect Batch.new(crop, 100, 91).sowing().trays == 3
}

test "part of a plant isn't carried into the next stage" {
  // Taken together, these losses would seem to leave 1.08 plants of 3.
  expect Batch.new(with_losses([40, 40]), 100, 1).sowing().plants == 4
}

test "sowing can fall in the year before the sale" {
  expect Batch.new(tomato(), week("2027-01-11"), 1).sowing().start == week("2026-11-23")
}

test "a batch is refused only past the limits" {
  expect Batch.new(with_losses([99, 90]), 100, 1_000_000).sowing().plants == 1_000_000_000
  expect Batch.new(with_losses([99, 91]), 100, 1_000_000) fails :too_many_plants
  expect Batch.new(tomato(), 7, 1).sowing().start == 0
  expect Batch.new(tomato(), 6, 1) fails :too_early
}

test "an early sowing has to be within the calendar too" {
  crop = Crop { ..tomato(), can_hold_weeks: 8 }
  expect Batch.new(crop, 15, 1, 8).sowing().start == 0
  expect Batch.new(crop, each(14, 7), 1, 8) fails :too_early
}

test "being early changes only a batch's dates" (draw: PlanDraw, pots: Pots) {
  for crop in draw.to_plan().crops {
    normal = Batch.new(crop, 100, pots)
    early = Batch.new(crop, 100, pots, crop.can_hold_weeks)
    expect (early.pots, early.ready) == (pots, 100)
    expect early.steps.map(step => (step.start + crop.can_hold_weeks, step.plants, step.trays))
      == normal.steps.map(step => (Int(step.start), step.plants, step.trays))
  }
}
