// Finds what a change does to sowings whose week has passed. The plan keeps no record of what was
// really sown, so all that it can do is warn.
import time { Date }
import ./batch { Batch, BatchId, Count }
import ./calendar { Week }
import ./sheet { Sheet }
import ./wording { count_text }

data Sowing { batch: BatchId, week: Week, seeds: Count }

// One sheet has a past sowing of unsold plants that the other doesn't, in that week and with those
// seeds.
pub spec fn are_rewritten(before: Sheet, after: Sheet, today: Date) -> Bool {
  has_batch_sown_differently(before, after, today)
    or has_batch_sown_differently(after, before, today)
}

spec fn has_batch_sown_differently(sheet: Sheet, other: Sheet, today: Date) -> Bool {
  any each in sheet.batches {
    calendar.has_passed(each.steps[0].start, today)
      and not calendar.has_passed(each.ready, today)
      and not any same in other.batches { is_sown_alike(each, same) }
  }
}

spec fn is_sown_alike(a: Batch, b: Batch) -> Bool {
  (a.crop, a.ready, a.steps[0].start, a.steps[0].plants)
    == (b.crop, b.ready, b.steps[0].start, b.steps[0].plants)
}

// Batches are matched by their crop's name and their sale week.
pub fn warning(before: Sheet, after: Sheet, today: Date) -> Text? {
  claim (result is not none) == are_rewritten(before, after, today)

  changed =
    batches_sown_differently(before, after, today) + batches_sown_differently(after, before, today)
  last = changed.max_by(each => each.ready)?.id() else return none

  // A batch can be in the list twice, as it was and as it is.
  count = count_text(Set.of(changed.map(each => each.id())).size, "past sowing")
  change = "was {sowing_text(before, last)}, now {sowing_text(after, last)}"
  "Changed {count}. {wording.batch_name(last)}: {change}."
}

// Returns the sheet's batches that are sown and not yet sold, unless the other sows them alike.
fn batches_sown_differently(sheet: Sheet, other: Sheet, today: Date) -> List<Batch> {
  claim (result.size > 0) == has_batch_sown_differently(sheet, other, today)

  others = sowings(other)
  sheet.batches.filter(each => {
    calendar.has_passed(each.sowing().start, today)
      and not calendar.has_passed(each.ready, today)
      and not others.has(sowing_of(each))
  })
}

fn sowings(sheet: Sheet) -> Set<Sowing> {
  claim every sowing: Sowing {
    result.has(sowing) == any each in sheet.batches { sowing_of(each) == sowing }
  }

  Set.of(sheet.batches.map(each => sowing_of(each)))
}

fn sowing_of(each: Batch) -> Sowing {
  Sowing { batch: each.id(), week: each.sowing().start, seeds: each.sowing().plants }
}

// Says how the sheet sows that batch.
fn sowing_text(sheet: Sheet, id: BatchId) -> Text {
  row = sheet.find_batch(id) else return "none"
  step = sheet.batches[row].sowing()
  "{count_text(step.plants, "seed")} on {calendar.short_name(step.start)}"
}
