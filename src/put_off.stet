// Puts off a crop's sales by a week.
import time { Date }
import ./batch { Batch, BatchId, total_space, tray_space }
import ./calendar { Week }
import ./notice { Refusal }
import ./plan { Bench, Crop, HoldWeeks, Plan }
import ./sheet { Sheet }
import ./wording { count_text }

// How many orders were put off, and how many of those were already sown.
pub data Tally { orders: Size = 0, sown: Size = 0 }

pub fn Tally.message(self, crop: Str) -> Text {
  "Put off {crop}: {count_text(@orders, "order")}, {@sown.with_commas()} already sown."
}

// The order for that week is sown, by the weeks that its stages take and that it's early.
spec fn was_sown(crop: Crop, ready: Week, today: Date) -> Bool {
  early = crop.weeks_early_for(calendar.monday(ready))
  sowing = ready - early - crop.stages.sum(stage => stage.weeks)
  calendar.first_day(0) + 7 * sowing + 6 < today.day_number()
}

spec fn has_order(crop: Crop, ready: Week) -> Bool { crop.orders.has(calendar.monday(ready)) }

// The order would leave the calendar, or wait longer than its crop can hold.
spec fn is_stuck(crop: Crop, ready: Week, today: Date) -> Bool {
  early = crop.weeks_early_for(calendar.monday(ready))
  has_order(crop, ready)
    and (ready == calendar.last_week
      or (was_sown(crop, ready, today) and early == crop.can_hold_weeks))
}

// What the crop has for that week, once it's put off from `from`.
spec fn pots_after(crop: Crop, from: Week, week: Week) -> Int? {
  if week < from { return crop.orders.get(calendar.monday(week)) }
  if week == from { none } else { crop.orders.get(calendar.monday(week - 1)) }
}

spec fn early_after(crop: Crop, from: Week, today: Date, week: Week) -> Int {
  if week < from { return crop.weeks_early_for(calendar.monday(week)) }
  if week == from or not has_order(crop, week - 1) { return 0 }
  crop.weeks_early_for(calendar.monday(week - 1))
    + if was_sown(crop, week - 1, today) { 1 } else { 0 }
}

// Each order from that week on is a week later, and one more week early if it's sown. The rest of
// the crop is as it was.
spec fn is_put_off(before: Crop, after: Crop, from: Week, today: Date) -> Bool {
  (before.name, before.hardiness, before.can_hold_weeks, before.stages)
      == (after.name, after.hardiness, after.can_hold_weeks, after.stages)
    and not has_order(before, calendar.last_week)
    and every week: Week {
      after.orders.get(calendar.monday(week)) == pots_after(before, from, week)
        and after.weeks_early_for(calendar.monday(week)) == early_after(before, from, today, week)
    }
}

// The crop at that index is put off, and nothing else is different.
pub spec fn is_applied(before: Plan, after: Plan, index: Int, from: Week, today: Date) -> Bool {
  before.greenhouse == after.greenhouse
    and before.crops.size == after.crops.size
    and 0 <= index < before.crops.size
    and every at, crop in before.crops {
      if at == index {
        is_put_off(crop, after.crops[at], from, today)
      } else {
        identical(crop, after.crops[at])
      }
    }
}

// Moves the orders for that week and after it one week later, or else refuses and moves none.
// allow(slow-guard): it runs once for each change, and so does working out the whole sheet
pub fn apply(edit crop: Crop, from: Week, today: Date) -> Tally {
  claim if succeeds { is_put_off(old crop, crop, from, today) } else { identical(crop, old crop) }
  claim succeeds
    == (not calendar.has_passed(from, today)
      and (any ready: Week { ready >= from and has_order(old crop, ready) })
      and (every ready: Week { ready < from or not is_stuck(old crop, ready, today) }))

  if calendar.has_passed(from, today) {
    fail Refusal { message: "The week of {calendar.full_name(from)} has passed." }
  }

  // The later orders go into new maps, so that none can land on one that has yet to move.
  first = calendar.monday(from)
  var orders = crop.orders.filter((monday, _) => monday < first)
  var weeks_early = crop.weeks_early.filter((monday, _) => monday < first)
  var tally = Tally {}
  for ready in from..calendar.last_week + 1 {
    // The orders before `ready` have moved, and there's nothing yet after where they've gone.
    invariant every week: Week {
      monday = calendar.monday(week)
      if week <= ready {
        orders.get(monday) == pots_after(crop, from, week)
          and (weeks_early.get(monday) else 0) == early_after(crop, from, today, week)
      } else {
        not orders.has(monday) and not weeks_early.has(monday)
      }
    }

    invariant every done: Week { not (from <= done < ready and is_stuck(crop, done, today)) }
    invariant (tally.orders > 0)
      == any done: Week { from <= done < ready and has_order(crop, done) }

    pots = crop.orders.get(calendar.monday(ready)) else continue
    sale = calendar.monday(week_after(crop, ready))
    var weeks = crop.weeks_early_for(calendar.monday(ready))
    if is_sown(crop, ready, today) {
      weeks = held_longer(crop, ready)
      tally.sown += 1
    }

    orders[sale] = pots
    if weeks > 0 { weeks_early[sale] = weeks }
    tally.orders += 1
  }

  if tally.orders == 0 {
    fail Refusal { message: "{crop.name} has no order from {calendar.full_name(from)} on." }
  }

  crop = Crop { ..crop, orders, weeks_early }
  tally
}

fn week_after(crop: Crop, ready: Week) -> Week {
  Week.of(ready + 1) else fail Refusal {
    message: "{crop.name} for {calendar.full_name(ready)} is in the calendar's last week.",
  }
}

fn is_sown(crop: Crop, ready: Week, today: Date) -> Bool {
  claim result == was_sown(crop, ready, today)

  weeks = crop.stages.sum(stage => stage.weeks) + crop.weeks_early_for(calendar.monday(ready))
  calendar.has_passed(Week.of(ready - weeks) else panic("the crop has been planned"), today)
}

// Returns how early a sown batch is once it waits another week, which its crop has to allow.
fn held_longer(crop: Crop, ready: Week) -> HoldWeeks {
  weeks = crop.weeks_early_for(calendar.monday(ready)) + 1
  if weeks <= crop.can_hold_weeks { return weeks }

  batch = wording.batch_name(BatchId { crop: crop.name, ready })
  (wait, limit) = (count_text(weeks, "week"), count_text(crop.can_hold_weeks, "week"))
  fail Refusal { message: "{batch} is already sown and would wait {wait}, but can hold {limit}." }
}

// The batch is one of those that are put off.
spec fn is_affected(each: Batch, crop: Str, from: Week) -> Bool {
  each.crop == crop and each.ready >= from
}

// The batch is sold a week later, with the same pots, seeds, plants and trays. If it's sown, every
// stage starts when it did and the batch waits. If not, every stage starts a week later.
spec fn is_week_later(later: Batch, each: Batch, today: Date) -> Bool {
  wait = if calendar.has_passed(each.steps[0].start, today) { 1 } else { 0 }
  (later.crop, later.hardiness, later.pots) == (each.crop, each.hardiness, each.pots)
    and later.ready == each.ready + 1
    and later.weeks_early == each.weeks_early + wait
    and later.steps.size == each.steps.size
    and every i, step in each.steps {
      (later.steps[i].stage, later.steps[i].plants, later.steps[i].trays)
          == (step.stage, step.plants, step.trays)
        and later.steps[i].start == step.start + 1 - wait
    }
}

spec fn becomes(each: Batch, other: Batch, crop: Str, from: Week, today: Date) -> Bool {
  if is_affected(each, crop, from) { is_week_later(other, each, today) } else { other == each }
}

// In a whole new sheet, each batch is as it was or a week later, and none is lost, merged or added.
pub proof fn keeps_every_batch(before: Sheet, after: Sheet, index: Int, from: Week, today: Date) {
  require is_applied(before.plan, after.plan, index, from, today)

  spec crop = before.plan.crops[index].name
  claim every each in before.batches {
    any other in after.batches { becomes(each, other, crop, from, today) }
  }

  claim every other in after.batches {
    any each in before.batches { becomes(each, other, crop, from, today) }
  }

  prove every each in before.batches {
    any other in after.batches { becomes(each, other, crop, from, today) }
  } by {
    is_kept(before, after, index, from, today, each)
  }

  prove every other in after.batches {
    any each in before.batches { becomes(each, other, crop, from, today) }
  } by {
    is_not_new(before, after, index, from, today, other)
  }
}

proof fn is_kept(before: Sheet, after: Sheet, index: Int, from: Week, today: Date, each: Batch) {
  require is_applied(before.plan, after.plan, index, from, today) and before.batches.has(each)

  spec crop = before.plan.crops[index].name
  claim any other in after.batches { becomes(each, other, crop, from, today) }

  at = sheet.crop_position(before, each)
  if is_affected(each, crop, from) {
    prove at == index and each.ready < calendar.last_week
    later = sheet.batch_of(after, at, each.ready + 1)
    puts_off_one_batch(before.plan.crops[at], after.plan.crops[at], from, today, each, later)
  } else {
    if at == index {
      keeps_earlier_order(before.plan.crops[at], after.plan.crops[at], from, today, each)
    }

    sheet.has_batch(after, at, each)
  }
}

proof fn is_not_new(
  before: Sheet,
  after: Sheet,
  index: Int,
  from: Week,
  today: Date,
  other: Batch,
) {
  require is_applied(before.plan, after.plan, index, from, today) and after.batches.has(other)

  spec crop = before.plan.crops[index].name
  claim any each in before.batches { becomes(each, other, crop, from, today) }

  at = sheet.crop_position(after, other)
  if is_affected(other, crop, from) {
    prove at == index
    prove pots_after(before.plan.crops[at], from, other.ready) == other.pots
    each = sheet.batch_of(before, at, other.ready - 1)
    puts_off_one_batch(before.plan.crops[at], after.plan.crops[at], from, today, each, other)
  } else {
    if at == index {
      keeps_earlier_order(before.plan.crops[at], after.plan.crops[at], from, today, other)
    }

    sheet.has_batch(before, at, other)
  }
}

proof fn keeps_earlier_order(before: Crop, after: Crop, from: Week, today: Date, each: Batch) {
  require is_put_off(before, after, from, today) and each.ready < from
  claim sheet.is_in_plan(each, before) == sheet.is_in_plan(each, after)

  prove after.orders.get(calendar.monday(each.ready)) == pots_after(before, from, each.ready)
  prove after.weeks_early_for(calendar.monday(each.ready))
    == early_after(before, from, today, each.ready)
}

proof fn puts_off_one_batch(
  before: Crop,
  after: Crop,
  from: Week,
  today: Date,
  each: Batch,
  later: Batch,
) {
  require is_put_off(before, after, from, today)
    and from <= each.ready
    and later.ready == each.ready + 1
  require sheet.is_in_plan(each, before) and sheet.is_in_plan(later, after)
  claim is_week_later(later, each, today)

  batch.being_early_changes_no_quantity(later, each)
  batch.starts_before_sale(each, 0)
  prove was_sown(before, each.ready, today) == calendar.has_passed(each.steps[0].start, today)
  prove later.weeks_early == early_after(before, from, today, later.ready)
  prove every i, step in each.steps {
    later.steps[i].start + later.weeks_early == step.start + each.weeks_early + 1
  }
}

// A week that has passed has the same total on either kind of bench.
pub proof fn keeps_past_totals(
  before: Sheet,
  after: Sheet,
  index: Int,
  from: Week,
  today: Date,
  week: Week,
  bench: Bench,
) {
  require is_applied(before.plan, after.plan, index, from, today)
  require calendar.has_passed(week, today) and not calendar.has_passed(from, today)
  claim total_space(after.batches, week, bench) == total_space(before.batches, week, bench)

  keeps_every_batch(before, after, index, from, today)
  have_same_total(
    before.batches,
    after.batches,
    before.plan.crops[index].name,
    from,
    today,
    week,
    bench,
  )
}

proof fn have_same_total(
  a: [Batch],
  b: [Batch],
  crop: Str,
  from: Week,
  today: Date,
  week: Week,
  bench: Bench,
) {
  require batch.are_distinct(a) and batch.are_distinct(b)
  require every each in a {
    any other in b { becomes(each, other, crop, from, today) }
  }

  require every other in b {
    any each in a { becomes(each, other, crop, from, today) }
  }

  require calendar.has_passed(week, today) and not calendar.has_passed(from, today)
  claim total_space(b, week, bench) == total_space(a, week, bench)
  decreases a.size

  // The first batch takes the same space as the one that it becomes, and the rest pair off too.
  if a.size > 0 and b.find_where(other => becomes(a[0], other, crop, from, today)) is some(at) {
    distinct_without(a, 0, each => each.id())
    distinct_without(b, at, each => each.id())
    if is_affected(a[0], crop, from) { takes_same_space(b[at], a[0], today, week, bench) }
    have_same_total(a.without(0), b.without(at), crop, from, today, week, bench)
  }
}

proof fn takes_same_space(later: Batch, each: Batch, today: Date, week: Week, bench: Bench) {
  require is_week_later(later, each, today)
  require calendar.has_passed(week, today) and not calendar.has_passed(each.ready, today)
  claim tray_space(later, week, bench) == tray_space(each, week, bench)

  // A batch that isn't sown takes no space that week, before or after. A sown one only gains a week
  // that hasn't passed.
  batch.takes_space_only_while_growing(each, week, bench)
  batch.takes_space_only_while_growing(later, week, bench)
}
