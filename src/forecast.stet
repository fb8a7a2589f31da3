// Says what a week's Short would be if one batch were changed, without working out a new sheet.
//
// While the unheated benches are too full, every batch that may go outside goes. So Short doesn't
// depend on which batches are chosen, but only on the space of those that have to stay in, and
// that's a plain sum from which one batch can be taken out.
import ./batch { Batch }
import ./calendar { Week }
import ./outdoors { Outing }
import ./plan { Area, Bench, Greenhouse }
import ./sheet { Sheet, has_no_trays_without_row, space_lacking }

// The space of the trays that can't go outside in some week.
data Load { heated: Area = 0, unheated: Area = 0 }

// A week that has no row has no load.
pub type Forecast { pub readonly sheet: read Sheet, loads: Map<Week, Load> }
  claim every week: Week { is_load(@loads.get(week) else Load {}, @sheet, week) }

spec fn is_load(load: Load, sheet: Sheet, week: Week) -> Bool {
  load.heated == total_kept_in(sheet, week, :heated)
    and load.unheated == total_kept_in(sheet, week, :unheated)
}

spec fn kept_in(each: Batch, week: Week, bench: Bench, greenhouse: Greenhouse) -> Area {
  may_go = outdoors.is_allowed(Outing { week, batch: each }, greenhouse.frost_date)
  if bench is :unheated and may_go { 0 } else { batch.tray_space(each, week, bench) }
}

spec fn total_kept_in(sheet: Sheet, week: Week, bench: Bench) -> Area {
  sheet.batches.sum(each => kept_in(each, week, bench, sheet.plan.greenhouse))
}

spec fn kept_in_with(sheet: Sheet, each: Batch, changed: Batch?, week: Week, bench: Bench) -> Area {
  greenhouse = sheet.plan.greenhouse
  added = if changed is some(other) { kept_in(other, week, bench, greenhouse) } else { 0 }
  total_kept_in(sheet, week, bench) - kept_in(each, week, bench, greenhouse) + added
}

// What's forecast for that week. `comes_true` shows that a new sheet would agree.
pub spec fn lacking_with(sheet: Sheet, each: Batch, changed: Batch?, week: Week) -> Area {
  greenhouse = sheet.plan.greenhouse
  max(kept_in_with(sheet, each, changed, week, :heated) - greenhouse.heated_area, 0)
    + max(kept_in_with(sheet, each, changed, week, :unheated) - greenhouse.unheated_area, 0)
}

pub fn Forecast.new(sheet: Sheet) -> Forecast {
  claim identical(result.sheet, sheet)

  var loads = Map<Week, Load>()
  for index, row in sheet.weeks {
    invariant every week: Week {
      loads.has(week) == sheet.weeks[..index].any(done => done.week == week)
    }

    invariant every week, load in loads { is_load(load, sheet, week) }

    loads[row.week] = Load { heated: row.heated, unheated: unheated_load(sheet, row.week) }
  }

  prove every week: Week { loads.has(week) or is_load(Load {}, sheet, week) } by {
    has_no_load_without_row(sheet, week)
  }

  Forecast { sheet, loads }
}

fn unheated_load(sheet: Sheet, week: Week) -> Area {
  claim result == total_kept_in(sheet, week, :unheated)

  sheet.batches.sum(each => load_of(each, week, sheet.plan.greenhouse).unheated)
}

fn load_of(each: Batch, week: Week, greenhouse: Greenhouse) -> Load {
  claim result.heated == kept_in(each, week, :heated, greenhouse)
  claim result.unheated == kept_in(each, week, :unheated, greenhouse)

  may_go = outdoors.may_go_outside(each, week, greenhouse.frost_date)
  Load {
    heated: each.area_on(:heated, week),
    unheated: if may_go { 0 } else { each.area_on(:unheated, week) },
  }
}

fn Forecast.load(self, week: Week) -> Load { @loads.get(week) else Load {} }

fn Load.lack_on(self, bench: Bench, greenhouse: Greenhouse) -> Area {
  match bench {
    :heated => max(@heated - greenhouse.heated_area, 0)
    :unheated => max(@unheated - greenhouse.unheated_area, 0)
  }
}

fn Load.short(self, greenhouse: Greenhouse) -> Area {
  @lack_on(:heated, greenhouse) + @lack_on(:unheated, greenhouse)
}

// Returns the space that one kind of bench still lacks after the outings.
pub fn Forecast.lack_on(self, bench: Bench, week: Week) -> Area {
  @load(week).lack_on(bench, @sheet.plan.greenhouse)
}

pub fn Forecast.short(self, week: Week) -> Area {
  claim result == space_lacking(@sheet, week)

  proof short_is_of_what_stays_in(@sheet, week)
  @load(week).short(@sheet.plan.greenhouse)
}

// Returns the week's Short with `changed` in the place of `each`, or with nothing in its place.
pub fn Forecast.short_with(self, each: Batch, changed: Batch?, week: Week) -> Area {
  claim result == lacking_with(@sheet, each, changed, week)

  greenhouse = @sheet.plan.greenhouse
  total = @load(week)
  removed = load_of(each, week, greenhouse)
  added = if changed is some(other) { load_of(other, week, greenhouse) } else { Load {} }
  load = Load {
    heated: total.heated - removed.heated + added.heated,
    unheated: total.unheated - removed.unheated + added.unheated,
  }

  load.short(greenhouse)
}

// The second sheet has `changed` in the place of `each`, and all of the first's other batches.
pub spec fn differ_in(before: Sheet, after: Sheet, each: Batch, changed: Batch?) -> Bool {
  before.plan.greenhouse == after.plan.greenhouse
    and before.batches.has(each)
    and (every other in before.batches { other == each or after.batches.has(other) })
    and (every other in after.batches {
      other == changed or (other != each and before.batches.has(other))
    })
    and (if changed is some(other) { after.batches.has(other) and not before.batches.has(other) })
}

pub proof fn comes_true(before: Sheet, after: Sheet, each: Batch, changed: Batch?, week: Week) {
  require differ_in(before, after, each, changed)
  claim space_lacking(after, week) == lacking_with(before, each, changed, week)

  short_is_of_what_stays_in(after, week)
  total_comes_true(before, after, each, changed, week, :heated)
  total_comes_true(before, after, each, changed, week, :unheated)
}

// In a week when neither batch is growing, the change makes no difference.
pub proof fn is_unchanged(sheet: Sheet, each: Batch, changed: Batch?, week: Week) {
  claim if not is_growing(each, week) and not (changed is some(other) and is_growing(other, week)) {
    lacking_with(sheet, each, changed, week) == space_lacking(sheet, week)
  }

  short_is_of_what_stays_in(sheet, week)

  // Neither batch takes any space in that week, on either kind of bench.
  prove every bench: Bench {
    (is_growing(each, week) or batch.tray_space(each, week, bench) == 0)
      and if changed is some(other) {
        is_growing(other, week) or batch.tray_space(other, week, bench) == 0
      }
  } by {
    batch.takes_space_only_while_growing(each, week, bench)
  }
}

spec fn is_growing(each: Batch, week: Int) -> Bool { each.steps[0].start <= week < each.ready }

proof fn short_is_of_what_stays_in(sheet: Sheet, week: Week) {
  claim space_lacking(sheet, week)
    == max(total_kept_in(sheet, week, :heated) - sheet.plan.greenhouse.heated_area, 0)
      + max(total_kept_in(sheet, week, :unheated) - sheet.plan.greenhouse.unheated_area, 0)

  greenhouse = sheet.plan.greenhouse
  inside = outdoors.space_inside(sheet.batches, sheet.outings, week)
  prove total_kept_in(sheet, week, :heated) == batch.total_space(sheet.batches, week, :heated)
  prove inside == sheet.batches.sum(each => left_in(each, sheet.outings, week))

  // What has gone outside was allowed to, and still is.
  prove every each in sheet.batches {
    kept_in(each, week, :unheated, greenhouse) <= left_in(each, sheet.outings, week)
  } by {
    batch.takes_space_only_while_growing(each, week, :unheated)
  }

  prove total_kept_in(sheet, week, :unheated) <= inside

  // If the benches are still too full, all that's allowed outside has gone.
  if inside > greenhouse.unheated_area {
    has_no_trays_without_row(sheet, week, :unheated)
    prove outdoors.overlooks_none(sheet.batches, sheet.outings, week, greenhouse)
    prove every each in sheet.batches {
      kept_in(each, week, :unheated, greenhouse) == left_in(each, sheet.outings, week)
    }
  }
}

spec fn left_in(each: Batch, outings: [Outing], week: Int) -> Area {
  if outdoors.is_outside(each, outings, week) { 0 } else { batch.tray_space(each, week, :unheated) }
}

proof fn has_no_load_without_row(sheet: Sheet, week: Week) {
  claim sheet.weeks.any(row => row.week == week) or is_load(Load {}, sheet, week)

  has_no_trays_without_row(sheet, week, :heated)
  has_no_trays_without_row(sheet, week, :unheated)
}

// Without the batch that's changed, both sheets have the same batches in some order.
proof fn total_comes_true(
  before: Sheet,
  after: Sheet,
  each: Batch,
  changed: Batch?,
  week: Week,
  bench: Bench,
) {
  require differ_in(before, after, each, changed)
  claim total_kept_in(after, week, bench) == kept_in_with(before, each, changed, week, bench)

  greenhouse = before.plan.greenhouse
  if before.batches.find(each) is some(at) {
    kept = before.batches.without(at)
    distinct_without(before.batches, at, other => other.id())
    sum_without(before.batches, at, other => kept_in(other, week, bench, greenhouse).units)
    prove every other in before.batches { other == each or kept.has(other) }
    if changed is some(added) {
      if after.batches.find(added) is some(place) {
        rest = after.batches.without(place)
        distinct_without(after.batches, place, other => other.id())
        sum_without(after.batches, place, other => kept_in(other, week, bench, greenhouse).units)
        prove every other in after.batches { other == added or rest.has(other) }
        order_is_ignored(kept, rest, other => kept_in(other, week, bench, greenhouse).units)
      }
    } else {
      order_is_ignored(kept, after.batches, other => kept_in(other, week, bench, greenhouse).units)
    }
  }
}

proof fn order_is_ignored(a: [Batch], b: [Batch], amount: fn(Batch) -> Int) {
  require batch.are_distinct(a) and batch.are_distinct(b)
  require a.all(each => b.has(each)) and b.all(each => a.has(each))
  claim a.sum(amount) == b.sum(amount)
  decreases a.size

  if a.size > 0 and b.find(a[0]) is some(at) {
    prove every each in a { each == a[0] or a.without(0).has(each) }
    prove every each in b { each == a[0] or b.without(at).has(each) }
    order_is_ignored(a.without(0), b.without(at), amount)
  }
}
