// Suggests batches to move outside when the unheated benches are too full.
import time { Date }
import ./batch { Batch }
import ./calendar { Week }
import ./plan { Area, Greenhouse }

// A frost date only speaks for the summer that follows it, and not for next year's spring.
const frost_free_days = 120

// A suggested move outside. The batch goes on that week's Monday, and stays until it's ready.
pub data Outing { week: Week, batch: Batch }

// Returns the unheated space that the outing frees in that week.
pub fn Outing.area_freed(self, week: Week) -> Area {
  claim result == space_freed(self, week)

  if @week <= week { @batch.area_on(:unheated, week) } else { 0 }
}

pub spec fn space_freed(outing: Outing, week: Int) -> Area {
  if outing.week <= week { batch.tray_space(outing.batch, week, :unheated) } else { 0 }
}

pub spec fn is_outside(each: Batch, outings: [Outing], week: Int) -> Bool {
  any outing in outings { outing.batch == each and outing.week <= week }
}

// The space of the unheated trays that the outings have taken outside by that week.
pub spec fn space_outside(batches: [Batch], outings: [Outing], week: Int) -> Area {
  batches.sum(each => part_outside(each, outings, week))
}

spec fn part_outside(each: Batch, outings: [Outing], week: Int) -> Area {
  if is_outside(each, outings, week) { batch.tray_space(each, week, :unheated) } else { 0 }
}

// The space of the trays that are still on the unheated benches.
pub spec fn space_inside(batches: [Batch], outings: [Outing], week: Int) -> Area {
  batch.total_space(batches, week, :unheated) - space_outside(batches, outings, week)
}

// Only these batches go outside, and each goes once at most.
pub spec fn go_out_once(batches: [Batch], outings: [Outing]) -> Bool {
  outings.all(outing => batches.has(outing.batch))
    and outings.all_distinct(outing => outing.batch.id())
}

// The harm that a suggestion must never do. It's stated apart from the rule that picks them.
pub spec fn is_harmless(outing: Outing, frost_date: Date?) -> Bool {
  spares_tender_plants(outing, frost_date) and every step in outing.batch.steps {
    if step.stage.bench is :heated { step.start + step.weeks <= outing.week }
  }
}

spec fn spares_tender_plants(outing: Outing, frost_date: Date?) -> Bool {
  if outing.batch.hardiness is :hardy { return true }
  frost_date is some(frost) and calendar.monday(outing.week).day_number() >= frost.day_number()
}

// The whole rule: it does no harm, the batch is growing but wasn't sown that week, and a tender one
// is sold within 120 days of the frost date.
pub spec fn is_allowed(outing: Outing, frost_date: Date?) -> Bool {
  sale = calendar.monday(outing.batch.ready)
  is_harmless(outing, frost_date)
    and outing.batch.steps[0].start < outing.week < outing.batch.ready
    and (outing.batch.hardiness is :hardy
      or (frost_date is some(frost) and sale.day_number() - frost.day_number() <= 120))
}

// The outings are in order of their weeks. Each is allowed, and is made while the unheated benches
// are still too full after those before it.
pub spec fn are_called_for(batches: [Batch], outings: [Outing], greenhouse: Greenhouse) -> Bool {
  every index, outing in outings {
    outings[..index].all(earlier => earlier.week <= outing.week)
      and is_allowed(outing, greenhouse.frost_date)
      and space_inside(batches, outings[..index], outing.week) > greenhouse.unheated_area
  }
}

// If the unheated benches are still too full that week, all that's allowed outside is out.
pub spec fn overlooks_none(
  batches: [Batch],
  outings: [Outing],
  week: Week,
  greenhouse: Greenhouse,
) -> Bool {
  space_inside(batches, outings, week) <= greenhouse.unheated_area or every each in batches {
    is_outside(each, outings, week)
      or not is_allowed(Outing { week, batch: each }, greenhouse.frost_date)
  }
}

pub fn may_go_outside(batch: Batch, week: Week, frost_date: Date?) -> Bool {
  claim if result { is_harmless(Outing { week, batch }, frost_date) }
  claim result == is_allowed(Outing { week, batch }, frost_date)

  batch.sowing().start < week < batch.ready
    and batch.steps.all(step => step.end() <= week or step.stage.bench is :unheated)
    and (batch.hardiness is :hardy or is_frost_free(week, batch.ready, frost_date))
}

fn is_frost_free(from: Week, until: Week, frost_date: Date?) -> Bool {
  frost = frost_date?.day_number() else return false
  frost <= calendar.first_day(from) and calendar.first_day(until) <= frost + frost_free_days
}

// Goes through the weeks in order, and moves batches out only while the rest don't fit.
pub fn suggest_outings(batches: [Batch], weeks: [Week], greenhouse: Greenhouse) -> List<Outing> {
  proved require batch.are_distinct(batches) and weeks.strictly_sorted((a, b) => a < b)
  claim every outing in result { is_harmless(outing, greenhouse.frost_date) }
  claim go_out_once(batches, result) and are_called_for(batches, result, greenhouse)
  claim every week in weeks { overlooks_none(batches, result, week, greenhouse) }

  var outings = List<Outing>(), is_out = List.filled(batches.size, false)
  for index, week in weeks {
    invariant go_out_once(batches, outings) and are_called_for(batches, outings, greenhouse)
    invariant marks_gone_out(is_out, batches, outings)
    invariant every outing in outings { index > 0 and outing.week <= weeks[index - 1] }

    // A later outing changes nothing about the weeks that are done.
    invariant every done in weeks[..index] { overlooks_none(batches, outings, done, greenhouse) }

    add_outings(batches, week, greenhouse, edit outings, edit is_out)
  }

  outings
}

// Adds one week's outings.
fn add_outings(
  batches: [Batch],
  week: Week,
  greenhouse: Greenhouse,
  edit outings: List<Outing>,
  edit is_out: List<Bool>,
) {
  proved require batch.are_distinct(batches) and marks_gone_out(is_out, batches, outings)
  proved require go_out_once(batches, outings) and are_called_for(batches, outings, greenhouse)
  proved require every outing in outings { outing.week < week }
  claim marks_gone_out(is_out, batches, outings)
  claim go_out_once(batches, outings) and are_called_for(batches, outings, greenhouse)
  claim adds_outings_in(week, old outings, outings)
  claim overlooks_none(batches, outings, week, greenhouse)

  var needed: Area = 0, present = List<Size>()
  for index, each in batches {
    invariant needed == space_inside(batches[..index], outings, week)
    invariant every at in present { at < index and not is_out[at] }
    invariant present.all_distinct(at => at)
    invariant every at in 0..index {
      is_out[at]
        or present.has(at)
        or not is_allowed(Outing { week, batch: batches[at] }, greenhouse.frost_date)
    }

    proof allowed_outing_frees_space(Outing { week, batch: each }, greenhouse.frost_date)
    area = each.area_on(:unheated, week)
    if is_out[index] or area == 0 { continue }
    needed += area
    present.push(index)
  }

  present.sort_by(index => preference(batches[index], week))
  for position, index in present {
    invariant marks_gone_out(is_out, batches, outings)
    invariant go_out_once(batches, outings) and are_called_for(batches, outings, greenhouse)
    invariant every outing in outings { outing.week <= week }
    invariant needed == space_inside(batches, outings, week)
    invariant every at in present[position..] { not is_out[at] }
    invariant every at, each in batches {
      is_out[at]
        or present[position..].has(at)
        or not is_allowed(Outing { week, batch: each }, greenhouse.frost_date)
    }

    if needed <= greenhouse.unheated_area { break }
    if not may_go_outside(batches[index], week, greenhouse.frost_date) { continue }
    outing = Outing { week, batch: batches[index] }
    proof one_more_outing(batches, outings, outing, week)
    needed -= outing.area_freed(week)
    is_out[index] = true
    outings.push(outing)
  }
}

// Hardy batches go first. Among those, the largest make for the fewest outings.
fn preference(batch: Batch, week: Week) -> (Bool, Int, Week, Text) {
  (batch.hardiness is :tender, -batch.area_on(:unheated, week).units, batch.ready, batch.crop)
}

spec fn marks_gone_out(is_out: [Bool], batches: [Batch], outings: [Outing]) -> Bool {
  is_out.size == batches.size and every index, each in batches {
    is_out[index] == outings.any(outing => outing.batch == each)
  }
}

// Adding up what each outing frees counts each tray that's outside once.
pub proof fn frees_each_tray_once(batches: [Batch], outings: [Outing], week: Int) {
  require batch.are_distinct(batches) and go_out_once(batches, outings)
  claim outings.sum(outing => space_freed(outing, week)) == space_outside(batches, outings, week)

  if outings.last() is some(last) {
    earlier = outings[..outings.size - 1]
    frees_each_tray_once(batches, earlier, week)
    one_more_outing(batches, earlier, last, week)
  }
}

proof fn one_more_outing(batches: [Batch], outings: [Outing], outing: Outing, week: Int) {
  require batch.are_distinct(batches) and batches.has(outing.batch)
  require every other in outings { other.batch != outing.batch }
  claim space_outside(batches, outings + [outing], week)
    == space_outside(batches, outings, week) + space_freed(outing, week)

  if batches.find(outing.batch) is some(at) {
    sum_differs_at(
      batches,
      at,
      each => part_outside(each, outings + [outing], week).units,
      each => part_outside(each, outings, week).units,
    )
  }
}

spec fn adds_outings_in(week: Week, before: [Outing], after: [Outing]) -> Bool {
  before.is_prefix_of(after)
    and every index in before.size..after.size { after[index].week == week }
}

pub proof fn allowed_outing_frees_space(outing: Outing, frost_date: Date?) {
  claim if is_allowed(outing, frost_date) { space_freed(outing, outing.week) > 0 }

  batch.has_one_stage_a_week(outing.batch, outing.week)
}
