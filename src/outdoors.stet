// Suggests batches to move outside when the unheated benches are too full.
import time { Date }
import ./batch { Batch }
import ./calendar { Week }
import ./plan { Area, Greenhouse }

// A frost date only speaks for the summer that follows it, and not for next year's spring.
const frost_free_days = 120

// The batch goes outside on that week's Monday, and stays there until it's ready.
pub data Move { week: Week, batch: Batch }

// Returns the unheated space that the move frees in that week.
pub fn Move.area_freed(self, week: Week) -> Area {
  claim result == space_freed(self, week)

  if @week <= week { @batch.area_on(:unheated, week) } else { 0 }
}

pub spec fn space_freed(move: Move, week: Int) -> Area {
  if move.week <= week { batch.tray_space(move.batch, week, :unheated) } else { 0 }
}

pub spec fn is_outside(each: Batch, moves: [Move], week: Int) -> Bool {
  any move in moves { move.batch == each and move.week <= week }
}

// The space of the unheated trays that the moves have taken outside by that week.
pub spec fn space_outside(batches: [Batch], moves: [Move], week: Int) -> Area {
  batches.sum(each => part_outside(each, moves, week))
}

spec fn part_outside(each: Batch, moves: [Move], week: Int) -> Area {
  if is_outside(each, moves, week) { batch.tray_space(each, week, :unheated) } else { 0 }
}

// The space of the trays that are still on the unheated benches.
pub spec fn space_inside(batches: [Batch], moves: [Move], week: Int) -> Area {
  batch.total_space(batches, week, :unheated) - space_outside(batches, moves, week)
}

// Only these batches go outside, and each goes once at most.
pub spec fn go_out_once(batches: [Batch], moves: [Move]) -> Bool {
  moves.all(move => batches.has(move.batch)) and moves.all_distinct(move => move.batch.id())
}

// The harm that a suggestion must never do. It's stated apart from the rule that picks them.
pub spec fn is_harmless(move: Move, frost_date: Date?) -> Bool {
  spares_tender_plants(move, frost_date) and every step in move.batch.steps {
    if step.stage.bench is :heated { step.start + step.weeks <= move.week }
  }
}

spec fn spares_tender_plants(move: Move, frost_date: Date?) -> Bool {
  if move.batch.hardiness is :hardy { return true }
  frost_date is some(frost) and calendar.monday(move.week).day_number() >= frost.day_number()
}

// The whole rule: it does no harm, the batch is growing but wasn't sown that week, and a tender one
// is sold within 120 days of the frost date.
pub spec fn is_allowed(move: Move, frost_date: Date?) -> Bool {
  sale = calendar.monday(move.batch.ready)
  is_harmless(move, frost_date)
    and move.batch.steps[0].start < move.week < move.batch.ready
    and (move.batch.hardiness is :hardy
      or (frost_date is some(frost) and sale.day_number() - frost.day_number() <= 120))
}

// The moves are in order of their weeks. Each is allowed, and is made while the unheated benches
// are still too full after those before it.
pub spec fn are_called_for(batches: [Batch], moves: [Move], greenhouse: Greenhouse) -> Bool {
  every index, move in moves {
    moves[..index].all(earlier => earlier.week <= move.week)
      and is_allowed(move, greenhouse.frost_date)
      and space_inside(batches, moves[..index], move.week) > greenhouse.unheated_area
  }
}

// If the unheated benches are still too full that week, all that's allowed outside is out.
pub spec fn overlooks_none(
  batches: [Batch],
  moves: [Move],
  week: Week,
  greenhouse: Greenhouse,
) -> Bool {
  space_inside(batches, moves, week) <= greenhouse.unheated_area or every each in batches {
    is_outside(each, moves, week)
      or not is_allowed(Move { week, batch: each }, greenhouse.frost_date)
  }
}

pub fn may_go_outside(batch: Batch, week: Week, frost_date: Date?) -> Bool {
  claim if result { is_harmless(Move { week, batch }, frost_date) }
  claim result == is_allowed(Move { week, batch }, frost_date)

  batch.sowing().start < week < batch.ready
    and batch.steps.all(step => step.end() <= week or step.stage.bench is :unheated)
    and (batch.hardiness is :hardy or is_frost_free(week, batch.ready, frost_date))
}

fn is_frost_free(from: Week, until: Week, frost_date: Date?) -> Bool {
  frost = frost_date?.day_number() else return false
  frost <= calendar.first_day(from) and calendar.first_day(until) <= frost + frost_free_days
}

// Goes through the weeks in order, and moves batches out only while the rest don't fit.
pub fn suggest_moves(batches: [Batch], weeks: [Week], greenhouse: Greenhouse) -> List<Move> {
  proved require batch.are_distinct(batches) and weeks.strictly_sorted((a, b) => a < b)
  claim every move in result { is_harmless(move, greenhouse.frost_date) }
  claim go_out_once(batches, result) and are_called_for(batches, result, greenhouse)
  claim every week in weeks { overlooks_none(batches, result, week, greenhouse) }

  var moves = List<Move>(), is_out = List.filled(batches.size, false)
  for index, week in weeks {
    invariant go_out_once(batches, moves) and are_called_for(batches, moves, greenhouse)
    invariant marks_moved(is_out, batches, moves)
    invariant every move in moves { index > 0 and move.week <= weeks[index - 1] }

    // A later move changes nothing about the weeks that are done.
    invariant every done in weeks[..index] { overlooks_none(batches, moves, done, greenhouse) }

    make_room(batches, week, greenhouse, edit moves, edit is_out)
  }

  moves
}

// Adds one week's moves.
fn make_room(
  batches: [Batch],
  week: Week,
  greenhouse: Greenhouse,
  edit moves: List<Move>,
  edit is_out: List<Bool>,
) {
  proved require batch.are_distinct(batches) and marks_moved(is_out, batches, moves)
  proved require go_out_once(batches, moves) and are_called_for(batches, moves, greenhouse)
  proved require every move in moves { move.week < week }
  claim marks_moved(is_out, batches, moves)
  claim go_out_once(batches, moves) and are_called_for(batches, moves, greenhouse)
  claim adds_moves_in(week, old moves, moves)
  claim overlooks_none(batches, moves, week, greenhouse)

  var needed: Area = 0, present = List<Size>()
  for index, each in batches {
    invariant needed == space_inside(batches[..index], moves, week)
    invariant every at in present { at < index and not is_out[at] }
    invariant present.all_distinct(at => at)
    invariant every at in 0..index {
      is_out[at]
        or present.has(at)
        or not is_allowed(Move { week, batch: batches[at] }, greenhouse.frost_date)
    }

    proof allowed_move_frees_space(Move { week, batch: each }, greenhouse.frost_date)
    area = each.area_on(:unheated, week)
    if is_out[index] or area == 0 { continue }
    needed += area
    present.push(index)
  }

  present.sort_by(index => preference(batches[index], week))
  for position, index in present {
    invariant marks_moved(is_out, batches, moves)
    invariant go_out_once(batches, moves) and are_called_for(batches, moves, greenhouse)
    invariant every move in moves { move.week <= week }
    invariant needed == space_inside(batches, moves, week)
    invariant every at in present[position..] { not is_out[at] }
    invariant every at, each in batches {
      is_out[at]
        or present[position..].has(at)
        or not is_allowed(Move { week, batch: each }, greenhouse.frost_date)
    }

    if needed <= greenhouse.unheated_area { break }
    if not may_go_outside(batches[index], week, greenhouse.frost_date) { continue }
    move = Move { week, batch: batches[index] }
    proof one_more_move(batches, moves, move, week)
    needed -= move.area_freed(week)
    is_out[index] = true
    moves.push(move)
  }
}

// Hardy batches go first. Among those, the largest make for the fewest moves.
fn preference(batch: Batch, week: Week) -> (Bool, Int, Week, Text) {
  (batch.hardiness is :tender, -batch.area_on(:unheated, week).units, batch.ready, batch.crop)
}

spec fn marks_moved(is_out: [Bool], batches: [Batch], moves: [Move]) -> Bool {
  is_out.size == batches.size
    and every index, each in batches { is_out[index] == moves.any(move => move.batch == each) }
}

// Adding up what each move frees counts each tray that's outside once.
pub proof fn frees_each_tray_once(batches: [Batch], moves: [Move], week: Int) {
  require batch.are_distinct(batches) and go_out_once(batches, moves)
  claim moves.sum(move => space_freed(move, week)) == space_outside(batches, moves, week)

  if moves.last() is some(last) {
    earlier = moves[..moves.size - 1]
    frees_each_tray_once(batches, earlier, week)
    one_more_move(batches, earlier, last, week)
  }
}

proof fn one_more_move(batches: [Batch], moves: [Move], move: Move, week: Int) {
  require batch.are_distinct(batches) and batches.has(move.batch)
  require every other in moves { other.batch != move.batch }
  claim space_outside(batches, moves + [move], week)
    == space_outside(batches, moves, week) + space_freed(move, week)

  if batches.find(move.batch) is some(at) {
    sum_differs_at(
      batches,
      at,
      each => part_outside(each, moves + [move], week).units,
      each => part_outside(each, moves, week).units,
    )
  }
}

spec fn adds_moves_in(week: Week, before: [Move], after: [Move]) -> Bool {
  before.is_prefix_of(after)
    and every index in before.size..after.size { after[index].week == week }
}

pub proof fn allowed_move_frees_space(move: Move, frost_date: Date?) {
  claim if is_allowed(move, frost_date) { space_freed(move, move.week) > 0 }

  batch.has_one_stage_a_week(move.batch, move.week)
}
