// Suggests batches to move outside when the unheated benches are too full.
import time { Date }
import ./batch { Batch }
import ./calendar { Week }
import ./plan { Area, Greenhouse }

// A frost date only speaks for the summer that follows it, and not for next year's spring.
const frost_free_days = 120

// The batch goes outside on that week's Monday, and stays there until it's ready.
pub data Move { week: Week, batch: Batch }

// Returns the unheated space that the move frees in that week.
pub fn Move.area_freed(self, week: Week) -> Area {
  claim result == space_freed(self, week)

  if @week <= week { @batch.area_on(:unheated, week) } else { 0 }
}

pub spec fn space_freed(move: Move, week: Int) -> Area {
  if move.week <= week { batch.tray_space(move.batch, week, :unheated) } else { 0 }
}

pub spec fn is_outside(each: Batch, moves: [Move], week: Int) -> Bool {
  any move in moves { move.batch == each and move.week <= week }
}

// The space of the unheated trays that the moves have taken outside by that week.
pub spec fn space_outside(batches: [Batch], moves: [Move], week: Int) -> Area {
  batches.sum(each => part_outside(each, moves, week))
}

spec fn part_outside(each: Batch, moves: [Move], week: Int) -> Area {
  if is_outside(each, moves, week) { batch.tray_space(each, week, :unheated) } else { 0 }
}

// Only these batches go outside, and each goes once at most.
pub spec fn go_out_once(batches: [Batch], moves: [Move]) -> Bool {
  moves.all(move => batches.has(move.batch))
    and moves.all_distinct(move => (move.batch.crop, move.batch.ready))
}

// The harm that a suggestion must never do. It's stated apart from the rule that picks them.
pub spec fn is_harmless(move: Move, frost_date: Date?) -> Bool {
  spares_tender_plants(move, frost_date) and every step in move.batch.steps {
    if step.stage.bench is :heated { step.start + step.stage.weeks <= move.week }
  }
}

spec fn spares_tender_plants(move: Move, frost_date: Date?) -> Bool {
  if move.batch.hardiness is :hardy { return true }
  frost_date is some(frost) and calendar.monday(move.week).day_number() >= frost.day_number()
}

fn may_go_outside(batch: Batch, week: Week, frost_date: Date?) -> Bool {
  claim if result { is_harmless(Move { week, batch }, frost_date) }

  batch.sowing().start < week < batch.ready
    and batch.steps.all(step => step.end() <= week or step.stage.bench is :unheated)
    and (batch.hardiness is :hardy or is_frost_free(week, batch.ready, frost_date))
}

fn is_frost_free(from: Week, until: Week, frost_date: Date?) -> Bool {
  frost = frost_date?.day_number() else return false
  frost <= calendar.first_day(from) and calendar.first_day(until) <= frost + frost_free_days
}

// Goes through the weeks in order, and moves batches out only while the rest don't fit.
pub fn suggest_moves(batches: [Batch], weeks: [Week], greenhouse: Greenhouse) -> List<Move> {
  proved require batch.are_distinct(batches)
  claim every move in result { is_harmless(move, greenhouse.frost_date) }
  claim go_out_once(batches, result)

  var moves = List<Move>(), is_out = List.filled(batches.size, false)
  for week in weeks {
    invariant every move in moves { is_harmless(move, greenhouse.frost_date) }
    invariant go_out_once(batches, moves) and marks_moved(is_out, batches, moves)

    var needed: Area = 0, present = List<Size>()
    for index, each in batches {
      invariant every at in present { at < index and not is_out[at] }
      invariant present.all_distinct(at => at)

      area = each.area_on(:unheated, week)
      if is_out[index] or area == 0 { continue }
      needed += area
      present.push(index)
    }

    present.sort_by(index => preference(batches[index], week))
    for position, index in present {
      invariant every move in moves { is_harmless(move, greenhouse.frost_date) }
      invariant go_out_once(batches, moves) and marks_moved(is_out, batches, moves)
      invariant every at in present[position..] { not is_out[at] }

      if needed <= greenhouse.unheated_area { break }
      if not may_go_outside(batches[index], week, greenhouse.frost_date) { continue }
      needed -= batches[index].area_on(:unheated, week)
      is_out[index] = true
      moves.push(Move { week, batch: batches[index] })
    }
  }

  moves
}

// Hardy batches go first. Among those, the largest make for the fewest moves.
fn preference(batch: Batch, week: Week) -> (Bool, Int, Week, Text) {
  (batch.hardiness is :tender, -batch.area_on(:unheated, week).units, batch.ready, batch.crop)
}

spec fn marks_moved(is_out: [Bool], batches: [Batch], moves: [Move]) -> Bool {
  is_out.size == batches.size
    and every index, each in batches { is_out[index] == moves.any(move => move.batch == each) }
}

// Adding up what each move frees counts each tray that's outside once.
pub proof fn frees_each_tray_once(batches: [Batch], moves: [Move], week: Int) {
  require batch.are_distinct(batches) and go_out_once(batches, moves)
  claim moves.sum(move => space_freed(move, week)) == space_outside(batches, moves, week)

  if moves.last() is some(last) {
    earlier = moves[..moves.size - 1]
    frees_each_tray_once(batches, earlier, week)
    one_more_move(batches, earlier, last, week)
    prove earlier + [last] == moves
  }
}

proof fn one_more_move(batches: [Batch], moves: [Move], move: Move, week: Int) {
  require batch.are_distinct(batches) and batches.has(move.batch)
  require every other in moves { other.batch != move.batch }
  claim space_outside(batches, moves + [move], week)
    == space_outside(batches, moves, week) + space_freed(move, week)

  if batches.find(move.batch) is some(at) {
    sum_differs_at(
      batches,
      at,
      each => part_outside(each, moves + [move], week).units,
      each => part_outside(each, moves, week).units,
    )
  }
}
