// Suggests batches to move outside when the unheated benches are too full.
import time { Date }
import ./batch { Batch }
import ./calendar { Week }
import ./plan { Area, Greenhouse }

// A frost date only speaks for the summer that follows it, and not for next year's spring.
const frost_free_days = 120

// The batch goes outside on that week's Monday, and stays there until it's ready.
pub data Move { week: Week, batch: Batch }

// Returns the unheated space that the move frees in that week.
pub fn Move.area_freed(self, week: Week) -> Area {
  if @week <= week { @batch.area_on(:unheated, week) } else { 0 }
}

// The harm that a suggestion must never do. It's stated apart from the rule that picks them.
pub spec fn is_harmless(move: Move, frost_date: Date?) -> Bool {
  spares_tender_plants(move, frost_date) and every step in move.batch.steps {
    if step.stage.bench is :heated { step.start + step.stage.weeks <= move.week }
  }
}

spec fn spares_tender_plants(move: Move, frost_date: Date?) -> Bool {
  if move.batch.hardiness is :hardy { return true }
  frost_date is some(frost) and calendar.monday(move.week).day_number() >= frost.day_number()
}

fn may_go_outside(batch: Batch, week: Week, frost_date: Date?) -> Bool {
  claim if result { is_harmless(Move { week, batch }, frost_date) }

  batch.sowing().start < week < batch.ready
    and batch.steps.all(step => step.end() <= week or step.stage.bench is :unheated)
    and (batch.hardiness is :hardy or is_frost_free(week, batch.ready, frost_date))
}

fn is_frost_free(from: Week, until: Week, frost_date: Date?) -> Bool {
  frost = frost_date?.day_number() else return false
  frost <= calendar.first_day(from) and calendar.first_day(until) <= frost + frost_free_days
}

// Goes through the weeks in order, and moves batches out only while the rest don't fit.
pub fn suggest_moves(batches: [Batch], weeks: [Week], greenhouse: Greenhouse) -> List<Move> {
  claim every move in result { is_harmless(move, greenhouse.frost_date) }

  var moves = List<Move>(), is_out = List.filled(batches.size, false)
  for week in weeks {
    invariant every move in moves { is_harmless(move, greenhouse.frost_date) }

    var needed: Area = 0, present = List<Size>()
    for index, each in batches {
      area = each.area_on(:unheated, week)
      if is_out[index] or area == 0 { continue }
      needed += area
      present.push(index)
    }

    for index in present.sorted_by(index => preference(batches[index], week)) {
      if needed <= greenhouse.unheated_area { break }
      if not may_go_outside(batches[index], week, greenhouse.frost_date) { continue }
      needed -= batches[index].area_on(:unheated, week)
      is_out[index] = true
      moves.push(Move { week, batch: batches[index] })
    }
  }

  moves
}

// Hardy batches go first. Among those, the largest make for the fewest moves.
fn preference(batch: Batch, week: Week) -> (Bool, Int, Week, Text) {
  (batch.hardiness is :tender, -batch.area_on(:unheated, week).units, batch.ready, batch.crop)
}
