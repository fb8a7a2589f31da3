// Works out every batch of a plan, and the bench space that they take each week.
import time { Date }
import ./batch { Batch }
import ./calendar { Week }
import ./outdoors { Move }
import ./plan { Area, Bench, Crop, Name, Plan, Pots }

// `outside` is the part of `unheated` that the suggested moves would take off the benches.
pub data BenchWeek { week: Week, heated: Area, unheated: Area, outside: Area }

pub type Sheet {
  pub readonly plan: Plan,
  // In the order that they're sown.
  pub readonly batches: List<Batch>,
  // The weeks in which anything is growing or ready, in order.
  pub readonly weeks: List<BenchWeek>,
  pub readonly moves: List<Move>,
}
  claim every move in @moves { outdoors.is_harmless(move, @plan.greenhouse.frost_date) }
  claim every row in @weeks {
    row.heated == tray_space(@batches, row.week, :heated)
      and row.unheated == tray_space(@batches, row.week, :unheated)
  }

// The space that's taken by all the trays on one kind of bench.
spec fn tray_space(batches: [Batch], week: Int, bench: Bench) -> Area {
  batches.sum(each => batch.tray_space(each, week, bench))
}

pub data Unplannable { crop: Name, ready: Week, problem: batch.Problem }

pub Unplannable is Shown {
  fn text(self) -> Text {
    "{@crop} for {calendar.full_name(@ready)} {@problem.message}"
  }
}

pub fn Sheet.empty() -> Sheet { Sheet { plan: Plan {}, batches: [], weeks: [], moves: [] } }

pub fn Sheet.new(take plan: Plan) -> Sheet {
  claim if succeeds { identical(result.plan, old plan) }

  var batches = List<Batch>()
  for crop in plan.crops {
    for monday, pots in crop.orders { batches.push(batch_for(crop, monday, pots)) }
  }

  batches.sort_by(each => (each.sowing().start, each.ready))
  all_weeks = season(batches)
  moves = outdoors.suggest_moves(batches, all_weeks, plan.greenhouse)
  weeks = all_weeks.map(week => BenchWeek {
    week,
    heated: total_area(batches, week, :heated),
    unheated: total_area(batches, week, :unheated),
    outside: moves.sum(move => move.area_freed(week)),
  })

  Sheet { plan, batches, weeks, moves }
}

fn batch_for(crop: Crop, monday: Date, pots: Pots) -> Batch {
  ready = calendar.week_of(monday) else panic("orders are within the calendar")
  Batch.new(crop, ready, pots) catch problem {
    fail Unplannable { crop: crop.name, ready, problem }
  }
}

fn total_area(batches: [Batch], week: Week, bench: Bench) -> Area {
  claim result == tray_space(batches, week, bench)

  batches.sum(each => each.area_on(bench, week))
}

fn season(batches: [Batch]) -> List<Week> {
  var weeks = Set<Week>()
  for each in batches {
    for week in each.sowing().start..=each.ready { weeks.add(week) }
  }

  weeks.keys().sorted()
}

// The space that the heated benches lack in that week, or 0.
pub fn Sheet.heated_excess(self, row: BenchWeek) -> Area {
  max(row.heated - @plan.greenhouse.heated_area, 0)
}

pub fn Sheet.unheated_excess(self, row: BenchWeek) -> Area {
  max(row.unheated - @plan.greenhouse.unheated_area, 0)
}

// The space that both kinds of bench would still lack after the suggested moves.
pub fn Sheet.shortfall(self, row: BenchWeek) -> Area {
  @heated_excess(row) + max(@unheated_excess(row) - row.outside, 0)
}
