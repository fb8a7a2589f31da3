// Says what a week's Short would be if one batch were changed, without working out a new sheet.
//
// While the unheated benches are too full, every batch that may go outside goes. So Short doesn't
// depend on which batches are chosen, but only on the space of those that have to stay in, and
// that's a plain sum from which one batch can be taken out.
import ./batch { Batch }
import ./calendar { Week }
import ./outdoors
import ./plan { Area, Bench, Greenhouse }
import ./sheet { Sheet }

// The space of the trays that can't go outside in some week.
data Load { heated: Area = 0, unheated: Area = 0 }

// A week that has no row has no load.
pub type Forecast { greenhouse: Greenhouse, loads: Map<Week, Load> }

pub fn Forecast.new(sheet: Sheet) -> Forecast {
  greenhouse = sheet.plan.greenhouse
  var loads = Map<Week, Load>()
  for row in sheet.weeks {
    unheated = sheet.batches.sum(each => load_of(each, row.week, greenhouse).unheated)
    loads[row.week] = Load { heated: row.heated, unheated }
  }

  Forecast { greenhouse, loads }
}

fn load_of(each: Batch, week: Week, greenhouse: Greenhouse) -> Load {
  if outdoors.may_go_outside(each, week, greenhouse.frost_date) { return Load {} }
  Load { heated: each.area_on(:heated, week), unheated: each.area_on(:unheated, week) }
}

fn Forecast.load(self, week: Week) -> Load { @loads.get(week) else Load {} }

fn Load.lack_on(self, bench: Bench, greenhouse: Greenhouse) -> Area {
  match bench {
    :heated => max(@heated - greenhouse.heated_area, 0)
    :unheated => max(@unheated - greenhouse.unheated_area, 0)
  }
}

fn Load.short(self, greenhouse: Greenhouse) -> Area {
  @lack_on(:heated, greenhouse) + @lack_on(:unheated, greenhouse)
}

// Returns the space that one kind of bench still lacks after the moves outside.
pub fn Forecast.lack_on(self, bench: Bench, week: Week) -> Area {
  @load(week).lack_on(bench, @greenhouse)
}

pub fn Forecast.short(self, week: Week) -> Area { @load(week).short(@greenhouse) }

// Returns the week's Short with `changed` in the place of `batch`, or with nothing in its place.
pub fn Forecast.short_with(self, batch: Batch, changed: Batch?, week: Week) -> Area {
  total = @load(week)
  removed = load_of(batch, week, @greenhouse)
  added = if changed is some(other) { load_of(other, week, @greenhouse) } else { Load {} }
  load = Load {
    heated: total.heated - removed.heated + added.heated,
    unheated: total.unheated - removed.unheated + added.unheated,
  }

  load.short(@greenhouse)
}
