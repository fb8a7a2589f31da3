// What the grower enters. Everything else is worked out from this.
import json { Json }
import time { Date }
import ./calendar { Week }

pub type Area = Decimal(2)  // in square feet
pub type BenchArea = Area where 0 <= it <= 10_000_000
pub type TrayArea = Area where 0 < it <= 100

pub type Pots = Int where 1 <= it <= 1_000_000
pub type Cells = Int where 1 <= it <= 10_000
pub type StageWeeks = Int where 1 <= it <= 104

// How long finished plants wait on the benches for their sale.
pub type HoldWeeks = Int where 0 <= it <= 8

// If every plant were lost, no sowing would be enough.
pub type LossPercent = Int where 0 <= it <= 99

// Names are printed, so they can't hold anything that would control a terminal or a printer.
pub type Name = Text where is_name(it), "must be one line of text, and not blank"

fn is_name(text: Str) -> Bool {
  not text.is_blank() and not text.chars.any(char => char.is_unsafe_to_print() or char < ' ')
}

pub type Bench = heated | unheated
pub type Hardiness = tender | hardy

pub data Stage {
  name: Name,
  weeks: StageWeeks,
  cells_per_tray: Cells,
  tray_area: TrayArea,
  loss_percent: LossPercent,
  bench: Bench,
}

// A stage that keeps the same kind of tray, as for hardening off, needs no repotting.
pub fn Stage.keeps_trays_of(self, before: Stage) -> Bool {
  @cells_per_tray == before.cells_per_tray and @tray_area == before.tray_area
}

// A crop is sown into its first stage, and sold from its last.
pub type Stages = List<Stage> where it.size > 0, "must have at least one stage"

// The pots that are wanted each week, by the week's Monday.
pub type Orders = Map<Date, Pots>
  where it.all((date, _) => is_monday(date)), "must be Mondays from 2000 to 2099"

fn is_monday(date: Date) -> Bool { date.weekday() == 1 and calendar.week_of(date) is not none }

pub data Crop {
  name: Name,
  hardiness: Hardiness,
  can_hold_weeks: HoldWeeks = 0,
  stages: Stages,
  orders: Orders = Map(),
  // The orders that are sown early and then held, by the Monday of their sale.
  weeks_early: Map<Date, HoldWeeks> = Map(),
}
  where weeks_early.all((monday, weeks) => orders.has(monday) and weeks <= can_hold_weeks),
    "can only be sown early for its orders, and by no more weeks than it can hold"

pub fn Crop.weeks_early_for(self, monday: Date) -> HoldWeeks {
  claim result <= @can_hold_weeks

  @weeks_early.get(monday) else 0
}

// An order stays as early as it was, unless it has no pots, which deletes it.
// allow(slow-guard): it runs once for each change, and so does working out the whole sheet
pub fn Crop.set_pots(edit self, ready: Week, pots: Pots?) {
  spec sale = calendar.monday(ready)
  claim differ_in_order(old self, self, sale) and @orders.get(sale) == pots
  claim @weeks_early.get(sale) == if pots is none { none } else { (old @weeks_early).get(sale) }

  monday = calendar.monday(ready)
  if pots is some(count) {
    @orders[monday] = count
  } else {
    @weeks_early.retain((date, _) => date != monday)
    @orders.retain((date, _) => date != monday)
  }
}

// allow(slow-guard): it runs once for each change, and so does working out the whole sheet
pub fn Crop.set_weeks_early(edit self, ready: Week, weeks: HoldWeeks) {
  require @orders.has(calendar.monday(ready)) and weeks <= @can_hold_weeks
  spec sale = calendar.monday(ready)
  claim differ_in_order(old self, self, sale) and identical(@orders, old @orders)
  claim @weeks_early_for(sale) == weeks

  monday = calendar.monday(ready)
  if weeks > 0 {
    @weeks_early[monday] = weeks
  } else {
    @weeks_early.retain((date, _) => date != monday)
  }
}

// The crops are the same but for the order for that Monday.
pub spec fn differ_in_order(a: Crop, b: Crop, monday: Date) -> Bool {
  (a.name, a.hardiness, a.can_hold_weeks, a.stages)
      == (b.name, b.hardiness, b.can_hold_weeks, b.stages)
    and every date: Date {
      date == monday
        or (a.orders.get(date) == b.orders.get(date)
          and a.weeks_early.get(date) == b.weeks_early.get(date))
    }
}

// Batches and jobs are told apart by their crop's name.
pub type Crops = List<Crop>
  where Set.of(it.map(crop => crop.name)).size == it.size, "must have different names"

pub data Greenhouse { heated_area: BenchArea = 0, unheated_area: BenchArea = 0, frost_date: Date? }

pub data Plan { greenhouse: Greenhouse = Greenhouse { frost_date: none }, crops: Crops = [] }

pub Plan is Json { is_saved = true }

// Returns the position of a batch's crop.
pub fn Plan.crop_index(self, name: Str) -> Size {
  claim result < @crops.size and @crops[result].name == name

  @crops.find_where(crop => crop.name == name) else panic("every batch has a crop")
}

expect is_name("Basil 'Genovese'") and is_name("Œillet")
expect not is_name(each("", "  ", "a\nb", "a\tb", "\x1b[2J"))
