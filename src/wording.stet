// The wording that the screens and the printed pages share.
import ./batch { BatchId, Step }
import ./calendar
import ./plan { Area, Bench, HoldWeeks }

pub const no_orders_hint = "Press o to enter the pots that you want each week."

pub fn area_text(area: Area) -> Text { area.text().without_trailing_zeros().with_commas() }

pub spec fn with_plural(count: Int, noun: Str) -> [u8] {
  decimal_with_commas(count) + if count == 1 { " {noun}".bytes } else { " {noun}s".bytes }
}

pub fn count_text(count: Int, noun: Str) -> Text {
  claim result == with_plural(count, noun)

  "{count.with_commas()} {noun}{if count == 1 { "" } else { "s" }}"
}

pub fn trays_text(step: Step) -> Text {
  "{count_text(step.trays, "tray")} of {step.stage.cells_per_tray}"
}

pub fn batch_name(id: BatchId) -> Text { "{id.crop} for {calendar.short_name(id.ready)}" }

pub spec fn how_early(weeks: Int) -> [u8] {
  if weeks == 0 { "".bytes } else { ", ".bytes + with_plural(weeks, "week") + " early".bytes }
}

pub fn early_suffix(weeks: HoldWeeks) -> Text {
  claim result == how_early(weeks)

  if weeks == 0 { "" } else { ", {count_text(weeks, "week")} early" }
}

// A move outside is only a suggestion, so the bench is named too.
pub fn place_text(bench: Bench, is_outside: Bool) -> Text {
  "{bench.name}{if is_outside { " or outside" } else { "" }}"
}

expect area_text(1200) == "1,200" and area_text(10.5) == "10.5" and area_text(0) == "0"
