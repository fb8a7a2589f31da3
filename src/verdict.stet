// The answer that the grower acts on: whether the plan fits on her benches from this week on.
import time { Date }
import ./batch
import ./calendar { Week, has_passed }
import ./outdoors
import ./plan { Plan }
import ./sheet { Sheet, has_no_trays_without_row, is_crowded, space_lacking }
import ./wording { count_text }

pub type Verdict =
  | no_orders
  | fits
  | fits_with_outings(first: Week)
  | short(weeks: Size, first: Week)

spec fn has_orders(plan: Plan) -> Bool {
  any crop in plan.crops { crop.orders.size > 0 }
}

spec fn is_still_short(sheet: Sheet, week: Week, today: Date) -> Bool {
  not has_passed(week, today) and space_lacking(sheet, week) > 0
}

// These claims are about this week and every later one, and not only those that have a row.
pub fn Verdict.of(sheet: Sheet, today: Date) -> Verdict {
  claim (result is :no_orders) == not has_orders(sheet.plan)
  claim (result is :no_orders | :fits)
    == every week: Week { has_passed(week, today) or not is_crowded(sheet, week) }

  claim (result is :short(_, _)) == any week: Week { is_still_short(sheet, week, today) }
  claim if result is :fits { sheet.outings.all(outing => has_passed(outing.week, today)) }
  claim if result is :fits_with_outings(first) {
    not has_passed(first, today)
      and batch.total_space(sheet.batches, first, :unheated) > sheet.plan.greenhouse.unheated_area
      and sheet.outings.any(outing => outing.week == first or has_passed(outing.week, today))
      and every week in 0..first { has_passed(week, today) or not is_crowded(sheet, week) }
  }

  claim if result is :short(weeks, first) {
    weeks == sheet.weeks.count(row => is_still_short(sheet, row.week, today))
      and is_still_short(sheet, first, today)
      and every week in 0..first { not is_still_short(sheet, week, today) }
  }

  prove every week: Week {
    sheet.weeks.any(row => row.week == week)
      or (not is_crowded(sheet, week) and space_lacking(sheet, week) == 0)
  } by {
    empty_week_fits(sheet, week)
  }

  proof outings_are_in_crowded_weeks(sheet)
  proof nothing_is_outside_before_first_outing(sheet)
  proof has_rows_if_ordered(sheet)
  if sheet.weeks.is_empty() { return :no_orders }
  short = sheet.weeks.filter(row => not has_passed(row.week, today) and sheet.shortfall(row) > 0)
  if short.first() is some(row) { return :short(short.size, row.week) }
  full = sheet.weeks.first_where(row => {
    not has_passed(row.week, today) and sheet.unheated_excess(row) > 0
  })

  if full is some(row) { :fits_with_outings(row.week) } else { :fits }
}

pub fn Verdict.sentence(self) -> Text {
  claim (result == "Everything fits on the benches.") == (self is :fits)
  claim if self is :fits_with_outings(first) {
    result == "It fits only if plants move outside, first on {calendar.full_name(first)}."
  }

  claim if self is :short(weeks, first) {
    result
      == "Short of bench space in ".bytes
        + wording.with_plural(weeks, "week")
        + ", first on {calendar.full_name(first)}.".bytes
  }

  match self {
    :no_orders => "No pots are ordered yet."
    :fits => "Everything fits on the benches."
    :fits_with_outings(first) => {
      "It fits only if plants move outside, first on {calendar.full_name(first)}."
    }
    :short(weeks, first) => {
      "Short of bench space in {count_text(weeks, "week")}, first on {calendar.full_name(first)}."
    }
  }
}

proof fn has_rows_if_ordered(sheet: Sheet) {
  claim (sheet.weeks.size > 0) == has_orders(sheet.plan)

  if sheet.batches.first() is some(each) { prove sheet.weeks.any(row => row.week == each.ready) }
}

proof fn empty_week_fits(sheet: Sheet, week: Week) {
  claim sheet.weeks.any(row => row.week == week)
    or (not is_crowded(sheet, week) and space_lacking(sheet, week) == 0)

  has_no_trays_without_row(sheet, week, :heated)

  // The same goes for the other kind of bench.
  has_no_trays_without_row(sheet, week, :unheated)
}

proof fn outings_are_in_crowded_weeks(sheet: Sheet) {
  claim every outing in sheet.outings { is_crowded(sheet, outing.week) }
}

proof fn nothing_is_outside_before_first_outing(sheet: Sheet) {
  claim every week: Week {
    if sheet.outings.size == 0 or week < sheet.outings[0].week {
      outdoors.space_outside(sheet.batches, sheet.outings, week) == 0
    }
  }
}
