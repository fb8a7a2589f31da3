// Puts off a crop's sales by a week.
import time { Date }
import ./calendar { Week }
import ./forms { Refusal }
import ./jobs { count_text }
import ./plan { Crop, HoldWeeks }

// How many orders were put off, and how many of those were already sown.
pub data Tally { orders: Size = 0, sown: Size = 0 }

pub fn Tally.message(self, crop: Str) -> Text {
  "Put off {crop}: {count_text(@orders, "order")}, {@sown.with_commas()} already sown."
}

// Moves the orders for that week and after it one week later, or else refuses and moves none.
// allow(slow-guard): it runs once for each change, and so does working out the whole sheet
pub fn apply(edit crop: Crop, from: Week, today: Date) -> Tally {
  if calendar.has_passed(from, today) {
    fail Refusal { message: "The week of {calendar.full_name(from)} has passed." }
  }

  // The later orders go into new maps, so that none can land on one that has yet to move.
  first = calendar.monday(from)
  var orders = crop.orders.filter((monday, _) => monday < first)
  var weeks_early = crop.weeks_early.filter((monday, _) => monday < first)
  var tally = Tally {}
  for ready in from..calendar.last_week + 1 {
    pots = crop.orders.get(calendar.monday(ready)) else continue
    sale = calendar.monday(week_after(crop, ready))
    var weeks = crop.weeks_early_for(calendar.monday(ready))
    if is_sown(crop, ready, today) {
      weeks = held_longer(crop, ready)
      tally.sown += 1
    }

    orders[sale] = pots
    if weeks > 0 { weeks_early[sale] = weeks }
    tally.orders += 1
  }

  if tally.orders == 0 {
    fail Refusal { message: "{crop.name} has no order from {calendar.full_name(from)} on." }
  }

  crop = Crop { ..crop, orders, weeks_early }
  tally
}

fn week_after(crop: Crop, ready: Week) -> Week {
  Week.of(ready + 1) else fail Refusal {
    message: "{crop.name} for {calendar.full_name(ready)} is in the calendar's last week.",
  }
}

fn is_sown(crop: Crop, ready: Week, today: Date) -> Bool {
  weeks = crop.stages.sum(stage => stage.weeks) + crop.weeks_early_for(calendar.monday(ready))
  calendar.has_passed(Week.of(ready - weeks) else panic("the crop has been planned"), today)
}

// Returns how early a sown batch is once it waits another week, which its crop has to allow.
fn held_longer(crop: Crop, ready: Week) -> HoldWeeks {
  weeks = crop.weeks_early_for(calendar.monday(ready)) + 1
  if weeks <= crop.can_hold_weeks { return weeks }

  batch = jobs.batch_name(crop.name, ready)
  (wait, limit) = (count_text(weeks, "week"), count_text(crop.can_hold_weeks, "week"))
  fail Refusal { message: "{batch} is already sown and would wait {wait}, but can hold {limit}." }
}
