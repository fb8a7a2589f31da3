// Planning is done in whole weeks, which begin on Monday.
import time { Date }
import zone

// Weeks are counted from Monday 3 January 2000, and the last one begins on 28 December 2099.
pub const last_week = 5217
pub type Week = Int where 0 <= it <= last_week

const first_monday = 10_959  // as a day number

// Returns the day number of the week's Monday.
pub fn first_day(week: Week) -> time.DayNumber { first_monday + 7 * week }

pub fn monday(week: Week) -> Date {
  claim result.day_number() == first_day(week) and result.weekday() == 1

  Date.from_day_number(first_day(week))
}

// Returns none for a date that's outside the calendar.
pub fn week_of(date: Date) -> Week? {
  claim if result is some(week) { first_day(week) <= date.day_number() < first_day(week) + 7 }
  claim (result is none) == not (first_day(0) <= date.day_number() < first_day(last_week) + 7)
  claim if result is some(week) and date.weekday() == 1 { monday(week) == date }

  Week.of((date.day_number() - first_monday).floor_div(7))
}

pub fn has_passed(week: Week, today: Date) -> Bool {
  claim result == (first_day(week) + 6 < today.day_number())  // Its Sunday is over.

  monday(week) < today.monday()
}

// As in "3 May".
pub fn short_name(week: Week) -> Text { zone.format("%-d %b", monday(week).start_of_day()) }

// As in "3 May 2027".
pub fn full_name(week: Week) -> Text { "{short_name(week)} {monday(week).year}" }

expect full_name(0) == "3 Jan 2000" and full_name(last_week) == "28 Dec 2099"

test "every day from Monday to Sunday is in the same week" (week: Week) {
  expect monday(week).weekday() == 1
  expect week_of(monday(week).plus_days(each(0..7)) else panic("that's a date")) == week
}

test "a date outside the calendar has no week" {
  expect week_of(Date { year: 2000, month: 1, day: 2 }) is none
  expect week_of(Date { year: 2100, month: 1, day: 4 }) is none
}
