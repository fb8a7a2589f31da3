// The state of the interface, and what the grower can do to it.
import time { Date }
import ./calendar { Week }
import ./sheet { Sheet }

pub table Screen | title: Str | key: Char {
  sowing         | "Sowing"   | 's'
  benches        | "Benches"  | 'b'
}

pub data App {
  path: Path,
  sheet: Frozen<Sheet>,
  today: Date,
  screen: Screen = :benches,
  // The selected rows of the sheet's batches and weeks.
  batch_row: Size = 0,
  week_row: Size = 0,
}

pub fn App.new(path: Path, take sheet: Sheet, today: Date) -> App {
  week_row = sheet.weeks.find_last_where(row => calendar.monday(row.week) <= today) else 0
  App { path, sheet: Frozen.of(sheet), today, week_row }
}

pub fn App.is_this_week(self, week: Week) -> Bool { calendar.week_of(@today) == week }

pub fn App.is_past(self, week: Week) -> Bool { calendar.monday(week) < @today.monday() }
