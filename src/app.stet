// The state of the interface, and what the grower can do to it.
import io
import time { Date }
import ./calendar { Week }
import ./jobs
import ./sheet { BenchWeek, Sheet }

pub table Screen | title: Str | key: Char {
  sowing         | "Sowing"   | 's'
  benches        | "Benches"  | 'b'
  jobs           | "Jobs"     | 'j'
}

// The outcome of the last key, which is shown until the next.
pub type Notice = done(Text) | refused(Text)

pub data App {
  path: Path,
  sheet: Frozen<Sheet>,
  today: Date,
  screen: Screen = :benches,
  // The selected rows of the sheet's batches and weeks.
  batch_row: Size = 0,
  week_row: Size = 0,
  notice: Notice? = none,
}

pub fn App.new(path: Path, take sheet: Sheet, today: Date) -> App {
  week_row = sheet.weeks.find_last_where(row => calendar.monday(row.week) <= today) else 0
  App { path, sheet: Frozen.of(sheet), today, week_row }
}

pub fn App.is_this_week(self, week: Week) -> Bool { calendar.week_of(@today) == week }

pub fn App.is_past(self, week: Week) -> Bool { calendar.monday(week) < @today.monday() }

pub fn App.print_week(edit self, row: BenchWeek) {
  @print("jobs-{calendar.monday(row.week)}.txt", jobs.page(@sheet, row))
}

pub fn App.print_season(edit self) { @print("jobs-all.txt", jobs.all_pages(@sheet)) }

fn App.print(edit self, name: Str, text: Str) {
  file: Path = "./{name}"
  @notice = {
    if io.is_same_file(file, @path) {
      Notice.refused("Not printed: the plan itself is in {name}.")
    } else {
      io.save(file, text)
      Notice.done("Printed to {name}.")
    }
  } catch e {
    :refused("Not printed: {e}")
  }
}
