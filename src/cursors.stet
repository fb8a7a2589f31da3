// Where the screens' cursors start, and where they go when the sheet changes.
import time { Date }
import ./batch { Batch, BatchId }
import ./calendar { Week }
import ./sheet { Sheet }

// Orders opens on the first sale to come.
pub fn opening_sale_week(sheet: Sheet, today: Date) -> Week {
  sales = sheet.batches.map(batch => batch.ready)
  sales.filter(week => not calendar.has_passed(week, today)).min() else likely_sale_week(today)
}

// With no sales to come, the cursor starts far enough ahead for most crops to be grown in time.
fn likely_sale_week(today: Date) -> Week {
  this_week = calendar.week_of(today) else return 0
  Week.of(this_week + 12) else this_week
}

pub fn week_row_near(sheet: Sheet, date: Date) -> Size {
  sheet.weeks.find_last_where(row => calendar.monday(row.week) <= date) else 0
}

// Returns the row of `after` for the week in that row of `before`, or else for today's.
pub fn week_row_after(row: Size, before: Sheet, after: Sheet, today: Date) -> Size {
  selected = if before.weeks.get(row) is some(each) { calendar.monday(each.week) } else { today }
  week_row_near(after, selected)
}

// A batch's row changes with its sowing, and the next key must still be for the same batch. If
// that's gone, the cursor keeps its row.
pub fn batch_row_after(row: Size, before: Sheet, after: Sheet) -> Size {
  batch = before.batches.get(row) else return row
  id = BatchId { crop: batch.crop, ready: sale_week_after(batch, before, after) }
  after.find_batch(id) else row
}

// Returns the week in which one of `before`'s batches is sold in `after`. Putting off keeps a
// crop's pots in the same order, however often it's done or undone. If they differ, something else
// has changed, and the week is taken to be the same.
fn sale_week_after(each: Batch, before: Sheet, after: Sheet) -> Week {
  (was, now) = (sales(before, each.crop), sales(after, each.crop))
  if was.map(sale => sale.pots) != now.map(sale => sale.pots) { return each.ready }
  position = was.find_where(sale => sale.ready == each.ready) else panic("it's in that sheet")
  now[position].ready
}

// Returns that crop's batches, in the order that they're sold.
fn sales(sheet: Sheet, crop: Str) -> List<Batch> {
  sheet.batches.filter(each => each.crop == crop).sorted_by(each => each.ready)
}
