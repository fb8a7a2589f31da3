// One week's jobs, and what's growing in that week.
import extra/term_ui as ui
import extra/tui { Run }
import /src/app { App }
import /src/calendar { Week }
import /src/jobs
import /src/sheet { BenchWeek, Sheet }
import /src/styles
import /src/wording { area_text }

pub fn show(edit app: App) {
  sheet = app.sheet
  if sheet.weeks.is_empty() { return ui.text(wording.no_orders_hint) }

  if ui.is_pressed(:left, help: "earlier") and app.week_row > 0 { app.week_row -= 1 }
  if ui.is_pressed(:right, help: "later") and app.week_row + 1 < sheet.weeks.size {
    app.week_row += 1
  }

  row = sheet.weeks[app.week_row]
  if ui.is_pressed(:char('p'), help: "print") { app.print_week(row) }
  if ui.is_pressed(:char('P'), help: "print all") { app.print_season() }

  marker = if app.is_this_week(row.week) { " (this week)" } else { "" }
  ui.label("Week of Monday {calendar.full_name(row.week)}{marker}", style: styles.heading)
  lines = job_lines(sheet, row) + growing_lines(sheet, row.week)
  ui.scroll_list("week {row.week}", lines.size, index => {
    ui.text(lines[index].text, style: lines[index].style)
  })
}

fn job_lines(sheet: Sheet, row: BenchWeek) -> List<Run> {
  var lines = jobs.warnings(sheet, row).map(text => Run { text, style: styles.caution })
  lines.push(Run { text: " " })
  due = jobs.due(sheet, row.week)
  if due.is_empty() { lines.push(Run { text: "No jobs." }) }
  for job in due {
    style = if job.kind() is :outside { styles.caution } else { styles.plain }
    lines.push(Run { text: job.line(), style })
  }

  lines
}

fn growing_lines(sheet: Sheet, week: Week) -> List<Run> {
  outside = sheet.batches_outside(week)
  var lines = List<Run>()
  for batch in sheet.batches {
    step = batch.steps.first_where(each => each.covers(week)) else continue
    place = wording.place_text(step.stage.bench, outside.has(batch.id()))
    space = "{wording.trays_text(step)}, {area_text(step.area())} sq ft {place}"
    lines.push(Run { text: "{wording.batch_name(batch.id())}: {step.stage.name}, {space}" })
  }

  if lines.is_empty() { return lines }
  [Run { text: " " }, Run { text: "Growing", style: styles.heading }] + lines
}
