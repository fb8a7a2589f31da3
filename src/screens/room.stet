// The list of remedies for one week, which takes the place of the table on Benches.
import extra/term_ui as ui
import /src/app { App }
import /src/calendar
import /src/styles
import /src/verdict { Verdict }
import /src/wording { area_text }

pub fn show(edit app: App) {
  list = copy (app.remedy_list else return)
  short = area_text(app.sheet.shortfall(list.row))
  week = calendar.full_name(list.row.week)
  ui.label("Make room in the week of {week}: {short} sq ft short", style: styles.heading)
  app.select_remedy(ui.list("remedies", list.items.size, list.selected, index => {
    ui.text(list.items[index].line())
  }))

  ui.separator()
  verdict = Verdict.of(list.outcome, app.today)
  ui.label("With this change: {verdict.sentence()}", style: styles.for_verdict(verdict))
  if ui.is_pressed(:enter, help: "take this remedy") { app.take_remedy() }
  if ui.is_pressed(:escape, help: "back") { app.close_remedies() }
}
