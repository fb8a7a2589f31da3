// What's around every screen: the tabs, the verdict on the plan and the keys that always work.
import extra/term_ui as ui
import extra/tui { Style }
import ./app { App, Screen }
import ./calendar
import ./dialogs
import ./forms { GreenhouseForm }
import ./jobs { count_text }
import ./screens/benches
import ./screens/crops
import ./screens/orders
import ./screens/sowing
import ./screens/week
import ./sheet { Sheet }
import ./styles

// This runs again after every key, so the plan is only changed inside a handler.
pub fn show(edit app: App) {
  ui.intercept_keys(_ => {
    app.notice = none
    false
  })

  ui.row(() => {
    for screen in Screen.all {
      if tab(screen.key, screen.title, app.screen == screen) { app.screen = screen }
    }

    if tab('g', "Greenhouse", app.form is some(:greenhouse(_))) {
      app.form = :greenhouse(GreenhouseForm.new(app.sheet.plan.greenhouse))
    }
  })

  verdict(app.sheet)
  ui.separator()
  ui.column(height: :fill, () => match app.screen {
    :crops => crops.show(edit app)
    :orders => orders.show(edit app)
    :sowing => sowing.show(edit app)
    :benches => benches.show(edit app)
    :jobs => week.show(edit app)
  })

  if ui.is_pressed(:char('u'), help: "undo") { app.undo() }
  if ui.is_pressed(:char('q'), help: "quit") { ui.quit() }
  if app.form is none { status_line(app) } else { ui.label("") }
  dialogs.show(edit app)
}

// Returns true when the tab is chosen.
fn tab(key: Char, title: Str, is_open: Bool) -> Bool {
  var is_chosen = false
  ui.row(width: :fit, () => {
    ui.label(" {key} {title} ", style: Style { reverse: is_open, bold: is_open })
    is_chosen = ui.is_pressed(:char(key)) or ui.is_clicked()
  })

  is_chosen
}

fn status_line(app: App) {
  match app.notice {
    none => ui.key_help()
    some(:done(text)) => ui.text(text, style: styles.good)
    some(:refused(text)) => ui.text(text, style: styles.bad)
  }
}

fn verdict(sheet: Sheet) {
  if sheet.weeks.is_empty() {
    return ui.label("No pots are ordered yet.", style: styles.muted)
  }

  short = sheet.weeks.filter(row => sheet.shortfall(row) > 0)
  if short.first() is some(first) {
    when = "{count_text(short.size, "week")}, first on {calendar.full_name(first.week)}"
    ui.label("Short of bench space in {when}.", style: styles.bad)
  } else if sheet.moves.first() is some(first) {
    when = calendar.full_name(first.week)
    ui.label("It fits only if plants move outside, first on {when}.", style: styles.caution)
  } else {
    ui.label("Everything fits on the benches.", style: styles.good)
  }
}
