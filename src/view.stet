// What's around every screen: the tabs, the verdict on the plan and the keys that always work.
import extra/term_ui as ui
import extra/tui { Style }
import ./app { App, Screen }
import ./dialogs
import ./forms { GreenhouseForm }
import ./screens/benches
import ./screens/crops
import ./screens/orders
import ./screens/room
import ./screens/sowing
import ./screens/week
import ./styles
import ./verdict { Verdict }

// This runs again after every key, so the plan is only changed inside a handler.
pub fn show(edit app: App) {
  ui.intercept_keys(_ => {
    app.notice = none
    false
  })

  if ui.every("follow the file", 1s) { app.follow_file() }

  ui.row(() => {
    for screen in Screen.all {
      if tab(screen.key, screen.title, app.screen == screen) {
        app.screen = screen
        app.close_remedies()
      }
    }

    if tab('g', "Greenhouse", app.form is some(:greenhouse(_))) {
      app.form = :greenhouse(GreenhouseForm.new(app.sheet.plan.greenhouse))
    }
  })

  verdict = Verdict.of(app.sheet, app.today)
  ui.label(verdict.sentence(), style: styles.for_verdict(verdict))
  ui.separator()
  ui.column(height: :fill, () => match app.screen {
    :crops => crops.show(edit app)
    :orders => orders.show(edit app)
    :sowing => sowing.show(edit app)
    :benches => if app.remedy_list is none { benches.show(edit app) } else { room.show(edit app) }
    :jobs => week.show(edit app)
  })

  if ui.is_pressed(:char('u'), help: "undo") { app.undo() }
  if ui.is_pressed(:char('q'), help: "quit") { ui.quit() }
  if app.form is none { status_line(app) } else { ui.label("") }
  dialogs.show(edit app)
}

// Returns true when the tab is chosen.
fn tab(key: Char, title: Str, is_open: Bool) -> Bool {
  var is_chosen = false
  ui.row(width: :fit, () => {
    ui.label(" {key} {title} ", style: Style { reverse: is_open, bold: is_open })
    is_chosen = ui.is_pressed(:char(key)) or ui.is_clicked()
  })

  is_chosen
}

fn status_line(app: App) {
  match app.notice {
    none => ui.key_help()
    some(:done(text)) => ui.text(text, style: styles.good)
    some(:warned(text)) => ui.text(text, style: styles.caution)
    some(:refused(text)) => ui.text(text, style: styles.bad)
  }
}
