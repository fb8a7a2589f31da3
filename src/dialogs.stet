// Draws the form that's open.
import extra/term_ui as ui
import ./app { App }
import ./forms { Form, GreenhouseForm }
import ./styles

pub fn show(edit app: App) {
  heading = title(app.form else return)
  ui.dialog("form", heading, width: :fixed(66), () => {
    edit form = app.form else return
    is_entered = match edit form {
      :greenhouse(fields) => greenhouse_fields(edit fields)
    }

    if app.notice is some(:refused(reason)) {
      ui.text(reason, style: styles.bad)
    } else {
      ui.label("")
    }

    if ui.is_pressed(:enter) or is_entered { app.submit_form() }
    if ui.is_pressed(:escape) { app.form = none }
    ui.label("Enter save  Esc cancel  Tab next field  Ctrl-U clear field", style: styles.muted)
  })
}

fn title(form: Form) -> Text {
  match form {
    :greenhouse(_) => "Greenhouse"
  }
}

fn greenhouse_fields(edit form: GreenhouseForm) -> Bool {
  [
    field("Heated benches, sq ft", edit form.heated_area, "0"),
    field("Unheated benches, sq ft", edit form.unheated_area, "0"),
    field("Last frost date", edit form.frost_date, "year-month-day"),
  ].has(true)
}

// Returns true when Enter is pressed in the field.
fn field(label: Str, edit value: Text, placeholder: Str = "") -> Bool {
  var is_entered = false
  ui.row(gap: 1, () => {
    style = if ui.has_focus(label) { ui.theme().focus } else { styles.plain }
    ui.label(label, style: style, width: :fixed(25))
    is_entered = ui.text_input(label, edit value, placeholder: placeholder)
  })

  is_entered
}
