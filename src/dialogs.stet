// Draws the form that's open.
import extra/term_ui as ui
import ./app { App }
import ./calendar
import ./forms { CropForm, Form, GreenhouseForm, StageForm }
import ./plan { Plan }
import ./styles

pub fn show(edit app: App) {
  heading = title(app.form else return, app.sheet.plan)
  ui.dialog("form", heading, width: :fixed(66), () => {
    edit form = app.form else return
    is_entered = match edit form {
      :greenhouse(fields) => greenhouse_fields(edit fields)
      :crop(fields) => crop_fields(edit fields)
      :stage(fields) => stage_fields(edit fields)
      :order(fields) => field("Pots", edit fields.pots)
    }

    if app.notice is some(:refused(reason)) {
      ui.text(reason, style: styles.bad)
    } else {
      ui.label("")
    }

    if ui.is_pressed(:enter) or is_entered { app.submit_form() }
    if ui.is_pressed(:escape) { app.form = none }
    ui.label("Enter save  Esc cancel  Tab next field  Ctrl-U clear field", style: styles.muted)
  })
}

fn title(form: Form, plan: Plan) -> Text {
  match form {
    :greenhouse(_) => "Greenhouse"
    :crop(fields) => if fields.index is none { "New crop" } else { "Crop" }
    :stage(fields) => "Stage {fields.position + 1} of {plan.crops[fields.crop].name}"
    :order(fields) => "{plan.crops[fields.crop].name}, ready on {calendar.full_name(fields.week)}"
  }
}

fn greenhouse_fields(edit form: GreenhouseForm) -> Bool {
  [
    field("Heated benches, sq ft", edit form.heated_area, "0"),
    field("Unheated benches, sq ft", edit form.unheated_area, "0"),
    field("Last frost date", edit form.frost_date, "year-month-day"),
  ].has(true)
}

fn crop_fields(edit form: CropForm) -> Bool {
  is_entered = field("Name", edit form.name)
  ui.checkbox("hardy", "Hardy: can stand frost (Space to change)", edit form.is_hardy)
  field("Can hold, weeks", edit form.can_hold_weeks, "0") or is_entered
}

fn stage_fields(edit form: StageForm) -> Bool {
  is_entered = [
    field("Name", edit form.name),
    field("Weeks", edit form.weeks),
    field("Plants per tray", edit form.cells_per_tray),
    field("Sq ft per tray", edit form.tray_area),
    field("Expected loss, %", edit form.loss_percent),
  ].has(true)
  ui.checkbox("heat", "Needs heat (Space to change)", edit form.needs_heat)
  is_entered
}

// Returns true when Enter is pressed in the field.
fn field(label: Str, edit value: Text, placeholder: Str = "") -> Bool {
  var is_entered = false
  ui.row(gap: 1, () => {
    style = if ui.has_focus(label) { ui.theme().focus } else { styles.plain }
    ui.label(label, style: style, width: :fixed(25))
    is_entered = ui.text_input(label, edit value, placeholder: placeholder)
  })

  is_entered
}
