// The table of batches, in the order that they're sown.
import extra/term_ui as ui
import extra/tui { Run }
import /src/app { App }
import /src/batch { Batch, Step }
import /src/calendar
import /src/styles
import /src/wording { area_text, count_text }

const columns = [
  ui.TableColumn { title: "Sow", width: :fixed(11), align: :right },
  ui.TableColumn { title: "Crop" },
  ui.TableColumn { title: "Trays", width: :fit, align: :right },
  ui.TableColumn { title: "Seeds", width: :fit, align: :right },
  ui.TableColumn { title: "Repot or move" },
  ui.TableColumn { title: "Ready", width: :fixed(6), align: :right },
  ui.TableColumn { title: "Pots", width: :fit, align: :right },
]

pub fn show(edit app: App) {
  sheet = copy app.sheet
  batches = sheet.batches
  if batches.is_empty() { return ui.text(wording.no_orders_hint) }

  app.batch_row = ui.table_list("batches", columns, batches.size, app.batch_row, (row, column) => {
    style = if app.is_past(batches[row].sowing().start) { styles.muted } else { styles.plain }
    ui.label(cell_text(batches[row], column), style: style, align: columns[column].align)
  })

  batch = batches[app.batch_row]
  if ui.is_pressed(:char('e'), help: "sow earlier") { _ = app.change(:sow_earlier(batch)) }
  if ui.is_pressed(:char('l'), help: "later") { _ = app.change(:sow_later(batch)) }
  ui.separator()
  ui.column(height: :fixed(details_height(app)), () => details(app, batch))
}

fn cell_text(batch: Batch, column: Size) -> Text {
  match column {
    0 => calendar.full_name(batch.sowing().start)
    1 => batch.crop
    2 => batch.sowing().trays.with_commas()
    3 => batch.sowing().plants.with_commas()
    4 => batch.steps[1..].map(step => calendar.short_name(step.start)).join(", ")
    5 => calendar.short_name(batch.ready)
    else => batch.pots.with_commas()
  }
}

const max_stage_rows = 8

// It's the same for every batch, so that the table above doesn't change size as the cursor moves.
pub fn details_height(app: App) -> Size {
  most_stages = app.sheet.plan.crops.map(crop => crop.stages.size).max() else 1
  2 + min(most_stages, max_stage_rows)  // The heading may wrap.
}

// Shows how a batch gets from its sowing to its sale.
pub fn details(app: App, batch: Batch) {
  target = "{count_text(batch.pots, "pot")} ready on {calendar.full_name(batch.ready)}"
  warning = if app.is_past(batch.sowing().start) { " (its sowing week has passed)" } else { "" }
  ui.styled_text([
    Run {
      text: "{batch.crop}: {target}{wording.early_suffix(batch.weeks_early)}",
      style: styles.heading,
    },
    Run { text: warning, style: styles.caution },
  ])

  is_cut = batch.steps.size > max_stage_rows
  stage_rows(batch.steps.first_items(if is_cut { max_stage_rows - 1 } else { max_stage_rows }))
  if is_cut {
    ui.label("The later stages are in each week's jobs.", style: styles.muted)
  }
}

// A stage's name gives way to its numbers.
fn stage_rows(steps: [Step]) {
  plants = steps.map(step => "{step.plants.with_commas()} in {wording.trays_text(step)}")
  spaces = steps.map(step => "{area_text(step.area())} sq ft {step.stage.bench.name}")
  for index, step in steps {
    ui.row(gap: 1, () => {
      ui.label(calendar.short_name(step.start), align: :right, width: :fixed(6))
      ui.label(step.stage.name, width: :fill)
      ui.label(plants[index], width: width_for(plants))
      ui.label(spaces[index], width: width_for(spaces))
      ui.label("{step.stage.loss_percent}% lost", align: :right, width: :fixed(8))
    })
  }
}

// Most batches need less than the least width, so the columns stay put as the cursor moves.
fn width_for(cells: [Text]) -> ui.Length {
  :fixed(max(cells.map(cell => cell.size).max() else 0, 24))
}
