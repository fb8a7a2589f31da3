// The table of batches, in the order that they're sown.
import extra/term_ui as ui
import /src/app { App }
import /src/batch { Batch }
import /src/calendar
import /src/jobs { area_text, count_text }
import /src/styles

const columns = [
  ui.TableColumn { title: "Sow", width: :fixed(11), align: :right },
  ui.TableColumn { title: "Crop" },
  ui.TableColumn { title: "Trays", width: :fit, align: :right },
  ui.TableColumn { title: "Seeds", width: :fit, align: :right },
  ui.TableColumn { title: "Repot or move" },
  ui.TableColumn { title: "Ready", width: :fixed(6), align: :right },
  ui.TableColumn { title: "Pots", width: :fit, align: :right },
]

pub fn show(edit app: App) {
  batches = app.sheet.batches
  if batches.is_empty() {
    return ui.text("Press o to enter the pots that you want each week.")
  }

  app.batch_row = ui.table_list("batches", columns, batches.size, app.batch_row, (row, column) => {
    style = if app.is_past(batches[row].sowing().start) { styles.muted } else { styles.plain }
    ui.label(cell_text(batches[row], column), style: style, align: columns[column].align)
  })

  ui.separator()
  ui.column(height: :fixed(details_height(app)), () => details(app, batches[app.batch_row]))
}

fn cell_text(batch: Batch, column: Size) -> Text {
  match column {
    0 => calendar.full_name(batch.sowing().start)
    1 => batch.crop
    2 => batch.sowing().trays.with_commas()
    3 => batch.sowing().plants.with_commas()
    4 => batch.steps[1..].map(step => calendar.short_name(step.start)).join(", ")
    5 => calendar.short_name(batch.ready)
    else => batch.pots.with_commas()
  }
}

// It's the same for every batch, so that the table above doesn't change size as the cursor moves.
pub fn details_height(app: App) -> Size {
  most_stages = app.sheet.plan.crops.map(crop => crop.stages.size).max() else 1
  1 + min(most_stages, 8)
}

// Shows how a batch gets from its sowing to its sale.
pub fn details(app: App, batch: Batch) {
  ui.row(gap: 1, () => {
    target = "{count_text(batch.pots, "pot")} ready on {calendar.full_name(batch.ready)}"
    ui.label("{batch.crop}: {target}", style: styles.heading)
    if app.is_past(batch.sowing().start) {
      ui.label("(its sowing week has passed)", style: styles.caution)
    }
  })

  for step in batch.steps {
    ui.row(gap: 1, () => {
      ui.label(calendar.short_name(step.start), align: :right, width: :fixed(6))
      ui.label(step.stage.name, width: :weighted(2))
      ui.label("{step.plants.with_commas()} in {jobs.trays_text(step)}", width: :weighted(4))
      ui.label("{area_text(step.area())} sq ft {step.stage.bench.name}", width: :weighted(4))
      ui.label("{step.stage.loss_percent}% lost", align: :right, width: :fixed(8))
    })
  }
}
