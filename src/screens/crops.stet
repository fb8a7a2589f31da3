// The table of crops, each followed by its stages.
import extra/term_ui as ui
import /src/app { App }
import /src/forms { CropForm, StageForm }
import /src/plan { Crop, Plan, Stage }
import /src/styles
import /src/wording { area_text }

const columns = [
  ui.TableColumn { title: "Crop and stages" },
  ui.TableColumn { title: "Weeks", width: :fixed(5), align: :right },
  ui.TableColumn { title: "Can hold", width: :fixed(9), align: :right },
  ui.TableColumn { title: "Plants/tray", width: :fixed(12), align: :right },
  ui.TableColumn { title: "Sq ft/tray", width: :fixed(11), align: :right },
  ui.TableColumn { title: "Loss", width: :fixed(5), align: :right },
  ui.TableColumn { title: "Bench", width: :fixed(9), align: :right },
]

// A row with no stage is the crop's heading.
data Row { crop: Size, stage: Size? }

fn rows_of(plan: Plan) -> List<Row> {
  var rows = List<Row>()
  for crop, each in plan.crops {
    rows.push(Row { crop, stage: none })
    for stage in 0..each.stages.size { rows.push(Row { crop, stage }) }
  }

  rows
}

pub fn show(edit app: App) {
  if ui.is_pressed(:char('n'), help: "new crop") { app.form = :crop(CropForm {}) }

  sheet = copy app.sheet
  crops = sheet.plan.crops
  rows = rows_of(sheet.plan)
  if rows.is_empty() {
    return ui.text(
      "Press g to enter your bench space and frost date, and n to add your first crop."
    )
  }

  selected = rows.find_last_where(row => {
    row.crop < app.crop or (row.crop == app.crop and (row.stage else -1) <= (app.stage else -1))
  })

  chosen = ui.table_list("crops", columns, rows.size, selected else 0, (index, column) => {
    crop = crops[rows[index].crop]
    if rows[index].stage is some(stage) {
      ui.label(stage_cell(crop.stages[stage], column), align: columns[column].align)
    } else {
      ui.label(crop_cell(crop, column), style: styles.heading, align: columns[column].align)
    }
  })

  row = rows[chosen]
  (app.crop, app.stage) = (row.crop, row.stage)
  handle_keys(edit app, crops[row.crop], row)
}

fn handle_keys(edit app: App, crop: Crop, row: Row) {
  if ui.is_pressed(:enter, help: "edit") {
    app.form = if row.stage is some(stage) {
      :stage(StageForm.changing(crop, row.crop, stage))
    } else {
      :crop(CropForm.changing(crop, row.crop))
    }
  }

  if ui.is_pressed(:char('a'), help: "add stage") {
    position = if row.stage is some(stage) { stage + 1 } else { 0 }
    app.form = :stage(StageForm { crop: row.crop, position, is_new: true })
  }

  if ui.is_pressed(:char('d'), help: "delete") {
    _ = app.change(
      if row.stage is some(stage) { :delete_stage(row.crop, stage) } else { :delete_crop(row.crop) }
    )
  }
}

fn crop_cell(crop: Crop, column: Size) -> Text {
  match column {
    0 => "{crop.name} ({crop.hardiness.name})"
    1 => "{crop.stages.sum(stage => Int(stage.weeks))}"
    2 => "{crop.can_hold_weeks}"
    else => ""
  }
}

fn stage_cell(stage: Stage, column: Size) -> Text {
  match column {
    0 => "  {stage.name}"
    1 => "{stage.weeks}"
    2 => ""
    3 => "{stage.cells_per_tray}"
    4 => area_text(stage.tray_area)
    5 => "{stage.loss_percent}%"
    else => stage.bench.name
  }
}
