// The grid of crops and sale weeks, in which the grower enters how many pots she wants.
import extra/term_ui as ui
import /src/app { App }
import /src/batch { BatchId }
import /src/calendar { Week }
import /src/forms { OrderForm }
import /src/plan { Crop }
import /src/put_off
import /src/storage
import /src/styles
import ./sowing

const name_width = 16
const week_width = 9  // for "[1000000]"

pub fn show(edit app: App) {
  sheet = copy app.sheet
  crops = sheet.plan.crops
  if crops.is_empty() { return ui.text("Add a crop first: press c, and then n.") }

  app.crop = min(app.crop, crops.size - 1)  // The selected crop may have been deleted.
  ui.with_size((width, _) => {
    grid(edit app, crops, max((width - name_width - 2) / (week_width + 1), 1))
  })

  crop = crops[app.crop]
  handle_keys(edit app, crop)
  ui.separator()
  ui.column(height: :fixed(sowing.details_height(app)), () => {
    if sheet.find_batch(BatchId { crop: crop.name, ready: app.sale_week }) is some(row) {
      sowing.details(app, sheet.batches[row])
    } else {
      ui.label("{crop.name}: type the pots wanted for {calendar.full_name(app.sale_week)}.")
    }
  })
}

fn grid(edit app: App, crops: [Crop], week_count: Size) {
  // The grid scrolls sideways just far enough to show the cursor.
  app.first_sale_week = app.first_sale_week.clamp(app.sale_week - week_count + 1, app.sale_week)
  var weeks = List<Week>()
  for offset in 0..week_count { weeks.push(Week.of(app.first_sale_week + offset) else break) }

  titles = weeks.map(week => "{calendar.short_name(week)} ")
  var columns: List<ui.TableColumn> = [ui.TableColumn { title: "Pots ready on" }]
  for title in titles {
    columns.push(ui.TableColumn { title, width: :fixed(week_width), align: :right })
  }

  selected = app.crop
  app.crop = ui.table_list("orders", columns, crops.size, selected, (row, column) => {
    if column == 0 { return ui.label(crops[row].name) }
    week = weeks[column - 1]
    pots = pots_field(crops[row], week)
    if row == selected and week == app.sale_week {
      ui.label("[{pots.pad_start(4)}]", style: styles.heading, align: :right)
    } else {
      ui.label("{if pots.is_empty() { "·" } else { pots }} ", align: :right)
    }
  })
}

fn pots_field(crop: Crop, week: Week) -> Text {
  if crop.orders.get(calendar.monday(week)) is some(pots) { "{pots}" } else { "" }
}

fn handle_keys(edit app: App, crop: Crop) {
  if ui.is_pressed(:left) { shift_cursor(edit app, -1) }
  if ui.is_pressed(:right) { shift_cursor(edit app, 1) }
  if ui.is_pressed(:char('>'), help: "4 weeks on") { shift_cursor(edit app, 4) }
  if ui.is_pressed(:char('<'), help: "back") { shift_cursor(edit app, -4) }

  order = OrderForm { crop: app.crop, week: app.sale_week, pots: pots_field(crop, app.sale_week) }
  if ui.is_pressed(:enter, help: "edit") { app.form = :order(order) }
  for digit in "0123456789".chars {
    if ui.is_pressed(:char(digit)) { app.form = :order(OrderForm { ..order, pots: "{digit}" }) }
  }

  if ui.is_pressed(:char('r'), help: "repeat") { repeat(edit app, order) }
  if ui.is_pressed(:char('w'), help: "put off") { put_off_orders(edit app) }
  if ui.is_pressed(:char('d'), help: "delete") or ui.is_pressed(:delete) {
    _ = app.change(:form(:order(OrderForm { ..order, pots: "" })))
  }
}

fn repeat(edit app: App, order: OrderForm) {
  if order.pots.is_empty() { return }
  week = Week.of(order.week + 1) else return
  if app.change(:form(:order(OrderForm { ..order, week }))) { app.sale_week = week }
}

fn put_off_orders(edit app: App) {
  // All that's saved is the selected crop put off from the selected week, which hasn't passed.
  claim before storage.save(_, _, saved) {
    put_off.is_applied(old app.sheet.plan, saved, old app.crop, old app.sale_week, old app.today)
      and not calendar.has_passed(old app.sale_week, old app.today)
  }

  if app.change(:put_off(app.crop, app.sale_week)) { shift_cursor(edit app, 1) }
}

fn shift_cursor(edit app: App, weeks: Int) {
  if Week.of(app.sale_week + weeks) is some(week) { app.sale_week = week }
}
