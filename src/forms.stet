// What's typed into each dialog, and how it changes the plan. Ranges are checked here.
import time { Date }
import unicode
import ./batch { BatchId }
import ./calendar { Week }
import ./notice { Refusal }
import ./plan {
  Area, Bench, BenchArea, Crop, Greenhouse, Hardiness, HoldWeeks, Name, Plan, Pots, Stage,
}
import ./wording { count_text }

pub type Form = greenhouse(GreenhouseForm) | crop(CropForm) | stage(StageForm) | order(OrderForm)

pub fn Form.apply(self, edit plan: Plan) {
  match self {
    :greenhouse(form) => plan.greenhouse = form.read()
    :crop(form) => form.apply(edit plan)
    :stage(form) => form.apply(edit plan)
    :order(form) => form.apply(edit plan)
  }
}

pub data GreenhouseForm { heated_area: Text, unheated_area: Text, frost_date: Text }

pub fn GreenhouseForm.new(greenhouse: Greenhouse) -> GreenhouseForm {
  GreenhouseForm {
    heated_area: area_field(greenhouse.heated_area),
    unheated_area: area_field(greenhouse.unheated_area),
    frost_date: if greenhouse.frost_date is some(date) { "{date}" } else { "" },
  }
}

fn GreenhouseForm.read(self) -> Greenhouse {
  Greenhouse {
    heated_area: read_bench_area(@heated_area, "Heated"),
    unheated_area: read_bench_area(@unheated_area, "Unheated"),
    frost_date: read_frost_date(@frost_date),
  }
}

// The index is none for a new crop.
pub data CropForm {
  index: Size? = none,
  name: Text = "",
  is_hardy: Bool = false,
  can_hold_weeks: Text = "",
}

pub fn CropForm.changing(crop: Crop, index: Size) -> CropForm {
  CropForm {
    index,
    name: crop.name,
    is_hardy: crop.hardiness is :hardy,
    can_hold_weeks: if crop.can_hold_weeks == 0 { "" } else { "{crop.can_hold_weeks}" },
  }
}

// allow(slow-guard): it runs once for each change, and so does working out the whole sheet
fn CropForm.apply(self, edit plan: Plan) {
  name = read_name(@name)
  for index, other in plan.crops {
    if @index != index and unicode.name_key(other.name) == unicode.name_key(name) {
      fail Refusal { message: "There's already a crop called {other.name}." }
    }
  }

  hardiness: Hardiness = if @is_hardy { :hardy } else { :tender }
  can_hold_weeks = read_hold_weeks(@can_hold_weeks)
  if @index is some(index) {
    check_early_batches(plan.crops[index], can_hold_weeks)
    plan.crops[index].name = name
    plan.crops[index].hardiness = hardiness
    plan.crops[index].can_hold_weeks = can_hold_weeks
  } else {
    plan.crops.push(Crop { name, hardiness, can_hold_weeks, stages: usual_stages(hardiness) })
  }
}

// Refuses a limit that's below a batch's weeks, and names the batch that needs the most.
fn check_early_batches(crop: Crop, can_hold_weeks: HoldWeeks) {
  longest = crop.weeks_early.entry_list().min_by(entry => (-entry.value, entry.key)) else return
  if longest.value <= can_hold_weeks { return }
  ready = calendar.week_of(longest.key) else panic("orders are within the calendar")
  batch = wording.batch_name(BatchId { crop: crop.name, ready })
  weeks = count_text(longest.value, "week")
  fail Refusal { message: "{batch} is {weeks} early, so the crop has to hold that long." }
}

// A new crop starts with these, for the grower to adjust.
fn usual_stages(hardiness: Hardiness) -> List<Stage> {
  plug = Stage {
    name: "Plug",
    weeks: 4,
    cells_per_tray: 128,
    tray_area: 1.6,
    loss_percent: 15,
    bench: :heated,
  }

  bench = if hardiness is :hardy { Bench.unheated } else { Bench.heated }
  [plug, Stage { ..plug, name: "Pot", cells_per_tray: 18, loss_percent: 5, bench }]
}

pub data StageForm {
  crop: Size,
  position: Size,
  is_new: Bool,
  name: Text = "",
  weeks: Text = "",
  cells_per_tray: Text = "",
  tray_area: Text = "",
  loss_percent: Text = "",
  needs_heat: Bool = false,
}

pub fn StageForm.changing(crop: Crop, index: Size, position: Size) -> StageForm {
  stage = crop.stages[position]
  StageForm {
    crop: index,
    position,
    is_new: false,
    name: stage.name,
    weeks: "{stage.weeks}",
    cells_per_tray: "{stage.cells_per_tray}",
    tray_area: area_field(stage.tray_area),
    loss_percent: "{stage.loss_percent}",
    needs_heat: stage.bench is :heated,
  }
}

// allow(slow-guard): it runs once for each change, and so does working out the whole sheet
fn StageForm.apply(self, edit plan: Plan) {
  stage = Stage {
    name: read_name(@name),
    weeks: read_number(@weeks, "Weeks", 1, 104),
    cells_per_tray: read_number(@cells_per_tray, "Plants per tray", 1, 10_000),
    tray_area: read_area(@tray_area, "A tray's space", 0.01, 100),
    loss_percent: read_number(@loss_percent, "The loss", 0, 99),
    bench: if @needs_heat { :heated } else { :unheated },
  }

  edit stages = plan.crops[@crop].stages
  if @is_new { stages.insert(@position, stage) } else { stages[@position] = stage }
}

pub data OrderForm { crop: Size, week: Week, pots: Text }

// A blank or a 0 removes the order.
// allow(slow-guard): it runs once for each change, and so does working out the whole sheet
fn OrderForm.apply(self, edit plan: Plan) {
  pots = if @pots.is_blank() { 0 } else { read_number(@pots, "Pots", 0, 1_000_000) }
  plan.crops[@crop].set_pots(@week, Pots.of(pots))
}

fn read_name(text: Str) -> Name {
  Name.of(unicode.trim(text)) else fail Refusal { message: "Enter a name, in plain text." }
}

fn read_number(text: Str, subject: Str, low: Int, high: Int) -> Int {
  if unicode.trim(text).to_int() is some(number) and low <= number <= high { return number }
  fail Refusal { message: "{subject} must be a whole number from {low} to {high}." }
}

fn read_hold_weeks(text: Str) -> HoldWeeks {
  if text.is_blank() { 0 } else { read_number(text, "The weeks that it can hold", 0, 8) }
}

fn read_area(text: Str, subject: Str, low: Area, high: Area) -> Area {
  if Area.read(unicode.trim(text)) is some(area) and low <= area <= high { return area }
  range = "{low.text().without_trailing_zeros()} to {high.text().without_trailing_zeros()}"
  fail Refusal { message: "{subject} must be {range} sq ft, with at most 2 decimals." }
}

fn area_field(area: Area) -> Text {
  if area == 0 { "" } else { area.text().without_trailing_zeros() }
}

fn read_bench_area(text: Str, bench: Str) -> BenchArea {
  if text.is_blank() { 0 } else { read_area(text, "{bench} space", 0, 10_000_000) }
}

fn read_frost_date(text: Str) -> Date? {
  if text.is_blank() { return none }
  date = Date.parse(unicode.trim(text))
    else fail Refusal { message: "Write the frost date as year-month-day, like 2027-05-15." }
  date
}
