// Each week's jobs and warnings, in words for the screen and for paper.
import ./batch { Batch, Step }
import ./calendar { Week }
import ./outdoors { Move }
import ./plan { Area }
import ./sheet { BenchWeek, Sheet, is_crowded }

// Jobs that free space come before those that take it.
pub table Kind | title: Str {
  ready        | "Ready"
  outside      | "Outside"
  move         | "Move"
  repot        | "Repot"
  sow          | "Sow"
}

pub data Job { kind: Kind, details: Text }

pub fn Job.line(self) -> Text { "{@kind.title.pad_end(7)} {@details}" }

pub fn area_text(area: Area) -> Text { area.text().without_trailing_zeros().with_commas() }

pub fn count_text(count: Int, noun: Str) -> Text {
  "{count.with_commas()} {noun}{if count == 1 { "" } else { "s" }}"
}

pub fn trays_text(step: Step) -> Text {
  "{count_text(step.trays, "tray")} of {step.stage.cells_per_tray}"
}

pub fn batch_name(batch: Batch) -> Text { "{batch.crop} for {calendar.short_name(batch.ready)}" }

// A stage that keeps the same kind of tray, as for hardening off, needs no repotting.
fn kind_of_step(batch: Batch, index: Size) -> Kind {
  require index < batch.steps.size

  if index == 0 { return :sow }
  before = batch.steps[index - 1].stage
  after = batch.steps[index].stage
  is_same_tray =
    before.cells_per_tray == after.cells_per_tray and before.tray_area == after.tray_area
  if is_same_tray { :move } else { :repot }
}

fn step_job(batch: Batch, index: Size) -> Job {
  step = batch.steps[index]
  kind = kind_of_step(batch, index)
  plants = count_text(step.plants, if kind is :sow { "seed" } else { "plant" })
  place = "{step.stage.name}, {step.stage.bench.name}"
  Job { kind, details: "{batch_name(batch)}: {plants} in {trays_text(step)} ({place})" }
}

fn outside_job(move: Move) -> Job {
  freed = area_text(move.area_freed(move.week))
  Job { kind: :outside, details: "{batch_name(move.batch)}: suggested, to free {freed} sq ft" }
}

pub fn due(sheet: Sheet, week: Week) -> List<Job> {
  var jobs =
    sheet.moves.filter_map(move => if move.week == week { outside_job(move) } else { none })
  for each in sheet.batches {
    if each.steps.find_where(step => step.start == week) is some(index) {
      jobs.push(step_job(each, index))
    }

    if each.ready == week {
      jobs.push(Job { kind: :ready, details: "{each.crop}: {count_text(each.pots, "pot")}" })
    }
  }

  jobs.sort_by(job => Int(job.kind))
  jobs
}

pub fn warnings(sheet: Sheet, row: BenchWeek) -> List<Text> {
  claim if sheet.weeks.has(row) { result.is_empty() == not is_crowded(sheet, row.week) }

  var lines = List<Text>()
  heated = sheet.heated_excess(row)
  if heated > 0 {
    lines.push("Heated benches are {area_text(heated)} sq ft short.")
  }

  unheated = sheet.unheated_excess(row)
  if unheated > 0 {
    remedy = if row.outside == 0 {
      "Nothing can go outside."
    } else if row.outside < unheated {
      "Moving plants outside leaves them {area_text(unheated - row.outside)} short."
    } else {
      "Moving plants outside makes room."
    }

    lines.push("Unheated benches are {area_text(unheated)} sq ft short. {remedy}")
  }

  lines
}

// Returns one week's checklist.
pub fn page(sheet: Sheet, row: BenchWeek) -> Text {
  greenhouse = sheet.plan.greenhouse
  var text = "Week of Monday {calendar.full_name(row.week)}\n"
  text.add("  Heated {area_text(row.heated)} of {area_text(greenhouse.heated_area)} sq ft, ")
  text.add("unheated {area_text(row.unheated)} of {area_text(greenhouse.unheated_area)} sq ft\n")
  for warning in warnings(sheet, row) { text.add("  ! {warning}\n") }

  jobs = due(sheet, row.week)
  if jobs.is_empty() { text.add("  No jobs.\n") }
  for job in jobs { text.add("  [ ] {job.line()}\n") }

  text
}

pub fn all_pages(sheet: Sheet) -> Text {
  if sheet.weeks.is_empty() { return "There are no orders, so there are no jobs.\n" }
  sheet.weeks.map(row => page(sheet, row)).join("\n")
}
