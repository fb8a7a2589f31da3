// Each week's jobs and warnings, in words for the screen and for paper.
import ./batch { Batch, BatchId, Step }
import ./calendar { Week }
import ./outdoors { Outing }
import ./plan { Area, HoldWeeks, Pots }
import ./sheet { BenchWeek, Sheet, grows_outside, is_crowded }
import ./wording {
  area_text, batch_name, count_text, early_suffix, how_early, place_text, trays_text, with_plural,
}

// Jobs that free space come before those that take it.
pub type Kind = ready | outside | move | repot | sow

// An `outside` has the space that it frees. The last three have the step that begins.
pub type Task =
  | ready(Pots)
  | outside(Area)
  | move(Step)
  | repot(Step)
  | sow(Step, weeks_early: HoldWeeks)

// Something to do to a batch. `is_outside` says whether the outings have that batch growing outside
// in the week of the job.
pub data Job { batch: BatchId, task: Task, is_outside: Bool }

pub fn Job.kind(self) -> Kind {
  match @task {
    :ready(_) => :ready
    :outside(_) => :outside
    :move(_) => :move
    :repot(_) => :repot
    :sow(_, _) => :sow
  }
}

pub fn Job.line(self) -> Text {
  // Each number is printed beside the word for what it counts.
  spec name = "{@batch.crop} for {calendar.short_name(@batch.ready)}: ".bytes
  claim if @task is :ready(pots) {
    result == "Ready   {@batch.crop}: ".bytes + with_plural(pots, "pot")
  }

  claim if @task is :outside(freed) {
    result == "Outside ".bytes + name + "suggested, to free {area_text(freed)} sq ft".bytes
  }

  claim if @task is :move(step) {
    result == "Move    ".bytes + name + in_trays(step, "plant", @is_outside)
  }

  claim if @task is :repot(step) {
    result == "Repot   ".bytes + name + in_trays(step, "plant", @is_outside)
  }

  claim if @task is :sow(step, weeks) {
    result == "Sow     ".bytes + name + in_trays(step, "seed", @is_outside) + how_early(weeks)
  }

  batch = batch_name(@batch)
  match @task {
    :ready(pots) => "Ready   {@batch.crop}: {count_text(pots, "pot")}"
    :outside(freed) => "Outside {batch}: suggested, to free {area_text(freed)} sq ft"
    :move(step) => "Move    {batch}: {step_text(step, "plant", @is_outside)}"
    :repot(step) => "Repot   {batch}: {step_text(step, "plant", @is_outside)}"
    :sow(step, weeks) => {
      "Sow     {batch}: {step_text(step, "seed", @is_outside)}{early_suffix(weeks)}"
    }
  }
}

spec fn in_trays(step: Step, noun: Str, is_outside: Bool) -> [u8] {
  with_plural(step.plants, noun)
    + " in ".bytes
    + with_plural(step.trays, "tray")
    + " of {step.stage.cells_per_tray} ({step.stage.name}, {step.stage.bench.name}".bytes
    + if is_outside { " or outside)".bytes } else { ")".bytes }
}

fn step_text(step: Step, noun: Str, is_outside: Bool) -> Text {
  claim result == in_trays(step, noun, is_outside)

  place = "{step.stage.name}, {place_text(step.stage.bench, is_outside)}"
  "{count_text(step.plants, noun)} in {trays_text(step)} ({place})"
}

// The job belongs on that week's list, and its numbers are those of the batch that it names.
pub spec fn is_due(job: Job, sheet: Sheet, week: Int) -> Bool {
  sheet.outings.any(outing => is_for_outing(job, outing, week))
    or sheet.batches.any(each => is_for_batch(job, each, sheet.outings, week))
}

spec fn is_for_outing(job: Job, outing: Outing, week: Int) -> Bool {
  job.batch == outing.batch.id()
    and outing.week == week
    and job.is_outside
    and job.task is :outside(freed)
    and freed == batch.tray_space(outing.batch, week, :unheated)
}

spec fn is_for_batch(job: Job, each: Batch, outings: [Outing], week: Int) -> Bool {
  job.batch == each.id()
    and job.is_outside == grows_outside(each, outings, week)
    and is_task_of(each, job.task, week)
}

spec fn is_task_of(each: Batch, task: Task, week: Int) -> Bool {
  match task {
    :ready(pots) => each.ready == week and pots == each.pots
    :outside(_) => false
    :move(step) => step.start == week and follows(each.steps, step, in_same_trays: true)
    :repot(step) => step.start == week and follows(each.steps, step, in_same_trays: false)
    :sow(step, weeks) => step.start == week and step == each.steps[0] and weeks == each.weeks_early
  }
}

// The step comes after another, whose trays are or aren't the same as its own.
spec fn follows(steps: [Step], step: Step, in_same_trays: Bool) -> Bool {
  any i in 1..steps.size {
    steps[i] == step and in_same_trays == batch.has_same_trays(steps, i)
  }
}

pub fn due(sheet: Sheet, week: Week) -> List<Job> {
  // Every job that's due is listed once, and nothing else is.
  claim every job: Job { result.has(job) == is_due(job, sheet, week) }
  claim result.all_distinct(job => job)
  claim result.sum(job => space_to_free(job))
    == sheet.outings.sum(outing => space_suggested(outing, week))

  var jobs = List<Job>()
  for index, outing in sheet.outings {
    invariant every job: Job {
      jobs.has(job) == sheet.outings[..index].any(done => is_for_outing(job, done, week))
    }

    invariant jobs.all_distinct(job => job)
    invariant jobs.sum(job => space_to_free(job))
      == sheet.outings[..index].sum(done => space_suggested(done, week))

    if outing.week == week {
      task = Task.outside(outing.area_freed(week))
      jobs.push(Job { batch: outing.batch.id(), task, is_outside: true })
    }
  }

  spec outing_jobs = jobs
  outside = sheet.batches_outside(week)
  for index, each in sheet.batches {
    invariant every job: Job {
      jobs.has(job)
        == (outing_jobs.has(job)
          or sheet.batches[..index].any(done => is_for_batch(job, done, sheet.outings, week)))
    }

    invariant jobs.sum(job => space_to_free(job)) == outing_jobs.sum(job => space_to_free(job))

    if batch_task(each, week) is some(task) {
      jobs.push(Job { batch: each.id(), task, is_outside: outside.has(each.id()) })
    }
  }

  jobs.sort_by(job => Int(job.kind()))
  jobs
}

// Apart from going outside, a batch has one job in a week at most.
fn batch_task(each: Batch, week: Week) -> Task? {
  claim every task: Task { (result == task) == is_task_of(each, task, week) }

  proof batch.steps_start_in_order(each)
  if each.ready == week { return :ready(each.pots) }
  index = try each.steps.find_where(step => step.start == week)
  step = each.steps[index]
  if index == 0 { return :sow(step, each.weeks_early) }
  if step.stage.keeps_trays_of(each.steps[index - 1].stage) { :move(step) } else { :repot(step) }
}

// Each row is printed as a page, so no job falls in a week that isn't printed.
pub proof fn every_job_has_a_page(job: Job, sheet: Sheet, week: Week) {
  claim if is_due(job, sheet, week) { sheet.weeks.any(row => row.week == week) }

  prove every each in sheet.batches {
    if is_task_of(each, job.task, week) { each.steps[0].start <= week <= each.ready }
  } by {
    batch.steps_start_in_order(each)
  }
}

// Whatever stage a batch was in the week before a Move, it had the trays that the Move names, and
// they took the same space.
pub proof fn move_keeps_every_tray(each: Batch, moved: Step, week: Int) {
  require is_task_of(each, :move(moved), week)
  claim every step in each.steps {
    if step.covers(week - 1) { step.trays == moved.trays and step.area() == moved.area() }
  }

  batch.steps_start_in_order(each)
}

pub fn warnings(sheet: Sheet, row: BenchWeek) -> List<Text> {
  claim if sheet.weeks.has(row) { result.is_empty() == not is_crowded(sheet, row.week) }

  var lines = List<Text>()
  heated = sheet.heated_excess(row)
  if heated > 0 {
    lines.push("Heated benches are {area_text(heated)} sq ft short.")
  }

  unheated = sheet.unheated_excess(row)
  if unheated > 0 {
    outlook = if row.outside == 0 {
      "Nothing can go outside."
    } else if row.outside < unheated {
      "Moving plants outside leaves them {area_text(unheated - row.outside)} short."
    } else {
      "Moving plants outside makes room."
    }

    lines.push("Unheated benches are {area_text(unheated)} sq ft short. {outlook}")
  }

  lines
}

// Returns one week's checklist.
pub fn page(sheet: Sheet, row: BenchWeek) -> Text {
  // It's headed with the row's week, and ends with what's already outside and that week's jobs.
  claim result.starts_with("Week of Monday {calendar.full_name(row.week)}\n")
  claim result.ends_with(counted_outside(sheet, row.week) + checklist(due(sheet, row.week)))

  greenhouse = sheet.plan.greenhouse
  var text = "Week of Monday {calendar.full_name(row.week)}\n"
  text.add("  Heated {area_text(row.heated)} of {area_text(greenhouse.heated_area)} sq ft, ")
  text.add("unheated {area_text(row.unheated)} of {area_text(greenhouse.unheated_area)} sq ft\n")
  for warning in warnings(sheet, row) { text.add("  ! {warning}\n") }

  text + counted_outside(sheet, row.week) + checklist(due(sheet, row.week))
}

// Names the earlier outings that this week's totals rely on. The plan may have changed since their
// pages were printed, so the grower may never have seen them.
fn counted_outside(sheet: Sheet, week: Week) -> Text {
  claim result == sheet.outings.flat_map(outing => {
    if is_counted(outing, week) { counted_line(outing, week).bytes } else { "".bytes }
  })

  var text = ""
  for outing in sheet.outings {
    if outing.week < week < outing.batch.ready { text.add(counted_line(outing, week)) }
  }

  text
}

spec fn is_counted(outing: Outing, week: Int) -> Bool {
  outing.week < week and week < outing.batch.ready
}

fn counted_line(outing: Outing, week: Week) -> Text {
  claim result
    == "  Counted as outside since {calendar.short_name(outing.week)}: ".bytes
      + "{outing.batch.crop} for {calendar.short_name(outing.batch.ready)}, ".bytes
      + "{area_text(outdoors.space_freed(outing, week))} sq ft\n".bytes

  since = calendar.short_name(outing.week)
  name = batch_name(outing.batch.id())
  "  Counted as outside since {since}: {name}, {area_text(outing.area_freed(week))} sq ft\n"
}

// The space on a page's "Counted" lines and on its Outside jobs adds up to its row's Outside.
pub proof fn page_accounts_for_outside(sheet: Sheet, row: BenchWeek) {
  require sheet.weeks.has(row)
  claim sheet.outings.sum(outing => space_counted(outing, row.week))
      + due(sheet, row.week).sum(job => space_to_free(job))
    == row.outside

  outdoors.frees_each_tray_once(sheet.batches, sheet.outings, row.week)
  prove every outing in sheet.outings {
    outdoors.space_freed(outing, row.week)
      == space_counted(outing, row.week) + space_suggested(outing, row.week)
  } by {
    batch.has_one_stage_a_week(outing.batch, row.week)
  }
}

spec fn space_counted(outing: Outing, week: Int) -> Area {
  if is_counted(outing, week) { outdoors.space_freed(outing, week) } else { 0 }
}

spec fn space_suggested(outing: Outing, week: Int) -> Area {
  if outing.week == week { outdoors.space_freed(outing, week) } else { 0 }
}

spec fn space_to_free(job: Job) -> Area {
  if job.task is :outside(freed) { freed } else { 0 }
}

fn checklist(jobs: [Job]) -> Text {
  claim jobs.is_empty() or result == jobs.flat_map(job => "  [ ] {job.line()}\n".bytes)

  if jobs.is_empty() { return "  No jobs.\n" }
  var text = ""
  for job in jobs { text.add("  [ ] {job.line()}\n") }
  text
}

pub fn all_pages(sheet: Sheet) -> Text {
  if sheet.weeks.is_empty() { return "There are no orders, so there are no jobs.\n" }
  sheet.weeks.map(row => page(sheet, row)).join("\n")
}
