import time { Date }
import ./model
import ./plan { Bench, Crop, Greenhouse, Plan, Stage }
import ./samples {
  PlanDraw, date, five_stage_peppers, held_peppers, moved_peppers, ordered, pansy, row_on,
  sample_season, spring, stage, week,
}
import ./verdict { Verdict }

fn verdict(sheet: Sheet) -> Text { Verdict.of(sheet, date("2027-01-07")).sentence() }

test "a page has the week's space, warnings and jobs" {
  sheet = Sheet.new(spring())
  expect page(sheet, sheet.weeks[1]).lines() == [
    "Week of Monday 29 Mar 2027",
    "  Heated 7.5 of 7 sq ft, unheated 0 of 20 sq ft",
    "  ! Heated benches are 0.5 sq ft short.",
    "  [ ] Sow     Pansy for 3 May: 100 seeds in 1 tray of 100 (Plug, heated)",
  ]
  expect page(sheet, sheet.weeks[3]).lines() == [
    "Week of Monday 12 Apr 2027",
    "  Heated 0 of 7 sq ft, unheated 33 of 20 sq ft",
    "  ! Unheated benches are 13 sq ft short. Moving plants outside makes room.",
    "  [ ] Outside Pansy for 3 May: suggested, to free 15 sq ft",
    "  [ ] Repot   Tomato for 10 May: 211 plants in 12 trays of 18 (Pot, unheated)",
    "  [ ] Repot   Pansy for 3 May: 100 plants in 10 trays of 10 (Pack, unheated or outside)",
  ]
  expect page(sheet, sheet.weeks[4]).ends_with("  No jobs.\n")
  expect page(sheet, sheet.weeks[7]).ends_with("  [ ] Ready   Tomato: 200 pots\n")
}

test "a warning says when moving plants outside isn't enough" {
  var plan = spring()
  plan.greenhouse = Greenhouse { heated_area: 10, unheated_area: 10, frost_date: none }
  sheet = Sheet.new(plan)
  expect warnings(sheet, sheet.weeks[3])
    == ["Unheated benches are 23 sq ft short. Moving plants outside leaves them 8 short."]
  expect warnings(sheet, sheet.weeks[6])
    == ["Unheated benches are 8 sq ft short. Nothing can go outside."]
}

test "a stage in the same trays is a move, and not a repotting" {
  stages = [stage("Pack", 2, 10, 0, :heated), stage("Harden", 1, 10, 0, :unheated)]
  sheet = Sheet.new(Plan { crops: [ordered(Crop { ..pansy(), stages }, [("2027-05-03", 10)])] })
  expect due(sheet, week("2027-04-26")).map(job => job.kind()) == [:outside, :move]
}

test "trays that hold as many plants in more space take a repotting" {
  pack = stage("Pack", 2, 10, 0, :heated)
  stages = [pack, Stage { ..pack, name: "Pot", weeks: 1, tray_area: 3 }]
  sheet = Sheet.new(Plan { crops: [ordered(Crop { ..pansy(), stages }, [("2027-05-03", 10)])] })
  expect due(sheet, week("2027-04-26")).map(job => job.kind()) == [:repot]
}

test "jobs that free space come before those that take it" (draw: PlanDraw) {
  order = [Kind.ready, :outside, :move, :repot, :sow]
  sheet = Sheet.new(draw.to_plan())
  for row in sheet.weeks {
    expect due(sheet, row.week).filter_map(job => order.find(job.kind())).is_sorted()
  }
}

test "every stage, sale and move is listed once" (draw: PlanDraw) {
  sheet = Sheet.new(draw.to_plan())
  jobs = sheet.weeks.flat_map(row => due(sheet, row.week))
  orders = sheet.plan.crops.sum(crop => crop.orders.size)
  expect jobs.count(job => job.kind() is :sow) == orders
  expect jobs.count(job => job.kind() is :ready) == orders
  expect jobs.count(job => job.kind() is :outside) == sheet.outings.size
  expect jobs.count(job => job.kind() is :repot | :move)
    == sheet.plan.crops.sum(crop => crop.orders.size * (crop.stages.size - 1))
}

test "every printed line matches a plain model" (draw: PlanDraw) {
  plan = draw.to_plan()
  printed = all_pages(Sheet.new(plan))
  (batches, rows) = (model.batches(plan), model.weeks(plan))
  if rows.is_empty() {
    expect printed == "There are no orders, so there are no jobs.\n"
    return
  }

  pages = printed.split_text("\n\n").list()
  expect pages.size == rows.size
  for index, row in rows {
    lines = pages[index].lines().map(line => "{line}")
    heading =
      model.heading_lines(plan.greenhouse, row) + model.counted_lines(rows[..index], row.monday)
    gone_out = rows[..index + 1].flat_map(each => each.gone_out)
    jobs = model.job_lines(batches, gone_out, row).map(job => "  [ ] {job}").sorted()
    expect lines.first_items(heading.size) == heading
    expect lines[heading.size..].sorted() == if jobs.is_empty() { ["  No jobs."] } else { jobs }
  }
}

test "a warning says that there's room when the moves free exactly enough" {
  var plan = spring()
  plan.greenhouse.unheated_area = 18
  sheet = Sheet.new(plan)
  expect warnings(sheet, sheet.weeks[3])
    == ["Unheated benches are 15 sq ft short. Moving plants outside makes room."]
}

test "a batch that's outside isn't sent back to benches that have no room for it" {
  var crop = ordered(pansy(), [("2027-05-03", 100)])
  crop.stages.push(stage("Pot", 1, 5, 0, :unheated))
  sheet =
    Sheet.new(Plan { greenhouse: Greenhouse { heated_area: 9, frost_date: none }, crops: [crop] })
  expect page(sheet, sheet.weeks[5]).lines()[2..] == [
    "  ! Unheated benches are 30 sq ft short. Moving plants outside makes room.",
    "  Counted as outside since 5 Apr: Pansy for 3 May, 30 sq ft",
    "  [ ] Repot   Pansy for 3 May: 100 plants in 20 trays of 5 (Pot, unheated or outside)",
  ]
}

// The trays that the grower has of one batch. `bench` is none while they're outside.
data Holding { trays: Int, tray_area: Area, bench: Bench? }

// Does what a job's line says to the batches, which are kept by name. The plan only tells her how
// large a new tray is.
fn do_job(edit held: Map<Text, Holding>, job: Str, plan: Plan, monday: Date) {
  (name, some(details)) = job["Outside ".size..].cut(':') else panic("{job} names no batch")
  if job.starts_with("Ready") {
    expect held.swap_remove("{name} for {model.day_text(monday)}") is not none
    return
  }

  if job.starts_with("Outside") {
    held[name].bench = none
    return
  }

  trays = details.words().get(3)?.replace(",", "").to_int() else panic("{job} has no trays")
  bench = Bench.all.first_where(each => details.contains(" {each.name})"))
  if job.starts_with("Move") {
    expect trays == held[name].trays
    held[name].bench = bench
    return
  }

  crop = plan.crops.first_where(each => name.starts_with("{each.name} for")) else panic("no crop")
  now = crop.stages.first_where(each => details.contains("({each.name},")) else panic("no stage")
  held[name] = Holding { trays, tray_area: now.tray_area, bench }
}

fn space_held(held: Map<Text, Holding>, bench: Bench?) -> Area {
  held.values().filter(each => each.bench == bench).sum(each => each.tray_area * each.trays)
}

// The grower does each job in the order that it's printed, takes every suggestion, and moves trays
// as they are.
test "following the printed jobs fills the benches just as the sheet says" (draw: PlanDraw) {
  sheet = Sheet.new(draw.to_plan())
  var held = Map<Text, Holding>()
  for row in sheet.weeks {
    for line in page(sheet, row).lines() {
      job = line.strip_prefix("  [ ] ") else continue
      do_job(edit held, job, sheet.plan, calendar.monday(row.week))
    }

    expect space_held(held, :heated) == row.heated
    expect space_held(held, :unheated) == row.unheated - row.outside
    expect space_held(held, none) == row.outside
  }
}

// Reads the square feet that a line ends with.
fn last_area(line: Str) -> Area {
  number = line.trim_suffix(" sq ft").cut_last(' ').1 else ""
  Area.read(number.replace(",", "")) else panic("{line} doesn't end with an area")
}

test "each page by itself accounts for all of its week's Outside" (draw: PlanDraw) {
  sheet = Sheet.new(draw.to_plan())
  for row in sheet.weeks {
    text = page(sheet, row)
    lines = text.lines().filter(line => {
      line.starts_with("  Counted as outside since ") or line.starts_with("  [ ] Outside ")
    })

    expect lines.sum(line => last_area(line)) == row.outside
  }
}

test "a page counts the earlier pages' Outside jobs in order, until they're sold" (draw: PlanDraw) {
  sheet = Sheet.new(draw.to_plan())
  var suggested = List<Text>()
  for row in sheet.weeks {
    day = model.day_text(calendar.monday(row.week))
    text = page(sheet, row)
    suggested.retain(each => not each.ends_with(" for {day}"))
    counted = text.lines().filter_map(line => line.strip_prefix("  Counted as outside since "))
    expect counted.map(line => "{line.cut(',').0}") == suggested

    for line in text.lines() {
      job = line.strip_prefix("  [ ] Outside ") else continue
      suggested.push("{day}: {job.cut(':').0}")
    }
  }
}

fn page_lines(sheet: Sheet, monday: Str) -> List<Text> {
  page(sheet, row_on(sheet, monday)).lines().map(line => "{line}")
}

test "a Move takes every tray along, whatever was lost" {
  sheet = Sheet.new(moved_peppers(:tender))
  expect page_lines(sheet, "2027-03-29")[2..]
    == ["  [ ] Sow     Pepper for 26 Apr: 1,000 seeds in 20 trays of 50 (Germinate, heated)"]
  expect page_lines(sheet, "2027-04-12")[1..] == [
    "  Heated 0 of 100 sq ft, unheated 30 of 24 sq ft",
    "  ! Unheated benches are 6 sq ft short. Nothing can go outside.",
    "  [ ] Move    Pepper for 26 Apr: 750 plants in 20 trays of 50 (Grow on, unheated)",
  ]
  expect verdict(sheet) == "Short of bench space in 2 weeks, first on 12 Apr 2027."
}

test "a Repot takes the fewest trays for its plants" {
  var plan = moved_peppers(:tender)
  plan.crops[0].stages[1].tray_area = 1.6
  sheet = Sheet.new(plan)
  expect page_lines(sheet, "2027-04-12")[1..] == [
    "  Heated 0 of 100 sq ft, unheated 24 of 24 sq ft",
    "  [ ] Repot   Pepper for 26 Apr: 750 plants in 15 trays of 50 (Grow on, unheated)",
  ]
  expect verdict(sheet) == "Everything fits on the benches."
}

test "trays are kept through several Moves, and through a Move after a Repot" {
  sheet = Sheet.new(five_stage_peppers())
  expect sheet.weeks[0].week == week("2027-03-22")
  expect sheet.weeks.map(row => due(sheet, row.week).map(job => job.line())) == [
    ["Sow     Pepper for 26 Apr: 1,000 seeds in 20 trays of 50 (Germinate, heated)"],
    ["Move    Pepper for 26 Apr: 750 plants in 20 trays of 50 (Sprout, heated)"],
    [
      "Outside Pepper for 26 Apr: suggested, to free 30 sq ft",
      "Move    Pepper for 26 Apr: 600 plants in 20 trays of 50 (Cool, unheated or outside)",
    ],
    ["Repot   Pepper for 26 Apr: 600 plants in 34 trays of 18 (Pot, unheated or outside)"],
    ["Move    Pepper for 26 Apr: 540 plants in 34 trays of 18 (Finish, unheated or outside)"],
    ["Ready   Pepper: 540 pots"],
  ]
}

test "the sample season's tomatoes are hardened in all their trays" {
  lines = page_lines(Sheet.new(sample_season()), "2027-05-03")
  expect lines[1].ends_with("unheated 164.8 of 140 sq ft")
  expect lines[2]
    == "  ! Unheated benches are 24.8 sq ft short. Moving plants outside leaves them 13.6 short."
  expect lines.has(
    "  [ ] Move    Tomato for 10 May: 607 plants in 36 trays of 18 (Hardening, unheated)"
  )
}

fn counted_lines(sheet: Sheet, monday: Str) -> List<Text> {
  page_lines(sheet, monday).filter(line => line.contains("Counted"))
}

test "a batch is counted as outside from the week after its suggestion until it's ready" {
  sheet = Sheet.new(moved_peppers(:hardy))
  expect page_lines(sheet, "2027-04-12")
    .has("  [ ] Outside Pepper for 26 Apr: suggested, to free 30 sq ft")
  expect counted_lines(sheet, each("2027-04-12", "2027-04-26")) == []
  expect page_lines(sheet, "2027-04-19")[1..] == [
    "  Heated 0 of 100 sq ft, unheated 30 of 24 sq ft",
    "  ! Unheated benches are 6 sq ft short. Moving plants outside makes room.",
    "  Counted as outside since 12 Apr: Pepper for 26 Apr, 30 sq ft",
    "  No jobs.",
  ]
}

test "what's counted as outside is the space that the batch takes in the page's week" {
  expect counted_lines(Sheet.new(five_stage_peppers()), each("2027-04-12", "2027-04-19"))
    == ["  Counted as outside since 5 Apr: Pepper for 26 Apr, 51 sq ft"]
}

test "the earliest suggestion is counted first" {
  sheet = Sheet.new(sample_season())
  first = "  Counted as outside since 15 Mar: Pansy for 12 Apr, 43.2 sq ft"
  second = "  Counted as outside since 29 Mar: Pansy for 19 Apr, 43.2 sq ft"
  expect counted_lines(sheet, "2027-04-05") == [first, second]
  expect counted_lines(sheet, "2027-04-12") == [second]
}

test "a page with no warning still says what's counted as outside" {
  crops = [ordered(pansy(), [("2027-05-03", 50), ("2027-05-10", 100)])]
  greenhouse = Greenhouse { heated_area: 9, unheated_area: 15, frost_date: none }
  expect page_lines(Sheet.new(Plan { greenhouse, crops }), "2027-05-03")[1..] == [
    "  Heated 0 of 9 sq ft, unheated 15 of 15 sq ft",
    "  Counted as outside since 19 Apr: Pansy for 10 May, 15 sq ft",
    "  [ ] Ready   Pansy: 50 pots",
  ]
}

test "an early batch starts each stage sooner, and waits in its trays with no more jobs" {
  sheet = Sheet.new(held_peppers(2))
  expect sheet.weeks[0].week == week("2027-04-05")
  expect sheet.weeks.map(row => due(sheet, row.week).map(job => job.line())) == [
    ["Sow     Pepper for 17 May: 200 seeds in 2 trays of 100 (Plug, heated), 2 weeks early"],
    [],
    ["Repot   Pepper for 17 May: 200 plants in 10 trays of 20 (Pot, unheated)"],
    [],
    [],
    ["Outside Pepper for 17 May: suggested, to free 15 sq ft"],
    ["Ready   Pepper: 180 pots"],
  ]
  expect sheet.weeks.map(row => row.unheated) == [0, 0, 15, 15, 15, 15, 0]
  expect verdict(sheet) == "Short of bench space in 3 weeks, first on 19 Apr 2027."
}
