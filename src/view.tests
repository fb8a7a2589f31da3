import system { FakeDisk }
import time { Date }
import ./calendar
import ./driver { Driver, clear, down, end, escape, left, opened, right, saved_plan, up }
import ./jobs
import ./model
import ./plan { Crop, Greenhouse, Plan, Pots, Stage }
import ./samples { PlanDraw, Some, date, ordered, sample_season, spring, stage }
import ./storage

with Fs, Disk, FileInfo, FileControl = FakeDisk.new()

test "the verdict says whether the plan fits" {
  var plan = spring()
  expect Driver.new(plan).shows("Short of bench space in 2 weeks, first on 29 Mar 2027.")
  plan.greenhouse.heated_area = 7.5
  expect Driver.new(plan).shows("It fits only if plants move outside, first on 12 Apr 2027.")
  plan.greenhouse.unheated_area = 33
  expect Driver.new(plan).shows("Everything fits on the benches.")
  expect Driver.new(Plan {}).shows("No pots are ordered yet.")
}

type DayOfCentury = Int where 0 <= it <= 36_000

test "README.md's first plan runs as shown on any day" (day: DayOfCentury) {
  today = date("2000-01-03").plus_days(day) else panic("it's in the calendar")
  sowing = today.monday().plus_days(4 * 7) else panic("it's near")
  sale = model.day_text(today.monday().plus_days(12 * 7) else panic("it's near"))
  var driver = Driver.new(Plan {}, "{today}")
  driver.press("g50\t20\rnBasil\ro100\r")
  expect driver.shows("Everything fits on the benches.")

  driver.press("jp")
  expect Fs.files["jobs-{sowing}.txt"].utf8_lossy().lines() == [
    "Week of Monday {model.date_text(sowing)}",
    "  Heated 1.6 of 50 sq ft, unheated 0 of 20 sq ft",
    "  [ ] Sow     Basil for {sale}: 128 seeds in 1 tray of 128 (Plug, heated)",
  ]

  driver.press("g{clear}8\r")
  expect driver.shows("Short of bench space in 4 weeks")
  driver.press("b{down.repeat(4)}m")
  expect driver.selection == "Cut Basil for {sale} from 100 to 85 pots: leaves 0 sq ft short"
  driver.press("\r")
  expect driver.shows("Everything fits on the benches.")
}

test "with nothing ordered, each screen says what to do next, and its keys do nothing" {
  var driver = Driver.new(Plan {})
  driver.press("o")
  expect driver.shows("Add a crop first: press c, and then n.")

  driver.press("cnBasil\r")
  saved = copy Fs.files["plan.json"]
  (tab, key) = each(("s", "e"), ("s", "l"), ("b", "m"), ("b", "\r"), ("j", "p"), ("j", "P"))
  driver.press(tab)
  expect driver.shows("Press o to enter the pots that you want each week.")
  (screen, text) = (driver.app.screen, copy driver.screen)
  driver.press(key)
  expect driver.app.screen == screen and driver.screen == text
  expect Fs.files.keys() == ["plan.json"] and Fs.files["plan.json"] == saved
}

// The frost date is for 2027.
fn zinnias(sales: [Str]) -> Plan {
  stages = [stage("Plug", 2, 128, 0, :heated), stage("Pot", 4, 18, 0, :unheated)]
  zinnia = Crop {
    name: "Zinnia",
    hardiness: :tender,
    stages: stages.map(each => Stage { ..each, tray_area: 1.6 }),
  }

  Plan {
    greenhouse: Greenhouse { heated_area: 260, unheated_area: 140, frost_date: date("2027-05-08") },
    crops: [ordered(zinnia, sales.map(sale => (sale, 1800)))],
  }
}

test "a second season isn't judged by the first, which keeps its rows" {
  var driver = Driver.new(zinnias(["2026-06-08", "2027-06-07"]))
  expect driver.shows("It fits only if plants move outside, first on 10 May 2027.")
  short = driver.screen.lines().filter(line => line.ends_with(" 20.00"))
  expect short.map(line => "{line.cut_text(" 2026 ").0}") == ["11 May", "18 May", "25 May", "1 Jun"]
  driver.press("o")
  expect driver.shows("Zinnia: 1,800 pots ready on 7 Jun 2027")
}

test "with only last season's orders, everything fits, and Orders opens as it does with none" {
  var driver = Driver.new(zinnias(["2026-06-08"]))
  driver.press("o")
  expect driver.shows("Everything fits on the benches.")
  expect driver.shows("Zinnia: type the pots wanted for 29 Mar 2027.")
}

test "a week leaves the verdict and Orders' opening once its Sunday is over, but keeps its page" {
  (today, verdict, opening) = each(
    ("2027-04-18", "Short of bench space in 3 weeks, first on 12 Apr 2027.", "12 Apr"),
    ("2027-04-19", "Short of bench space in 2 weeks, first on 19 Apr 2027.", "19 Apr"),
    ("2027-05-10", "Everything fits on the benches.", "10 May"),
  )
  var driver = Driver.new(sample_season(), today)
  driver.press("o")
  expect driver.shows(verdict) and driver.shows("Pots ready on {opening}")
  driver.press("jP")
  expect Fs.files["jobs-all.txt"] == jobs.all_pages(Driver.new(sample_season()).app.sheet).bytes
}

test "plants have to be outside this week, even if their move was suggested earlier" {
  var plan = spring()
  plan.greenhouse.heated_area = 7.5
  var driver = Driver.new(plan, "2027-04-21")
  expect driver.shows("It fits only if plants move outside, first on 19 Apr 2027.")
}

// Generated plans are sold from 5 April to 24 May. With no day, it's before anything is sown.
fn drawn_date(day: Some?) -> Date {
  date("2027-03-01").plus_days(day else -365) else panic("it's near")
}

test "the verdict on the screen matches a plain model" (
  draw: PlanDraw,
  is_heat_ample: Bool,
  day: Some?,
) {
  var plan = draw.to_plan()
  if is_heat_ample { plan.greenhouse.heated_area = 10_000_000 }
  today = drawn_date(day)
  expect Driver.new(plan, "{today}").shows(model.verdict(plan, today))
}

test "Orders opens on the first sale to come, or as it does with no orders" (
  draw: PlanDraw,
  day: Some?,
) {
  (plan, today) = (draw.to_plan(), drawn_date(day))
  sales = plan.crops.flat_map(crop => crop.orders.keys())
  first = sales.filter(monday => not model.has_passed(monday, today)).min()
  expect calendar.monday(Driver.new(plan, "{today}").app.sale_week)
    == (first else calendar.monday(Driver.new(Plan {}, "{today}").app.sale_week))
}

type Scale = Int where 1 <= it <= 1000

// The crops get long names, and their batches have up to nine million plants.
fn nursery(draw: PlanDraw, scale: Scale) -> Plan {
  var plan = draw.to_plan()
  plan.crops = plan.crops.first_items(3).map(crop => {
    orders =
      crop.orders.map((monday, pots) => (monday, Pots.of(pots * scale) else panic("it's small")))
    Crop {
      ..crop,
      name: "{crop.name} 'Matrix Blue Blotch Improved' F1",
      orders: Map.of_pairs(orders),
    }
  })

  plan
}

test "each week's numbers and warnings are whole at 80 columns" (draw: PlanDraw, scale: Scale) {
  var driver = Driver.new(nursery(draw, scale), "2000-01-03")
  sheet = copy driver.app.sheet
  for row in sheet.weeks {
    amounts = [row.heated, row.unheated, row.outside, sheet.shortfall(row)].filter(area => area > 0)
    expect driver.selection.contains(model.date_text(calendar.monday(row.week)))
    expect driver.selection.words()
        .filter(word => word.contains("."))
        .map(word => word.replace("┃", ""))
      == amounts.map(area => area.text().with_commas())
    for warning in jobs.warnings(sheet, row) { expect driver.says(warning) }
    driver.press(down)
  }
}

test "each batch's dates and quantities are whole at 80 columns" (draw: PlanDraw, scale: Scale) {
  var driver = Driver.new(nursery(draw, scale), "2027-12-01")
  driver.press("s")
  for batch in copy driver.app.sheet.batches {
    sale = model.date_text(calendar.monday(batch.ready))
    target = "{batch.crop}: {model.count_text(batch.pots, "pot")} ready on {sale}"
    weeks = model.count_text(batch.weeks_early, "week")
    early = if batch.weeks_early > 0 { ", {weeks} early" } else { "" }
    expect driver.says("{target}{early} (its sowing week has passed)")
    for step in batch.steps {
      trays = "{model.count_text(step.trays, "tray")} of {step.stage.cells_per_tray}"
      space = "{model.area_text(step.area())} sq ft {step.stage.bench.name}"
      rest = " {step.plants.with_commas()} in {trays} {space} {step.stage.loss_percent}% lost"
      day = model.day_text(calendar.monday(step.start))
      expect driver.screen.lines().any(line => line.starts_with(day) and line.ends_with(rest))
    }

    driver.press(down)
  }
}

// Single keys, and whole entries so that forms are often accepted.
const key_groups: List<Text> = [
  "c",
  "o",
  "s",
  "b",
  "j",
  "g",
  "u",
  "n",
  "a",
  "d",
  "r",
  "p",
  "e",
  "l",
  "m",
  "w",
  "ow",
  "se",
  "b{down}m",
  "c\r\t\t2\r",
  "<",
  ">",
  "7",
  " ",
  "\r",
  "\t",
  up,
  down,
  left,
  right,
  escape,
  "250\r",
  "nKale\r",
  "aCell\t2\t36\t1.5\t90\r",
  end,
  "\x1b[6~",
]

type Columns = Int where 1 <= it <= 120
type Rows = Int where 1 <= it <= 40

test "whatever is typed at any size, the plan that's shown is the one that's saved" (
  choices: List<u8>,
  columns: Columns,
  rows: Rows,
) {
  var driver = opened(spring())
  driver.session.resize((columns, rows))
  for choice in choices.first_items(60) {
    driver.press(key_groups[choice % key_groups.size])
    expect saved_plan() == driver.plan()
  }
}

// What's done in one of two copies that have the same plan open.
table Act      | keys: Str {
  change_space | "g{clear}12\r"
  change_frost | "g\t\t{clear}2027-04-15\r"
  change_order | "o250\r"
  put_off      | "ow"
  delete       | "cd"
  undo         | "u"
  print_week   | "jp"
  print_all    | "jP"
  wait         | ""
}

test "each of two copies prints only the saved plan, and soon shows it" (acts: List<(Bool, Act)>) {
  var copies = [opened(spring()), Driver.new(spring())]
  for (is_second, act) in acts.first_items(30) {
    edit driver = copies[if is_second { 1 } else { 0 }]
    Fs.files.retain((name, _) => name == "plan.json")
    driver.press(act.keys)
    if driver.app.form is not none { driver.press(escape) }
    if act is :wait { driver.wait(1s) }

    saved = storage.load("plan.json") else panic("it was saved")
    if act is :wait { expect driver.plan() == saved.plan }
    for name, text in Fs.files {
      expect name == "plan.json"
        or text == jobs.all_pages(saved).bytes
        or saved.weeks.any(row => text == jobs.page(saved, row).bytes)
    }
  }
}
