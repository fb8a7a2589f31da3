import system { FakeDisk }
import ./driver { Driver, clear, down, escape, left, right, up }
import ./jobs
import ./model
import ./plan { Plan }
import ./samples { PlanDraw, spring }
import ./storage

with Fs, Disk, FileInfo, FileControl = FakeDisk.new()

test "the verdict says whether the plan fits" {
  var plan = spring()
  expect Driver.new(plan).shows("Short of bench space in 2 weeks, first on 29 Mar 2027.")
  plan.greenhouse.heated_area = 7.5
  expect Driver.new(plan).shows("It fits only if plants move outside, first on 12 Apr 2027.")
  plan.greenhouse.unheated_area = 33
  expect Driver.new(plan).shows("Everything fits on the benches.")
  expect Driver.new(Plan {}).shows("No pots are ordered yet.")
}

fn model_verdict(plan: Plan) -> Text {
  rows = model.weeks(plan)
  short = rows.filter(row => row.short > 0)
  if short.first() is some(first) {
    return "in {model.counted(short.size, "week")}, first on {model.date_text(first.monday)}."
  }

  if rows.first_where(row => row.outside > 0) is some(first) {
    return "only if plants move outside, first on {model.date_text(first.monday)}."
  }

  if rows.is_empty() { "No pots are ordered yet." } else { "Everything fits on the benches." }
}

test "the verdict on the screen matches a plain model" (draw: PlanDraw, is_heat_ample: Bool) {
  var plan = draw.to_plan()
  if is_heat_ample { plan.greenhouse.heated_area = 10_000_000 }
  expect Driver.new(plan).shows(model_verdict(plan))
}

// Single keys, and whole entries so that forms are often accepted.
const key_groups: List<Text> = [
  "c",
  "o",
  "s",
  "b",
  "j",
  "g",
  "u",
  "n",
  "a",
  "d",
  "r",
  "p",
  "<",
  ">",
  "7",
  " ",
  "\r",
  "\t",
  up,
  down,
  left,
  right,
  escape,
  "250\r",
  "nKale\r",
  "aCell\t2\t36\t1.5\t90\r",
  "\x1b[F",
  "\x1b[6~",
]

type Columns = Int where 1 <= it <= 120
type Rows = Int where 1 <= it <= 40

test "whatever is typed at any size, the plan that's shown is the one that's saved" (
  choices: List<u8>,
  columns: Columns,
  rows: Rows,
) {
  storage.save("plan.json", Plan {}, spring())
  var driver = Driver.new(spring())
  driver.session.resize((columns, rows))
  for choice in choices.first_items(60) {
    driver.press(key_groups[choice % key_groups.size])
    expect storage.load("plan.json")?.plan == driver.plan()
  }
}

// What's done in one of two copies that have the same plan open.
table Act      | keys: Str {
  change_space | "g{clear}12\r"
  change_frost | "g\t\t{clear}2027-04-15\r"
  change_order | "o250\r"
  delete       | "cd"
  undo         | "u"
  print_week   | "jp"
  print_all    | "jP"
  wait         | ""
}

test "each of two copies prints only the saved plan, and soon shows it" (acts: List<(Bool, Act)>) {
  storage.save("plan.json", Plan {}, spring())
  var copies = [Driver.new(spring()), Driver.new(spring())]
  for (is_second, act) in acts.first_items(30) {
    edit driver = copies[if is_second { 1 } else { 0 }]
    Fs.files.retain((name, _) => name == "plan.json")
    driver.press(act.keys)
    if driver.app.form is not none { driver.press(escape) }
    if act is :wait { driver.wait(1s) }

    saved = storage.load("plan.json") else panic("it was saved")
    if act is :wait { expect driver.plan() == saved.plan }
    for name, text in Fs.files {
      expect name == "plan.json"
        or text == jobs.all_pages(saved).bytes
        or saved.weeks.any(row => text == jobs.page(saved, row).bytes)
    }
  }
}
