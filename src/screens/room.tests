import system { FakeDisk }
import /src/driver { Driver, down, end, escape, opened, saved_plan }
import /src/jobs
import /src/model
import /src/plan { Crop, Greenhouse, Plan }
import /src/samples { Some, date, held_peppers, ordered, sample_season, stage, week }

with Fs, Disk, FileInfo, FileControl = FakeDisk.new()

// Selects that week on Benches, and presses m.
fn Driver.make_room(edit self, monday: Str) {
  @select_week(monday)
  @press("m")
}

fn Driver.listed(self) -> List<Text> {
  @screen.lines().filter(line => line.contains(": leaves ")).map(line => "{line}")
}

test "m lists a week's remedies with the verdict that each would give, and Esc changes nothing" {
  var driver = opened(sample_season())
  saved = copy Fs.files["plan.json"]
  driver.make_room("2027-04-12")
  expect driver.shows("Make room in the week of 12 Apr 2027: 10.4 sq ft short")
  expect driver.listed().size == 16
  expect driver.selection == "Sow Tomato for 3 May 2 weeks earlier: leaves 0 sq ft short"
  expect driver.shows("With this change: Short of bench space in 1 week, first on 3 May 2027.")
  driver.press(down.repeat(9))
  expect driver.selection == "Cut Tomato for 17 May from 600 to 0 pots: leaves 0.8 sq ft short"
  expect driver.shows("With this change: Short of bench space in 2 weeks, first on 12 Apr 2027.")

  driver.press(escape)
  expect driver.listed() == [] and driver.selection.starts_with("12 Apr 2027")
  driver.press("u")
  expect driver.shows("There's nothing to undo.") and Fs.files["plan.json"] == saved
}

test "two remedies make the sample season fit, and each is one step of undo" {
  var driver = opened(sample_season())
  driver.make_room("2027-04-12")
  driver.press("\r")
  expect driver.selection.starts_with("12 Apr 2027 241.60") and saved_plan() == driver.plan()
  expect driver.shows("19 Apr 2027 257.60")
  sheet = copy driver.app.sheet
  tomatoes = sheet.batches.first_where(each => each.weeks_early > 0) else panic("one is early")
  expect (tomatoes.crop, tomatoes.ready) == ("Tomato", week("2027-05-03"))
  expect tomatoes.steps.map(step => calendar.short_name(step.start))
    == ["1 Mar", "22 Mar", "12 Apr"]
  expect jobs.due(sheet, week("2027-04-12"))
    .any(job => job.line().starts_with("Outside Pansy for 26 Apr"))

  driver.make_room("2027-05-03")
  expect driver.listed() == [
    "Cut Tomato for 10 May from 600 to 461 pots: leaves 0 sq ft short",
    "Cut Petunia for 10 May from 600 to 451 pots: leaves 0 sq ft short",
    "Cut Petunia for 17 May from 400 to 250 pots: leaves 0 sq ft short",
  ]
  driver.press("\r")
  expect driver.shows("It fits only if plants move outside") and saved_plan() == driver.plan()
  driver.press("u")
  expect driver.plan() == sheet.plan
  driver.press("u")
  expect driver.plan() == sample_season() and saved_plan() == sample_season()
}

test "a batch that's cut stays early" {
  var driver = opened(held_peppers(2))
  driver.make_room("2027-04-26")
  driver.press("\r")
  expect driver.shows("Everything fits on the benches.") and driver.selection.contains("26 Apr")
  driver.press("s")
  expect driver.selection == "5 Apr 2027 Pepper 2 200 19 Apr 17 May 108"
}

test "a sowing that isn't listed can still be made by hand" {
  var driver = opened(sample_season())
  driver.select_batch("Tomato", "2027-05-10")
  expect driver.shows("Tomato: 600 pots ready on 10 May")
  driver.press("ee")
  driver.make_room("2027-04-19")
  expect driver.shows("This week isn't short of space.")
  driver.make_room("2027-04-26")
  expect driver.shows("26 Apr 2027: 52 sq ft short")
}

test "it says why there's no remedy" {
  (today, monday, reason) = each(
    ("2027-01-07", "2027-04-05", "This week isn't short of space."),
    ("2027-03-31", "2027-05-03", "No single change helps this week."),
    ("2027-06-01", "2027-04-12", "No single change helps this week."),
  )
  var driver = opened(sample_season(), today)
  driver.make_room(monday)
  expect driver.shows(reason) and driver.shows("Outside Short")
}

// Its one stage takes two weeks, and there's no space at all.
fn benchless(name: Str, orders: [(Str, plan.Pots)]) -> Plan {
  crop = Crop { name, hardiness: :tender, stages: [stage("Pot", 2, 1, 0, :heated)] }
  Plan { crops: [ordered(crop, orders)] }
}

test "if a cut to 0 takes its week away, the nearest is selected" {
  (before, after, nearest) = each(
    ("2027-03-01", "2027-05-31", "17 May 2027"),
    ("2027-04-19", "2027-08-02", "19 Apr 2027"),
    ("2027-04-19", "2027-05-31", "19 Apr 2027"),
  )
  var driver = opened(benchless("Dill", [(before, 1), ("2027-05-10", 1), (after, 1)]))
  driver.make_room("2027-05-03")
  driver.press("\r")
  expect driver.plan().crops[0].orders.size == 2 and driver.selection.starts_with(nearest)
}

test "the only order can be cut to 0" {
  var driver = opened(benchless("Dill", [("2027-05-10", 1)]))
  driver.press("m")
  expect driver.shows("With this change: No pots are ordered yet.")
  driver.press("\rm")
  expect driver.shows("Press o to enter") and saved_plan() == benchless("Dill", [])
}

test "a long list scrolls, and long lines wrap" {
  name = each("Tomato 'Brandywine Sudduth Strain' F1", "三色堇三色堇三色堇三色堇三色堇三色堇")
  crops = List.filled_by(40, index => {
    benchless("{name} {index}", [("2027-05-10", 100 + index)]).crops[0]
  })

  var driver = opened(Plan { crops })
  driver.press("m")
  for index in 32..40 {
    short = ((14_340 - (100 + index) * 3) / 2).with_commas()
    expect driver.says("Cut {name} {index} for 10 May from {100 + index} to 0 pots: leaves {short}")
  }

  driver.press(end)
  expect driver.selection.replace("\n", " ")
    == "Cut {name} 0 for 10 May from 100 to 0 pots: leaves 7,020 sq ft short"
  driver.press("\r")
  expect driver.plan().crops[0].orders.is_empty()
}

test "two varieties' remedies each have their whole name" {
  var plan = sample_season()
  plan.crops[2].name = "Tomato 'Brandywine Pink'"
  plan.crops.push(Crop { ..plan.crops[2], name: "Tomato 'Brandywine Red'" })
  var driver = opened(plan)
  driver.make_room("2027-04-26")
  rest = "for 10 May from 600 to 0 pots: leaves 116.8 sq ft short"
  (pink, red) = ("Cut Tomato 'Brandywine Pink' {rest}", "Cut Tomato 'Brandywine Red' {rest}")
  expect driver.says("{pink} {red}")
  driver.press("{down}\r")
  sale = date("2027-05-10")
  expect driver.plan().crops[2].orders.has(sale) and not driver.plan().crops[5].orders.has(sale)
}

type Columns = Int where 40 <= it <= 120

// A line can be wrapped inside a word.
fn unwrapped(text: Str) -> Text { text.words().list().join("") }

test "the selected remedy's line is whole, whatever the names and the width" (
  length: Some,
  columns: Columns,
) {
  word = each("x", "Red ", "堇")
  var plan = held_peppers(0)
  plan.greenhouse.heated_area = 0
  plan.crops = List.filled_by(4, index => {
    Crop { ..plan.crops[0], name: "{word.repeat(length)}{index}" }
  })

  var driver = opened(plan)
  driver.session.resize((columns, 24))
  driver.make_room("2027-05-03")
  lines = model.remedies(plan, date("2027-05-03"), driver.app.today)
  expect lines.size >= 4
  for line in lines {
    expect unwrapped(driver.selection) == unwrapped(line)
    driver.press(down)
  }
}

test "the largest numbers are whole too" {
  var plan = benchless("Tomato 'Brandywine'", [("2027-05-10", 1_000_000), ("2027-05-17", 999_999)])
  plan.crops[0].stages[0].tray_area = 99.99
  var driver = opened(plan)
  driver.make_room("2027-05-03")
  expect driver.says(
    "Cut Tomato 'Brandywine' for 10 May from 1,000,000 to 0 pots: leaves 99,989,900.01 sq ft short"
  )
}

test "the list closes when the plan changes, or on another screen" {
  var driver = opened(sample_season())
  driver.press("g0\r")
  driver.make_room("2027-05-03")
  expect driver.listed() != []
  driver.press(each("u", "g0\r", "jb", "b"))
  expect driver.listed() == [] and driver.selection.starts_with("3 May 2027")
}

test "a remedy isn't taken for a plan that something else has changed" {
  var driver = opened(sample_season()), other = Driver.new(sample_season())
  driver.make_room("2027-04-12")
  other.press("cd")
  if each(true, false) { driver.wait(1s) } else { driver.press("\r") }
  expect driver.says("file was changed by something else.") and driver.listed() == []
  expect driver.plan() == other.plan() and saved_plan() == other.plan()
}

test "a remedy that can't be saved isn't taken, and can be tried again" {
  var driver = opened(held_peppers(2))
  driver.make_room("2027-04-26")
  Fs.free_bytes = 0
  driver.press("\r")
  expect driver.shows("Not saved: ") and driver.plan() == held_peppers(2)
  Fs.free_bytes = 1 << 20
  driver.press("\r")
  expect saved_plan()?.crops[0].orders.values() == [108]
}

test "the verdict below the list leaves out weeks that have passed, even while it's open" {
  var driver = opened(benchless("Dill", [("2027-03-15", 1), ("2027-05-10", 1)]), "2027-03-07")
  driver.make_room("2027-05-03")
  expect driver.shows("With this change: Short of bench space in 2 weeks, first on 1 Mar 2027.")
  (today, verdict) = each(
    ("2027-03-08", "Short of bench space in 1 week, first on 8 Mar 2027."),
    ("2027-03-15", "Everything fits on the benches."),
  )
  driver.app.today = date(today)
  if each(true, false) { driver.wait(1s) } else { driver.make_room("2027-05-03") }
  expect driver.shows("With this change: {verdict}")
}

test "a list that's left open into the next week can't change the week that has passed" {
  var driver = opened(sample_season(), "2027-03-14")
  driver.make_room("2027-04-19")
  line = each("Sow Tomato for 3 May 1 week earlier", "Cut Petunia for 17 May")
  while not driver.selection.starts_with(line) { driver.press(down) }
  driver.app.today = date("2027-03-15")
  driver.press("\r")
  expect driver.shows("Not changed: that sowing week has now passed.")
  expect saved_plan() == sample_season() and driver.listed() != [] and not driver.shows(line)
}
