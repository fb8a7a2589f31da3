import system { FakeDisk }
import /src/driver { Driver, clear, down, left, opened, right, saved_plan }
import /src/jobs
import /src/plan { Plan }
import /src/samples {
  date, held_peppers, ordered, row_on, sample_season, spring, stage, tomato, week,
}
import /src/sheet { BenchWeek }
import /src/wording

with Fs, Disk, FileInfo, FileControl = FakeDisk.new()

fn orders_of(driver: Driver, crop: Size) -> List<Text> {
  driver.plan().crops[crop].orders.map((date, pots) => "{date} {pots}").sorted()
}

test "typing a number orders pots, and shows their sowing" {
  var driver = Driver.new(Plan { crops: [tomato()] })
  driver.press("o")
  expect driver.shows("Tomato: type the pots wanted for 29 Mar 2027.")
  driver.press(">{right}{right}200\r")
  expect orders_of(driver, 0) == ["2027-05-10 200"]
  expect driver.selection.ends_with("[ 200]") and driver.shows("22 Mar Plug 288 in 4 trays of 72")
}

test "the sowing that's shown is for the selected crop and week" {
  var driver = Driver.new(spring())
  driver.press("o{down}")
  expect driver.shows("Tomato: type the pots wanted for 3 May 2027.")
  driver.press(right)
  expect driver.shows("Tomato: 200 pots ready on 10 May 2027")
  driver.press("<")
  expect driver.shows("Tomato: type the pots wanted for 12 Apr 2027.")
}

test "an order is changed, repeated and deleted" {
  var driver = Driver.new(spring())
  driver.press("o{down}{right}\r5\rrr")
  expect orders_of(driver, 1) == ["2027-05-10 2005", "2027-05-17 2005", "2027-05-24 2005"]
  driver.press(left + each("d", "\x1b[3~", "0\r", "\r{clear}\r"))
  expect orders_of(driver, 1) == ["2027-05-10 2005", "2027-05-24 2005"]
  expect orders_of(driver, 0) == ["2027-05-03 100"]
}

test "repeating an empty week doesn't erase the next" {
  var driver = Driver.new(spring())
  driver.press("o{left}r")
  expect driver.plan() == spring()
}

test "a number of pots that's out of range is refused" {
  var driver = Driver.new(spring())
  driver.press("o{each("1000001", "1.5", "1x")}\r")
  expect driver.shows("Pots must be a whole number") and driver.plan() == spring()
}

test "an order that can't be planned is refused" {
  stages = [stage("A", 1, 1, 99, :heated), stage("B", 1, 1, 99, :heated)]
  var driver = Driver.new(Plan { crops: [Crop { ..tomato(), stages }] })
  driver.press("o100001\r")
  expect driver.shows("Tomato for 29 Mar 2027 would need more than a billion")
  expect orders_of(driver, 0) == []
}

test "the cursor stops at the end of the calendar" {
  var driver = Driver.new(Plan { crops: [ordered(tomato(), [("2099-12-28", 5)])] })
  driver.press("o{right}>r")
  expect driver.shows("5 pots ready on 28 Dec 2099") and orders_of(driver, 0).size == 1
}

test "a batch stays early when its pots change, but isn't early once it's repeated or deleted" {
  var driver = Driver.new(held_peppers(2))
  driver.press("o108\r")
  expect driver.shows("108 pots ready on 17 May") and driver.shows("\n5 Apr Plug")
  driver.press("r")
  expect driver.shows("108 pots ready on 24 May") and driver.shows("\n26 Apr Plug")
  driver.press("{left}{each("d", "0\r")}108\r")
  expect driver.shows("108 pots ready on 17 May") and driver.shows("\n19 Apr Plug")
}

test "repeating an order onto an early one changes only its pots" {
  var driver = Driver.new(held_peppers(2))
  driver.press("o{left}50\rr")
  expect driver.shows("50 pots ready on 17 May") and driver.shows("\n5 Apr Plug")
}

test "the line of keys is whole at 80 columns" {
  var driver = Driver.new(sample_season())
  driver.press("o")
  expect driver.screen.lines().last()
    == "> 4 weeks on < back enter edit r repeat w put off d delete u undo q quit"
}

fn Driver.batches(self, crop: Str) -> List<Text> {
  @app.sheet.batches.filter(each => each.crop == crop).map(each => {
    (sale, sowing) = (calendar.short_name(each.ready), calendar.short_name(each.sowing().start))
    "{each.pots} for {sale}, sown {sowing}{wording.early_suffix(each.weeks_early)}"
  })
}

fn Driver.short_weeks(self) -> List<Text> {
  short = @app.sheet.weeks.filter(row => @app.sheet.shortfall(row) > 0)
  short.map(row => "{calendar.short_name(row.week)} {wording.area_text(@app.sheet.shortfall(row))}")
}

fn Driver.row(self, monday: Str) -> BenchWeek { row_on(@app.sheet, monday) }

fn Driver.page(self, monday: Str) -> Text { jobs.page(@app.sheet, @row(monday)) }

test "w puts off the selected order and the later ones, as one step of undo" {
  var driver = opened(sample_season())
  driver.select("Tomato", "2027-05-17")
  driver.press("w")
  expect driver.shows("Put off Tomato: 3 orders, 0 already sown.")
  expect driver.batches("Tomato") == [
    "300 for 3 May, sown 15 Mar",
    "600 for 10 May, sown 22 Mar",
    "600 for 24 May, sown 5 Apr",
    "400 for 31 May, sown 12 Apr",
    "200 for 7 Jun, sown 19 Apr",
  ]
  expect driver.shows("Tomato: 600 pots ready on 24 May 2027")
  expect driver.short_weeks() == ["12 Apr 7.2", "3 May 13.6"] and saved_plan() == driver.plan()
  driver.press("u")
  expect driver.plan() == sample_season() and saved_plan() == sample_season()
}

test "batches that are already sown keep their dates, and do when the plan is opened again" {
  var driver = opened(sample_season(), "2027-03-31")
  past = driver.app.sheet.weeks.filter(row => row.week <= week("2027-03-22"))
  driver.select("Tomato", "2027-05-03")
  driver.press("w")
  expect driver.shows("Put off Tomato: 5 orders, 2 already sown.")
  if each(false, true) {
    driver = Driver.new(saved_plan() else panic("it's saved"), "2027-03-31")
  }

  expect driver.batches("Tomato") == [
    "300 for 10 May, sown 15 Mar, 1 week early",
    "600 for 17 May, sown 22 Mar, 1 week early",
    "600 for 24 May, sown 5 Apr",
    "400 for 31 May, sown 12 Apr",
    "200 for 7 Jun, sown 19 Apr",
  ]
  expect driver.page("2027-03-15").contains(
    "[ ] Sow     Tomato for 10 May: 384 seeds in 3 trays of 128 (Plug, heated), 1 week early\n"
  )
  expect driver.app.sheet.weeks.filter(row => row.week <= week("2027-03-22")) == past
  expect driver.row("2027-05-03").unheated == 193.6 and driver.short_weeks().has("3 May 42.4")
}

test "a batch that isn't sown stays as early as it was, and the selected week needs no order" {
  var driver = opened(sample_season())
  driver.select_batch("Tomato", "2027-05-03")
  expect driver.shows("Tomato: 300 pots ready on 3 May")
  driver.press("ee")
  driver.select("Tomato", "2027-04-26")
  driver.press("w")
  expect driver.shows("Put off Tomato: 5 orders, 0 already sown.")
  expect driver.batches("Tomato")[..2]
    == ["300 for 10 May, sown 8 Mar, 2 weeks early", "600 for 17 May, sown 29 Mar"]
  expect driver.short_weeks() == [] and driver.app.sale_week == week("2027-05-03")
}

test "this week's sale can be put off, and its pots stay outside" {
  var driver = opened(sample_season(), "2027-04-28")
  expect driver.page("2027-04-26").contains("Ready   Pansy")
  expect driver.row("2027-04-26").unheated == 163.2
  driver.select("Pansy", "2027-04-26")
  driver.press("w")
  expect driver.shows("Put off Pansy: 1 order, 1 already sown.")
  page = driver.page("2027-04-26")
  expect not page.contains("Ready   Pansy") and driver.row("2027-04-26").unheated == 192
  expect page.contains("Counted as outside since 19 Apr: Pansy for 3 May, 28.8 sq ft\n")
}

test "w twice puts off two weeks, and u takes one back" {
  var driver = opened(sample_season())
  driver.select("Basil", "2027-05-10")
  driver.press("ww")
  expect orders_of(driver, 3)
    == ["2027-05-24 200", "2027-05-31 300", "2027-06-07 300", "2027-06-14 200"]
  expect driver.batches("Basil")[0] == "200 for 24 May, sown 12 Apr"
  driver.press("u")
  expect orders_of(driver, 3)
    == ["2027-05-17 200", "2027-05-24 300", "2027-05-31 300", "2027-06-07 200"]
}

fn expect_refusal(plan: Plan, today: Str, crop: Str, monday: Str, reason: Str) {
  var driver = opened(plan, today)
  saved = copy Fs.files["plan.json"]
  driver.select(crop, monday)
  driver.press("w")
  expect driver.shows(reason) and driver.app.sale_week == week(monday)
  driver.press("u")
  expect driver.shows("There's nothing to undo.")
  expect driver.plan() == plan and Fs.files["plan.json"] == saved
}

test "a refusal gives its reason, and leaves the file, the cursor and undo alone" {
  (today, crop, monday, reason) = each(
    ("2027-01-07", "Pansy", "2027-05-03", "Pansy has no order from 3 May 2027 on."),
    ("2027-04-28", "Pansy", "2027-04-19", "The week of 19 Apr 2027 has passed."),
    (
      "2027-04-05",
      "Basil",
      "2027-05-10",
      "Basil for 10 May is already sown and would wait 1 week, but can hold 0 weeks.",
    ),
  )
  expect_refusal(sample_season(), today, crop, monday, reason)
}

test "no order moves if one is in the calendar's last week" {
  var plan = sample_season()
  plan.crops[2].orders[date("2099-12-28")] = 100
  reason = "Tomato for 28 Dec 2099 is in the calendar's last week."
  expect_refusal(plan, "2027-01-07", "Tomato", "2027-05-03", reason)
}

test "a sown batch can be put off once its crop can hold longer" {
  var driver = opened(held_peppers(2), "2027-04-12")
  driver.press("ow")
  expect driver.shows("would wait 3 weeks, but can hold 2 weeks.")
  driver.press("c\r\t\t{clear}3\row")
  expect driver.batches("Pepper") == ["180 for 24 May, sown 5 Apr, 3 weeks early"]
}

test "nothing is put off, and the cursor stays, if it can't be saved" {
  var driver = opened(spring()), other = Driver.new(spring())
  if each(true, false) { Fs.free_bytes = 0 } else { other.press("ow") }
  driver.press("o{down}w")
  expect driver.shows("Not saved: ") and driver.app.sale_week == week("2027-05-03")
  expect driver.plan() == other.plan() and saved_plan() == other.plan()
}

test "a w that's typed into a form puts nothing off" {
  var driver = opened(spring())
  driver.press("o{each("\r", "g")}w")
  expect driver.plan() == spring()
}

test "if a past week's move outside goes to another batch, this week's page says so" {
  var plan = spring()
  plan.crops[1] = Crop { ..plan.crops[0], name: "Viola" }
  var driver = opened(plan, "2027-04-19")
  counted = "Counted as outside since 12 Apr:"
  expect driver.page("2027-04-19").contains("{counted} Pansy for 3 May, 15 sq ft")
  driver.press("c\r\t\t1\row")
  expect driver.shows("Put off Pansy: 1 order, 1 already sown.")
  expect driver.page("2027-04-19").contains("{counted} Viola for 3 May, 15 sq ft")
}
