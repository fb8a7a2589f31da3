import file_details
import system { FakeDisk }
import /src/driver { Driver, clear, down, left, right }
import /src/plan { Crop, Greenhouse, Plan, Stage }
import /src/samples { ordered, pansy, spring, stage }

with Fs, Disk, FileInfo, FileControl = FakeDisk.new()

test "Enter on a bench week opens its jobs, and what's growing" {
  var driver = Driver.new(spring())
  driver.press(down.repeat(3) + "\r")
  expect driver.shows("Week of Monday 12 Apr 2027\nUnheated benches are 13 sq ft short.")
  expect driver.shows("Outside Pansy for 3 May: suggested, to free 15 sq ft")
  expect driver.shows("Tomato for 10 May: Pot, 12 trays of 18, 18 sq ft unheated\n")
  expect driver.shows("Pansy for 3 May: Pack, 10 trays of 10, 15 sq ft unheated or outside\n")
}

test "a tender batch is only marked for outside from the week of its move" {
  var plan = spring()
  plan.greenhouse.unheated_area = 0
  var driver = Driver.new(plan, "2027-04-26")
  driver.press("j")
  expect driver.shows("Tomato for 10 May: Pot, 12 trays of 18, 18 sq ft unheated\n")
  driver.press(right)
  expect driver.shows("Tomato for 10 May: Pot, 12 trays of 18, 18 sq ft unheated or outside\n")
}

test "a batch isn't marked for outside because another of its crop is" {
  crops = [ordered(pansy(), [("2027-05-03", 100), ("2027-05-10", 50)])]
  greenhouse = Greenhouse { unheated_area: 15, frost_date: none }
  var driver = Driver.new(Plan { greenhouse, crops }, "2027-04-19")
  driver.press("j")
  expect driver.shows("Pansy for 3 May: Pack, 10 trays of 10, 15 sq ft unheated or outside\n")
  expect driver.shows("Pansy for 10 May: Pack, 5 trays of 10, 7.5 sq ft unheated\n")
}

test "the arrows go from week to week, and stop at the ends of the season" {
  var driver = Driver.new(spring(), "2027-03-24")
  driver.press("j" + left)
  expect driver.shows("Week of Monday 22 Mar 2027 (this week)")
  driver.press(right.repeat(20))
  expect driver.shows("Week of Monday 10 May 2027\n") and driver.shows("Ready Tomato: 200 pots")
}

test "p prints the week to a file, and P the season" {
  var driver = Driver.new(spring())
  sheet = Sheet.new(spring())
  driver.press("j" + right + "p")
  expect driver.shows("Printed to jobs-2027-03-29.txt.")
  expect Fs.files["jobs-2027-03-29.txt"] == jobs.page(sheet, sheet.weeks[1]).bytes
  driver.press("P")
  expect Fs.files["jobs-all.txt"] == jobs.all_pages(sheet).bytes
}

test "a printout names a batch that a change has put outside in a week that's passed" {
  stages = [stage("Plug", 2, 288, 15, :heated), stage("Six-pack", 8, 36, 5, :unheated)]
  crop = Crop { ..pansy(), stages: stages.map(each => Stage { ..each, tray_area: 1.6 }) }
  greenhouse = Greenhouse { heated_area: 100, unheated_area: 100, frost_date: none }
  plan = Plan { greenhouse, crops: [ordered(crop, [("2027-01-25", 600)])] }
  var driver = Driver.new(plan, "2027-01-07")
  driver.press("g\t{clear}10\r")
  expect driver.shows("It fits only if plants move outside, first on 4 Jan 2027.")

  driver.press("jp")
  expect Fs.files["jobs-2027-01-04.txt"].utf8_lossy().lines()[2..] == [
    "  ! Unheated benches are 18.8 sq ft short. Moving plants outside makes room.",
    "  Counted as outside since 30 Nov: Pansy for 25 Jan, 28.8 sq ft",
    "  No jobs.",
  ]
  expect driver.shows("No jobs.") and not driver.shows("Counted")
}

test "it says so if the jobs can't be printed" {
  Fs.free_bytes = 0
  var driver = Driver.new(spring())
  driver.press("jp")
  expect driver.shows("Not printed: ")
}

test "printing never replaces the plan" {
  Fs.files["jobs-all.txt"] = copy "the plan".bytes
  var driver = Driver.new(spring(), path: "jobs-all.txt")
  driver.press("jP")
  expect driver.shows("Not printed: ") and Fs.files["jobs-all.txt"] == "the plan"
}

test "printing never replaces the plan through a link" {
  Fs.files["jobs-all.txt"] = copy "the plan".bytes
  file_details.make_symlink("jobs-all.txt", at: "plan.json")
  var driver = Driver.new(spring())
  driver.press("jP")
  expect driver.shows("Not printed: the plan itself") and Fs.files["jobs-all.txt"] == "the plan"
}
