import ./plan { Crop, Greenhouse, Plan, Stage }
import ./samples { PlanDraw, ordered, pansy, spring, stage, week }

expect area_text(1200) == "1,200" and area_text(10.5) == "10.5" and area_text(0) == "0"

test "a page has the week's space, warnings and jobs" {
  sheet = Sheet.new(spring())
  expect page(sheet, sheet.weeks[1]).lines() == [
    "Week of Monday 29 Mar 2027",
    "  Heated 7.5 of 7 sq ft, unheated 0 of 20 sq ft",
    "  ! Heated benches are 0.5 sq ft short.",
    "  [ ] Sow     Pansy for 3 May: 100 seeds in 1 tray of 100 (Plug, heated)",
  ]
  expect page(sheet, sheet.weeks[3]).lines() == [
    "Week of Monday 12 Apr 2027",
    "  Heated 0 of 7 sq ft, unheated 33 of 20 sq ft",
    "  ! Unheated benches are 13 sq ft short. Moving plants outside makes room.",
    "  [ ] Outside Pansy for 3 May: suggested, to free 15 sq ft",
    "  [ ] Repot   Tomato for 10 May: 211 plants in 12 trays of 18 (Pot, unheated)",
    "  [ ] Repot   Pansy for 3 May: 100 plants in 10 trays of 10 (Pack, unheated)",
  ]
  expect page(sheet, sheet.weeks[4]).ends_with("  No jobs.\n")
  expect page(sheet, sheet.weeks[7]).ends_with("  [ ] Ready   Tomato: 200 pots\n")
}

test "a warning says when moving plants outside isn't enough" {
  var plan = spring()
  plan.greenhouse = Greenhouse { heated_area: 10, unheated_area: 10, frost_date: none }
  sheet = Sheet.new(plan)
  expect warnings(sheet, sheet.weeks[3])
    == ["Unheated benches are 23 sq ft short. Moving plants outside leaves them 8 short."]
  expect warnings(sheet, sheet.weeks[6])
    == ["Unheated benches are 8 sq ft short. Nothing can go outside."]
}

test "a stage in the same trays is a move, and not a repotting" {
  stages = [stage("Pack", 2, 10, 0, :heated), stage("Harden", 1, 10, 0, :unheated)]
  sheet = Sheet.new(Plan { crops: [ordered(Crop { ..pansy(), stages }, [("2027-05-03", 10)])] })
  expect due(sheet, week("2027-04-26")).map(job => job.kind()) == [:outside, :move]
}

test "trays that hold as many plants in more space take a repotting" {
  pack = stage("Pack", 2, 10, 0, :heated)
  stages = [pack, Stage { ..pack, name: "Pot", weeks: 1, tray_area: 3 }]
  sheet = Sheet.new(Plan { crops: [ordered(Crop { ..pansy(), stages }, [("2027-05-03", 10)])] })
  expect due(sheet, week("2027-04-26")).map(job => job.kind()) == [:repot]
}

test "every stage, sale and move is listed once" (draw: PlanDraw) {
  sheet = Sheet.new(draw.to_plan())
  jobs = sheet.weeks.flat_map(row => due(sheet, row.week))
  orders = sheet.plan.crops.sum(crop => crop.orders.size)
  expect jobs.count(job => job.kind() is :sow) == orders
  expect jobs.count(job => job.kind() is :ready) == orders
  expect jobs.count(job => job.kind() is :outside) == sheet.moves.size
  expect jobs.count(job => job.kind() is :repot | :move)
    == sheet.plan.crops.sum(crop => crop.orders.size * (crop.stages.size - 1))
}
