import ./driver { Driver }
import ./plan { Plan }
import ./samples { spring }

test "the verdict says whether the plan fits" {
  var plan = spring()
  expect Driver.new(plan).shows("Short of bench space in 2 weeks, first on 29 Mar 2027.")
  plan.greenhouse.heated_area = 7.5
  expect Driver.new(plan).shows("It fits only if plants move outside, first on 12 Apr 2027.")
  plan.greenhouse.unheated_area = 33
  expect Driver.new(plan).shows("Everything fits on the benches.")
  expect Driver.new(Plan {}).shows("No pots are ordered yet.")
}
