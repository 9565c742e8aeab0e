fn row(radius_m: Radius, capacity_kg: Kilograms) -> Row { Row { radius_m, capacity_kg } }

fn chart_of(rows: [Row], percent: Percent = 80) -> CapacityTable {
  CapacityTable.from_rows(rows, percent) else panic("the test's radii differ")
}

// The rows are out of order, and capacity rises before it falls.
fn sample() -> CapacityTable { chart_of([row(20, 4_000), row(3, 9_000), row(10, 10_000)]) }

fn lift(radius_m: Radius, object_kg: ObjectWeight, rigging_kg: Kilograms = 0) -> Lift {
  Lift { radius_m, object_kg, rigging_kg }
}

test "a radius on a row takes its capacity, and one between rows takes the lower" {
  expect sample().capacity_at(3) == 9_000
  expect sample().capacity_at(9.999) == 9_000
  expect sample().capacity_at(10) == 10_000
  expect sample().capacity_at(10.001) == 4_000
  expect sample().capacity_at(20) == 4_000
}

test "a radius past either end is outside the table" {
  expect sample().assess(lift(2.999, 1)) is :outside_table
  expect sample().assess(lift(20.001, 1)) is :outside_table
  expect chart_of([]).assess(lift(5, 1)) is :outside_table
}

test "the rigging counts toward both limits" {
  expect sample().assess(lift(10, 7_900, 99)) is :needs_one_approver
  expect sample().assess(lift(10, 7_900, 100)) is :needs_two_approvers
  expect sample().assess(lift(10, 9_900, 100)) is :needs_two_approvers
  expect sample().assess(lift(10, 9_900, 101)) is :overweight
}

test "the share isn't rounded" {
  chart = chart_of([row(5, 1_001)], 75)  // 75% is 750.75 kg.
  expect chart.assess(lift(5, 750)) is :needs_one_approver
  expect chart.assess(lift(5, 751)) is :needs_two_approvers
}

test "the extreme shares and capacities" {
  expect chart_of([row(5, 100)], 0).assess(lift(5, 1)) is :needs_two_approvers
  expect chart_of([row(5, 100)], 100).assess(lift(5, 99)) is :needs_one_approver
  expect chart_of([row(5, 100)], 100).assess(lift(5, 100)) is :needs_two_approvers
  expect chart_of([row(5, 0)]).assess(lift(5, 1)) is :overweight

  most = 1_000_000_000
  expect chart_of([row(10_000, most)]).assess(lift(10_000, most, most)) is :overweight
}

test "two rows can't have the same radius" {
  expect CapacityTable.from_rows([row(5, 100), row(6, 90), row(5, 100)], 80) is none
}

// There are few radii, so that a lift often lands on a row.
type Step = Int where 0 <= it <= 12

test "capacity matches a plain reading of the unsorted rows" (
  entries: List<(Step, Kilograms)>,
  step: Step,
) {
  var by_step = Map<Int, Kilograms>()
  for (at, capacity) in entries { by_step[at] = capacity }

  inner = by_step.keys().filter(at => at <= step).max()
  outer = by_step.keys().filter(at => at >= step).min()
  chart = chart_of(by_step.map((at, capacity) => row(Meters(at), capacity)))
  if inner is some(near) and outer is some(far) {
    expect chart.capacity_at(Meters(step)) == min(by_step[near], by_step[far])
  } else {
    expect chart.capacity_at(Meters(step)) is none
  }
}
