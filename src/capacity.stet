// Capacity tables, and the check of a lift against one. All of its arithmetic is exact.
import json { Json }

// The upper bounds are far past any real crane.
pub type Meters = Decimal(3)
pub type Radius = Meters where 0 <= it <= 10_000
pub type Kilograms = Int where 0 <= it <= 1_000_000_000
pub type ObjectWeight = Int where 1 <= it <= 1_000_000_000
pub type Percent = Int where 0 <= it <= 100

pub data Row is Json { radius_m: Radius, capacity_kg: Kilograms }

// A lift at or above `second_approver_percent` of the capacity at its radius needs two approvers.
// Capacity needn't fall as the radius grows, since real tables may rise at first.
pub data CapacityTable { rows: List<Row>, second_approver_percent: Percent }
  where is_ascending(rows)

fn is_ascending(rows: [Row]) -> Bool {
  claim result == every i in 0..rows.size {
    every j in i + 1..rows.size { rows[i].radius_m < rows[j].radius_m }
  }

  for at in 1..rows.size {
    if rows[at - 1].radius_m >= rows[at].radius_m { return false }
  }

  true
}

// Takes the rows in any order. Returns none if two have the same radius.
pub fn CapacityTable.from_rows(rows: [Row], second_approver_percent: Percent) -> CapacityTable? {
  claim (result is not none) == every i in 0..rows.size {
    every j in i + 1..rows.size { rows[i].radius_m != rows[j].radius_m }
  }

  claim if result is some(made) {
    is_permutation(made.rows, rows) and made.second_approver_percent == second_approver_percent
  }

  sorted = rows.sorted_by(row => row.radius_m)
  if is_ascending(sorted) { CapacityTable { rows: sorted, second_approver_percent } } else { none }
}

// Returns none if the radius is outside the table.
pub fn CapacityTable.capacity_at(self, radius: Radius) -> Kilograms? {
  claim (result is none)
    == (@rows.all(row => radius < row.radius_m) or @rows.all(row => row.radius_m < radius))
  claim every row in @rows {
    if row.radius_m == radius { result == row.capacity_kg }
  }

  claim every i in 1..@rows.size {
    if @rows[i - 1].radius_m < radius < @rows[i].radius_m {
      result == min(@rows[i - 1].capacity_kg, @rows[i].capacity_kg)
    }
  }

  at = try @rows.find_where(row => row.radius_m >= radius)
  outer = @rows[at]
  if outer.radius_m == radius { return outer.capacity_kg }
  if at == 0 { return none }
  min(@rows[at - 1].capacity_kg, outer.capacity_kg)
}

// `rigging_kg` has no default, so a request that forgets the rigging isn't read as having none.
pub data Lift is Json { radius_m: Radius, object_kg: ObjectWeight, rigging_kg: Kilograms }

pub fn Lift.load_kg(self) -> Int { @object_kg + @rigging_kg }

pub type Verdict = outside_table | overweight | needs_one_approver | needs_two_approvers

pub fn CapacityTable.assess(self, lift: Lift) -> Verdict {
  claim (result is :outside_table) == (@capacity_at(lift.radius_m) is none)
  claim if @capacity_at(lift.radius_m) is some(limit) {
    (result is :overweight) == (lift.object_kg + lift.rigging_kg > limit)
      and (result is :needs_two_approvers)
        == (limit * @second_approver_percent
          <= (lift.object_kg + lift.rigging_kg) * 100
          <= limit * 100)
  }

  capacity = @capacity_at(lift.radius_m) else return :outside_table
  load = lift.load_kg()
  if load > capacity { return :overweight }
  if load * 100 >= capacity * @second_approver_percent { return :needs_two_approvers }
  :needs_one_approver
}

// Whatever the check does, it never passes a load that the nearest row on either side forbids.
pub proof fn nearest_rows_carry_the_load(chart: CapacityTable, lift: Lift, nearest: Row) {
  require chart.rows.has(nearest)
  require every row in chart.rows {
    not (nearest.radius_m < row.radius_m <= lift.radius_m)
      and not (lift.radius_m <= row.radius_m < nearest.radius_m)
  }

  claim if chart.assess(lift) is :needs_one_approver | :needs_two_approvers {
    lift.object_kg + lift.rigging_kg <= nearest.capacity_kg
  }
}

// Adding weight, to the object or the rigging, never makes a permit easier to get.
pub proof fn heavier_is_never_easier(chart: CapacityTable, light: Lift, heavy: Lift) {
  require light.radius_m == heavy.radius_m
  require light.object_kg <= heavy.object_kg and light.rigging_kg <= heavy.rigging_kg
  claim if chart.assess(heavy) is :needs_one_approver { chart.assess(light) is :needs_one_approver }
  claim if chart.assess(heavy) is :needs_two_approvers {
    chart.assess(light) is :needs_one_approver | :needs_two_approvers
  }
}
