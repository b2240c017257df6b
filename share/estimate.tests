import ./duct { Section }

// The air moves at 5 m/s, so its velocity pressure is 15 Pa. The hydraulic diameter is 480 mm.
const main_duct = Duct { section: Section { width: 600, height: 400 }, airflow: 1_200 }

test "a flatter section costs its transitions and its extra friction" {
  // At 8 m/s the velocity pressure is 38.4 Pa, and 30% of that is 11.52. Over 2 m, the friction
  // goes from 1.25 Pa to 4.352.
  flatter = Change { section: Section { width: 600, height: 250 }, length: 2_000 }
  expect estimate(main_duct, flatter)
    == Estimate { resizing: 11.6, friction: 3.2, bends: 0, added_length: 0 }
  expect cost(main_duct, flatter) == 14.8
}

test "a detour costs its bends and its added length" {
  detour = Change { section: main_duct.section, bends_45: 2, bends_90: 1, added_length: 1_500 }
  expect estimate(main_duct, detour)
    == Estimate { resizing: 0, friction: 0, bends: 9.0, added_length: 1.0 }
}

test "a larger section still costs its transitions, however long it is" {
  larger = Change { section: Section { width: 1_200, height: 800 }, length: 30_000 }
  expect cost(main_duct, larger) == 4.5
}

test "the most air through the smallest duct doesn't overflow" {
  largest = Duct { section: Section { width: 3_000, height: 3_000 }, airflow: 20_000 }
  worst = Change {
    section: Section { width: 100, height: 100 },
    length: 30_000,
    bends_45: 8,
    bends_90: 8,
    added_length: 30_000,
  }

  expect estimate(largest, worst).added_length == 14_400_000
}

// The rule as the page words it, in meters and with no rounding.
fn textbook_cost(drawn: Duct, change: Change) -> F64 {
  (old_pressure, old_friction) = textbook_flow(drawn.section, drawn.airflow)
  (new_pressure, new_friction) = textbook_flow(change.section, drawn.airflow)
  resizing = if change.section == drawn.section { 0.0 } else { 0.3 }
  resizing * max(old_pressure, new_pressure)
    + max(0.0, new_friction - old_friction) * F64(change.length) / 1_000.0
    + (0.15 * F64(change.bends_45) + 0.3 * F64(change.bends_90)) * new_pressure
    + new_friction * F64(change.added_length) / 1_000.0
}

// Returns the velocity pressure, and the friction in each meter.
fn textbook_flow(section: Section, airflow: Int) -> (F64, F64) {
  (width, height) = (F64(section.width) / 1_000.0, F64(section.height) / 1_000.0)
  speed = F64(airflow) / 1_000.0 / (width * height)
  pressure = 0.6 * speed * speed
  (pressure, 0.02 * pressure / (2.0 * width * height / (width + height)))
}

// Each of the four parts is rounded up by under 0.1 Pa. The velocity pressure is rounded too, which
// can move a long section's friction by up to 0.007 Pa.
test "whole numbers give the textbook's answer, rounded up" (drawn: Duct, change: Change) {
  excess = F64(cost(drawn, change).units) / 10.0 - textbook_cost(drawn, change)
  expect -0.01 < excess < 0.42
}
