import ./duct { Section }

// The air moves at 5 m/s, so its velocity pressure is 15 Pa. The hydraulic diameter is 480 mm.
const main_duct = Duct { section: Section { width: 600, height: 400 }, airflow: 1_200 }

test "a flatter section costs its transitions and its extra friction" {
  // At 8 m/s the velocity pressure is 38.4 Pa, and 30% of that is 11.52. Over 2 m, the friction
  // goes from 1.25 Pa to 4.352.
  flatter = Change { section: Section { width: 600, height: 250 }, length: 2_000 }
  expect estimate(main_duct, flatter)
    == Estimate { resizing: 11.6, friction: 3.2, bends: 0, added_length: 0 }
  expect cost(main_duct, flatter) == 14.8
}

test "a detour costs its bends and its added length" {
  detour = Change { section: main_duct.section, bends_45: 2, bends_90: 1, added_length: 1_500 }
  expect estimate(main_duct, detour)
    == Estimate { resizing: 0, friction: 0, bends: 9.0, added_length: 1.0 }
}

test "a part that comes to a whole tenth isn't rounded any further" {
  // At 6⅔ m/s the velocity pressure is 26⅔ Pa, and 30% of that is 8. Over 24 m, the friction goes
  // from 15 Pa to 32, and 3 m more adds 4.
  section = Section { width: 600, height: 300 }
  expect estimate(main_duct, Change { section, length: 24_000, bends_90: 1, added_length: 3_000 })
    == Estimate { resizing: 8, friction: 17, bends: 8, added_length: 4 }
}

test "a larger section still costs its transitions, however long it is" {
  larger = Change { section: Section { width: 1_200, height: 800 }, length: 30_000 }
  expect cost(main_duct, larger) == 4.5
}

test "the most air through the smallest duct doesn't overflow" {
  largest = Duct { section: Section { width: 3_000, height: 3_000 }, airflow: 20_000 }
  worst = Change {
    section: Section { width: 100, height: 100 },
    length: 30_000,
    bends_45: 8,
    bends_90: 8,
    added_length: 30_000,
  }

  expect estimate(largest, worst).added_length == 14_400_000
}

// The rule as the page words it, in meters and with no rounding.
fn textbook_parts(drawn: Duct, change: Change) -> List<F64> {
  (old_pressure, old_friction) = textbook_flow(drawn.section, drawn.airflow)
  (new_pressure, new_friction) = textbook_flow(change.section, drawn.airflow)
  resizing = if change.section == drawn.section { 0.0 } else { 0.3 }
  [
    resizing * max(old_pressure, new_pressure),
    max(0.0, new_friction - old_friction) * F64(change.length) / 1_000.0,
    (0.15 * F64(change.bends_45) + 0.3 * F64(change.bends_90)) * new_pressure,
    new_friction * F64(change.added_length) / 1_000.0,
  ]
}

// Returns the velocity pressure, and the friction in each meter.
fn textbook_flow(section: Section, airflow: Int) -> (F64, F64) {
  (width, height) = (F64(section.width) / 1_000.0, F64(section.height) / 1_000.0)
  speed = F64(airflow) / 1_000.0 / (width * height)
  pressure = 0.6 * speed * speed
  (pressure, 0.02 * pressure / (2.0 * width * height / (width + height)))
}

// Floats are only this close at the largest pressures. At a whole tenth, a part that's a tenth too
// high would be within it too, so the proof and the sums by hand are what cover that.
const float_error = 0.000_000_1

test "each part is the textbook's answer, rounded up" (drawn: Duct, change: Change) {
  Estimate { resizing, friction: more_friction, bends, added_length } = estimate(drawn, change)
  textbook = textbook_parts(drawn, change)
  for i, part in [resizing, more_friction, bends, added_length] {
    expect -float_error < F64(part.units) / 10.0 - textbook[i] < 0.1 + float_error
  }

  expect cost(drawn, change) == resizing + more_friction + bends + added_length
}

test "at the usual sizes, each part is the textbook's to the tenth" {
  for width in 100..=1_500 by 50 {
    for height in 100..=1_000 by 50 {
      section = Section { width, height }
      change = Change { section, length: 24_000, bends_45: 1, bends_90: 2, added_length: 3_000 }
      Estimate { resizing, friction: more_friction, bends, added_length } =
        estimate(main_duct, change)
      expect [resizing, more_friction, bends, added_length].map(part => F64(part.units))
        == textbook_parts(main_duct, change).map(part => (part * 10.0 - float_error).ceil())
    }
  }
}
