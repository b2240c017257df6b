// The project's own rule for the pressure that a change uses. It's a rule of thumb for sharing out
// an allowance, and doesn't come from a standard.
//
// The page and the server both run this. It uses only whole numbers, in thousandths of a pascal, so
// that the figure a fitter sees is exactly the one that's saved.
import ./duct { Change, Duct, Pascals }

// Each factor is a percentage of the velocity pressure.
pub const resizing_percent = 30
pub const bend_45_percent = 15
pub const bend_90_percent = 30
pub const friction_percent = 2  // for each hydraulic diameter of length

pub data Estimate { resizing: Pascals, friction: Pascals, bends: Pascals, added_length: Pascals }

pub fn Estimate.total(self) -> Pascals { @resizing + @friction + @bends + @added_length }

pub fn estimate(drawn: Duct, change: Change) -> Estimate {
  // No change hands pressure back for another to spend.
  claim result.resizing >= 0 and result.friction >= 0
  claim result.bends >= 0 and result.added_length >= 0

  // No detour is too small to count, so they can't add up unseen.
  claim (result.resizing + result.friction + result.bends + result.added_length > 0)
    == change.departs_from(drawn.section)

  changed = Duct { section: change.section, airflow: drawn.airflow }
  bends_percent = change.bends_45 * bend_45_percent + change.bends_90 * bend_90_percent
  Estimate {
    resizing: if changed.section == drawn.section { 0 } else { resizing_loss(drawn, changed) },
    friction: rounded_up(max(0, friction(changed, change.length) - friction(drawn, change.length))),
    bends: percent_of(velocity_pressure(changed), bends_percent),
    added_length: rounded_up(friction(changed, change.added_length)),
  }
}

pub fn cost(drawn: Duct, change: Change) -> Pascals { estimate(drawn, change).total() }

// In meters a second. This is only for showing.
pub fn air_speed(duct: Duct) -> F64 { F64(duct.airflow) * 1_000.0 / F64(duct.section.area()) }

// The loss in the two transitions, into the new section and out again.
fn resizing_loss(drawn: Duct, changed: Duct) -> Pascals {
  percent_of(max(velocity_pressure(drawn), velocity_pressure(changed)), resizing_percent)
}

// This is 0.6 × speed², for air of 1.2 kg/m³.
fn velocity_pressure(duct: Duct) -> Int {
  area = duct.section.area()
  (600_000_000 * duct.airflow * duct.airflow).ceil_div(area * area)
}

// A rectangle's hydraulic diameter is 2 × area / (width + height).
fn friction(duct: Duct, length: Int) -> Int {
  sides = duct.section.width + duct.section.height
  (friction_percent * velocity_pressure(duct) * length * sides).ceil_div(200 * duct.section.area())
}

fn percent_of(millipascals: Int, percent: Int) -> Pascals {
  rounded_up((millipascals * percent).ceil_div(100))
}

fn rounded_up(millipascals: Int) -> Pascals { Pascals.units(millipascals.ceil_div(100)) }
