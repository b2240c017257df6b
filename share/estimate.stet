// The project's own rule for the pressure that a change uses. It's a rule of thumb for sharing out
// an allowance, and doesn't come from a standard.
//
// The page and the server both run this. It uses exact fractions and rounds each part once, so the
// figure that a fitter sees is the one that's saved, and the one that a designer gets by hand.
import ./duct { Change, Duct, Pascals }
import ./estimate_rule

// Each factor is a percentage of the velocity pressure.
pub const resizing_percent = 30
pub const bend_45_percent = 15
pub const bend_90_percent = 30
pub const friction_percent = 2  // for each hydraulic diameter of length

pub data Estimate { resizing: Pascals, friction: Pascals, bends: Pascals, added_length: Pascals }

pub fn Estimate.total(self) -> Pascals { @resizing + @friction + @bends + @added_length }

pub fn estimate(drawn: Duct, change: Change) -> Estimate {
  // Each part is what the page says that it is, rounded up to 0.1 Pa.
  claim estimate_rule.resizing(drawn, change).rounds_up_to(result.resizing)
  claim estimate_rule.more_friction(drawn, change).rounds_up_to(result.friction)
  claim estimate_rule.bends(drawn, change).rounds_up_to(result.bends)
  claim estimate_rule.added_length(drawn, change).rounds_up_to(result.added_length)

  // No change hands pressure back for another to spend.
  claim result.resizing >= 0 and result.friction >= 0
  claim result.bends >= 0 and result.added_length >= 0

  // No detour is too small to count, so they can't add up unseen.
  claim (result.resizing + result.friction + result.bends + result.added_length > 0)
    == change.departs_from(drawn.section)

  changed = Duct { section: change.section, airflow: drawn.airflow }
  bends_percent = change.bends_45 * bend_45_percent + change.bends_90 * bend_90_percent
  Estimate {
    resizing: if changed.section == drawn.section { 0 } else { resizing_loss(drawn, changed) },
    friction: excess(friction(changed, change.length), friction(drawn, change.length)),
    bends: rounded_up(share_of_velocity_pressure(changed, bends_percent)),
    added_length: rounded_up(friction(changed, change.added_length)),
  }
}

pub fn cost(drawn: Duct, change: Change) -> Pascals {
  // The server's rule about a request's pressure calls this too, so it wouldn't notice a slip here.
  spec parts = estimate(drawn, change)
  claim result == parts.resizing + parts.friction + parts.bends + parts.added_length

  estimate(drawn, change).total()
}

// In meters a second. This is only for showing.
pub fn air_speed(duct: Duct) -> F64 { F64(duct.airflow) * 1_000.0 / F64(duct.section.area()) }

// A pressure in tenths of a pascal, before it's rounded.
data Tenths { top: i128, bottom: i128 } where top >= 0 and bottom > 0

// The loss in the two transitions, into the new section and out again.
fn resizing_loss(drawn: Duct, changed: Duct) -> Pascals {
  faster = if changed.section.area() < drawn.section.area() { changed } else { drawn }
  rounded_up(share_of_velocity_pressure(faster, resizing_percent))
}

// The velocity pressure is 0.6 × speed², for air of 1.2 kg/m³.
fn share_of_velocity_pressure(duct: Duct, percent: Int) -> Tenths {
  area = duct.section.area()
  Tenths { top: 60_000 * percent * duct.airflow * duct.airflow, bottom: area * area }
}

// A rectangle's hydraulic diameter is 2 × area / (width + height).
fn friction(duct: Duct, length: Int) -> Tenths {
  per_diameter = share_of_velocity_pressure(duct, friction_percent)
  Tenths {
    top: per_diameter.top * length * (duct.section.width + duct.section.height),
    bottom: per_diameter.bottom * 2 * duct.section.area(),
  }
}

fn rounded_up(exact: Tenths) -> Pascals {
  Pascals.units(Int(exact.top.div_round(exact.bottom, :ceiling) else never))
}

// How much more `now` is than `was`, if any, rounded up.
fn excess(now: Tenths, was: Tenths) -> Pascals {
  spec top = max(0, now.top * was.bottom - was.top * now.bottom)
  spec bottom = now.bottom * was.bottom
  claim (result.units - 1) * bottom < top <= result.units * bottom

  // That bottom can be too large for an i128, so this puts `was` over now's. Its top loses less
  // than 1, which can't change the answer once that's rounded up.
  was_top = was.top.mul_div(now.bottom, was.bottom, :floor) else panic("a duct's sizes are limited")
  rounded = rounded_up(Tenths { top: max(0, now.top - was_top), bottom: now.bottom })
  proof mul_monotonic(now.top - was_top, rounded.units * now.bottom, was.bottom)
  rounded
}
