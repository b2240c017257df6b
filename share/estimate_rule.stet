// The estimate's rule as the page words it, in fractions of any size. None of this runs.
// estimate.stet is proved to agree with it, so the two mustn't share any arithmetic.
import ./duct { Change, Duct, Pascals, Section }
import ./estimate { bend_45_percent, bend_90_percent, friction_percent, resizing_percent }

// A pressure of top / bottom pascals.
pub spec data Exact { top: Int, bottom: Int }

pub spec fn Exact.rounds_up_to(self, shown: Pascals) -> Bool {
  (shown.units - 1) * @bottom < 10 * @top <= shown.units * @bottom
}

pub spec fn resizing(drawn: Duct, change: Change) -> Exact {
  if change.section == drawn.section { return Exact { top: 0, bottom: 1 } }
  share(resizing_percent, drawn.airflow, min(area(drawn.section), area(change.section)))
}

pub spec fn more_friction(drawn: Duct, change: Change) -> Exact {
  was = friction(drawn.airflow, drawn.section, change.length)
  now = friction(drawn.airflow, change.section, change.length)
  Exact {
    top: max(0, now.top * was.bottom - was.top * now.bottom),
    bottom: now.bottom * was.bottom,
  }
}

pub spec fn bends(drawn: Duct, change: Change) -> Exact {
  percent = change.bends_45 * bend_45_percent + change.bends_90 * bend_90_percent
  share(percent, drawn.airflow, area(change.section))
}

pub spec fn added_length(drawn: Duct, change: Change) -> Exact {
  friction(drawn.airflow, change.section, change.added_length)
}

spec fn area(section: Section) -> Int { section.width * section.height }

// This is percent / 100 × 6 / 10 × speed², where the speed is 1,000 × airflow / area.
spec fn share(percent: Int, airflow: Int, square_mm: Int) -> Exact {
  Exact { top: 6_000 * percent * airflow * airflow, bottom: square_mm * square_mm }
}

spec fn friction(airflow: Int, section: Section, length: Int) -> Exact {
  per_diameter = share(friction_percent, airflow, area(section))
  Exact {
    top: per_diameter.top * length * (section.width + section.height),
    bottom: per_diameter.bottom * 2 * area(section),
  }
}
