// How a run's allowance is being spent, as the page shows it.
import ./duct { Pascals }

pub data Share { key number: Int, cost: Pascals }

// `used` and `held` come from the run's saved totals, which are what an approval is measured
// against, and `approved` has the changes that make up `used`. `waiting` is what the requests that
// aren't approved yet would take. It isn't held for them.
pub data Budget {
  allowance: Pascals,
  used: Pascals,
  held: Pascals,
  overrun: Pascals,  // how far over the whole run is, even if a request has been left out
  approved: List<Share> = [],
  waiting: Pascals = 0,
}

// This is below zero if more is held than the run can spare.
pub fn Budget.left(self) -> Pascals {
  claim @used + @held + result == @allowance

  @allowance - @used - @held
}

// How far over the allowance a further change would go, or 0 if it fits.
pub fn Budget.shortfall(self, cost: Pascals) -> Pascals {
  spec needed = @used + @held + cost
  claim if needed <= @allowance { result == 0 } else { @allowance + result == needed }

  max(cost - @left(), 0)
}
