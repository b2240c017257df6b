// How a run's allowance is being spent, as the page shows it.
import ./duct { Pascals }

pub data Share { key number: Int, cost: Pascals }

// `used` comes from the run's saved total, which is what an approval is measured against, and
// `approved` has the changes that make it up. `waiting` is what the requests that aren't approved
// yet would take. It isn't held for them.
pub data Budget {
  allowance: Pascals,
  used: Pascals,
  approved: List<Share> = [],
  waiting: Pascals = 0,
}

pub fn Budget.left(self) -> Pascals {
  claim @used + result == @allowance

  @allowance - @used
}

// How far over the allowance a further change would go, or 0 if it fits.
pub fn Budget.shortfall(self, cost: Pascals) -> Pascals {
  claim if @used + cost <= @allowance { result == 0 } else { @allowance + result == @used + cost }

  max(cost - @left(), 0)
}
