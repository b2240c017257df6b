// How a run's allowance is being spent, as the page shows it.
import ./duct { Pascals }

pub data Share { key number: Int, cost: Pascals }

// `waiting` is what the requests that aren't approved yet would take. It isn't held for them.
pub data Budget { allowance: Pascals, approved: List<Share> = [], waiting: Pascals = 0 }

pub fn Budget.used(self) -> Pascals { @approved.sum(share => share.cost) }
pub fn Budget.left(self) -> Pascals { @allowance - @used() }

// How far over the allowance a further change would go, or 0 if it fits.
pub fn Budget.shortfall(self, cost: Pascals) -> Pascals { max(cost - @left(), 0) }
