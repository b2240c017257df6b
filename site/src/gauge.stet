// The bar that shows a run's allowance. Each approved change has its own block, so that it's plain
// when many small ones have added up.
import ../../share/budget { Budget }
import ../../share/duct { Pascals }

// `cost` is that of a change to draw after the approved ones. If it doesn't fit, the bar is scaled
// down to show how far over it goes.
pub view Bar(budget: Budget, cost: Pascals = 0) {
  live over = budget.shortfall(cost)
  live whole = budget.allowance + @over

  <div class="bar" aria-hidden="true">
    for share in budget.approved {
      <span
        class="taken"
        style.width="{percent(share.cost, @whole)}%"
        title="Request {share.number}: {share.cost} Pa"
      ></span>
    }
    if cost > @over {
      <span class="this" style.width="{percent(cost - @over, @whole)}%"></span>
    }
    if @over > 0 {
      <span class="over" style.width="{percent(@over, @whole)}%"></span>
    }
  </div>
}

fn percent(part: Pascals, whole: Pascals) -> F64 { F64(part.units) * 100.0 / F64(whole.units) }
