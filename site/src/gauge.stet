// The bar that shows a run's allowance. Each approved change has its own block, so that it's plain
// when many small ones have added up.
import ../../share/budget { Budget }
import ../../share/duct { Pascals }

// One change beside the rest of its run's budget, as a bar and in figures.
pub view Gauge(budget: Budget, cost: Pascals) {
  live over = budget.shortfall(cost)

  <div class="gauge">
    <h2>"Spare fan pressure: {budget.allowance} Pa"</h2>
    <Bar budget={budget} cost={cost}/>
    <dl class="figures">
      <div><dt><i class="key taken"></i>"Already taken"</dt><dd>"{budget.used} Pa"</dd></div>
      <div><dt><i class="key this"></i>"This change"</dt><dd>"{cost} Pa"</dd></div>
      if @over > 0 {
        <div class="too-much"><dt><i class="key over"></i>"Over by"</dt><dd>"{@over} Pa"</dd></div>
      } else {
        <div><dt><i class="key"></i>"Left"</dt><dd>"{budget.left() - cost} Pa"</dd></div>
      }
    </dl>
  </div>
}

// Warns that other requests want the same pressure.
pub view Competition(budget: Budget, cost: Pascals) {
  if budget.waiting > 0 {
    <p class="waiting">
      "Other requests on this run are waiting for {budget.waiting} Pa."
      if budget.shortfall(cost + budget.waiting) > 0 {
        <strong>" They won't all fit with this one."</strong>
      }
    </p>
  }
}

// `cost` is that of a change to draw after the approved ones. If it doesn't fit, the bar is scaled
// down to show how far over it goes.
pub view Bar(budget: Budget, cost: Pascals = 0) {
  live over = budget.shortfall(cost)
  live whole = budget.allowance + @over

  <div class="bar" aria-hidden="true">
    for share in budget.approved {
      <span
        class="taken"
        style.width="{percent(share.cost, @whole)}%"
        title="Request {share.number}: {share.cost} Pa"
      ></span>
    }
    if cost > @over {
      <span class="this" style.width="{percent(cost - @over, @whole)}%"></span>
    }
    if @over > 0 {
      <span class="over" style.width="{percent(@over, @whole)}%"></span>
    }
  </div>
}

fn percent(part: Pascals, whole: Pascals) -> F64 { F64(part.units) * 100.0 / F64(whole.units) }
