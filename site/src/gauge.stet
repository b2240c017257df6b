// The bar that shows a run's allowance. Each approved change has its own block, so that it's plain
// when many small ones have added up.
import ../../share/budget { Budget }
import ../../share/duct { Pascals }
import ../../src/requests { Summary }

// The rest of a run's budget, and what one request takes beside it: what's `approved`, the `extra`
// that its report needs, and what's only `asked` for.
pub data Reading { budget: Budget, approved: Pascals = 0, extra: Pascals = 0, asked: Pascals = 0 }

pub fn Reading.of(request: Summary) -> Reading {
  Reading {
    budget: request.others,
    approved: if request.has_approval { request.cost } else { 0 },
    extra: request.report?.held else 0,
    asked: if request.stage.wants_pressure() { request.cost } else { 0 },
  }
}

fn Reading.held(self) -> Pascals { @budget.held + @extra }
fn Reading.own(self) -> Pascals { @approved + @extra + @asked }
pub fn Reading.over(self) -> Pascals { @budget.shortfall(@own()) }

// A reading as a bar and in figures. A report's always has a figure for what's held, so that the
// form under it doesn't move between two presses.
pub view Gauge(reading: Reading, is_report: Bool = false) {
  live budget = reading.budget
  live over = reading.over()

  <div class="gauge">
    <h2>"Spare fan pressure: {@budget.allowance} Pa"</h2>
    <Bar reading={reading}/>
    <dl class="figures">
      <div><dt><i class="key taken"></i>"Already taken"</dt><dd>"{@budget.used} Pa"</dd></div>
      <div>
        <dt>
          <i class="key this"></i>if is_report { "Approved" } else { "This change" }
        </dt>
        <dd>"{reading.approved + reading.asked} Pa"</dd>
      </div>
      if reading.held() > 0 or is_report {
        <div><dt><i class="key on-hold"></i>"Held"</dt><dd>"{reading.held()} Pa"</dd></div>
      }
      if @over > 0 {
        <div class="too-much"><dt><i class="key over"></i>"Over by"</dt><dd>"{@over} Pa"</dd></div>
      } else {
        <div><dt><i class="key"></i>"Left"</dt><dd>"{@budget.left() - reading.own()} Pa"</dd></div>
      }
    </dl>
  </div>
}

// `cost` is that of the reported duct.
pub view ReportGauge(reading: Reading, cost: Pascals) {
  <Gauge reading={reading} is_report={true}/>
  <p class="extra">
    "As built: {cost} Pa, "
    if reading.extra > 0 { "{reading.extra} extra" } else { "no extra" }
  </p>
}

// Warns that other requests want the same pressure. `cost` is 0 in a form that has no change.
pub view Competition(budget: Budget, cost: Pascals) {
  if budget.waiting > 0 {
    <p class="waiting">
      "Other requests on this run are waiting for {budget.waiting} Pa."
      if cost > 0 and budget.shortfall(cost + budget.waiting) > 0 {
        <strong>" They won't all fit with this one."</strong>
      }
    </p>
  }
}

// If it doesn't all fit, the bar is scaled down to show how far over it goes.
pub view Bar(reading: Reading) {
  live budget = reading.budget
  live over = reading.over()
  live whole = @budget.allowance + @over
  live held_within = min(reading.held(), @budget.allowance - @budget.used - reading.approved)

  <div>
    <div class="bar" aria-hidden="true">
      for share in @budget.approved {
        <span
          class="taken"
          style.width="{percent(share.cost, @whole)}%"
          title="Request {share.number}: {share.cost} Pa"
        ></span>
      }
      if reading.approved > 0 {
        <span class="this" style.width="{percent(reading.approved, @whole)}%"></span>
      }
      if @held_within > 0 {
        <span
          class="on-hold"
          style.width="{percent(@held_within, @whole)}%"
          title="Held for reports: {reading.held()} Pa"
        ></span>
      }
      if reading.asked > @over {
        <span class="this" style.width="{percent(reading.asked - @over, @whole)}%"></span>
      }
      if @over > 0 {
        <span class="over" style.width="{percent(@over, @whole)}%"></span>
      }
    </div>
    if @budget.overrun > 0 {
      <p class="overrun too-much">"This run is {@budget.overrun} Pa over its allowance."</p>
    }
  </div>
}

// A bar for a tile, which has no figures to say what's held.
pub view SmallGauge(reading: Reading) {
  <div>
    <Bar reading={reading}/>
    if reading.held() > 0 {
      <p class="holding"><i class="key on-hold"></i>"{reading.held()} Pa held on this run"</p>
    }
  </div>
}

fn percent(part: Pascals, whole: Pascals) -> F64 { F64(part.units) * 100.0 / F64(whole.units) }
