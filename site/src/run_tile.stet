import ../../src/runs { ListedRun }
import ./gauge { Reading, SmallGauge }

// A run as one large link, which is easy to hit in gloves.
pub view RunTile(run: ListedRun, ...a) {
  live design = run.design

  <a class="tile" aria-label="{@design.tag}, {@design.serves}" ...>
    <div class="tile-top">
      <h2>{@design.tag}</h2>
      <span class="muted">"{@design.duct.section.label()} · {@design.fan}"</span>
    </div>
    <p>{@design.serves}</p>
    <SmallGauge reading={Reading { budget: run.budget }}/>
    <p class="spare">
      <strong>
        if run.budget.overrun > 0 { "Nothing left" } else { "{run.budget.left()} Pa left" }
      </strong>
      " of {@design.allowance}"
    </p>
  </a>
}
