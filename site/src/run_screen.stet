// One run, and where its allowance has gone.
import calls
import icons { Icon }
import locale
import router
import widgets/dialog
import ../../share/estimate
import ../../src/register
import ../../src/run { Design, RunEvent }
import ../../src/runs
import ./gauge { Bar, Reading }
import ./layout { Shell }
import ./register_screen { RequestTable }

view RunScreen(id: Text) at "/runs/{id}" in Shell {
  live shown = await Server.runs.one(id)
  live actions = await Server.runs.my_actions()
  live lines = await Server.register.on_run(id)
  live design = @shown.design

  <title>{@design.tag}</title>
  <header>
    <hgroup>
      <h1>"{@design.tag} · {@design.serves}"</h1>
      <p>
        "{@design.duct.section.label()} mm from {@design.fan}, carrying "
        "{@design.duct.airflow.with_commas()} L/s at {estimate.air_speed(@design.duct).to_fixed(1)} m/s"
      </p>
    </hgroup>
    if @actions.has(:revise) {
      <a class="button" href="/runs/{id}/edit"><Icon name={icons.pencil}/>"Edit run"</a>
    }
    if @actions.has(:remove) and not @shown.has_requests {
      <RemoveButton id={id} design={@design}/>
    }
    <a class="button primary" href="/ask/{id}"><Icon name={icons.plus}/>"Ask for a change"</a>
  </header>

  <div class="card stack">
    <Bar reading={Reading { budget: @shown.budget }}/>
    <dl class="figures">
      <div><dt>"Allowance"</dt><dd>"{@design.allowance} Pa"</dd></div>
      <div><dt>"Approved"</dt><dd>"{@shown.budget.used} Pa"</dd></div>
      if @shown.budget.held > 0 { <div><dt>"Held"</dt><dd>"{@shown.budget.held} Pa"</dd></div> }
      if @shown.budget.overrun > 0 {
        <div class="too-much"><dt>"Over by"</dt><dd>"{@shown.budget.overrun} Pa"</dd></div>
      } else {
        <div><dt>"Left"</dt><dd>"{@shown.budget.left()} Pa"</dd></div>
      }
    </dl>
    if @shown.budget.waiting > 0 {
      <p class="waiting">
        "Requests that are waiting would take another {@shown.budget.waiting} Pa."
      </p>
    }
    for i, entry in @shown.record key i {
      <p class="muted revision">
        "{entry.name} {describe(entry.event)} on {locale.moment_date(entry.at)}."
      </p>
    }
  </div>
  <RequestTable lines={@lines} is_one_run={true}/>
}

fn describe(event: RunEvent) -> Text {
  match event {
    :added(allowance) => "added it with {allowance} Pa"
    :changed_allowance(from, to) => "changed the allowance from {from} to {to} Pa"
    :changed_serves(from, to) => "changed what it serves from “{from}” to “{to}”"
  }
}

view RemoveButton(id: Text, design: Design) {
  live decision = calls.deciding_on(design)

  <button
    on.click={
      if await dialog.confirm("Remove {design.tag}?", accept: "Remove it", is_destructive: true) {
        await Server.runs.remove(id, @decision.seen)
        router.push("/runs")
      }
    }
  >
    "Remove run"
  </button>
}
