// The designer's forms, for adding a run and editing one.
import editing { Draft }
import router
import ../../src/run { Design }
import ../../src/runs
import ./layout { Field, Shell }

view NewRun() at "/runs/new" in Shell {
  live actions = await Server.runs.my_actions()
  var draft = Draft<Design>.blank()

  <title>"Add a run"</title>
  <h1>"Add a run"</h1>
  if not @actions.has(:add) {
    <p>"Only a ventilation designer can add a run."</p>
    return
  }
  <form
    class="card short-form"
    edits={edit @draft}
    key={1}
    on.submit={
      id = await Server.runs.add(form)
      router.push("/runs/{id}")
    }
  >
    <DesignFields design={edit @draft} is_drawing_fixed={false}/>
    <footer>
      <button type="button" on.click={router.push("/runs")}>"Cancel"</button>
      <button class="primary">"Add run"</button>
    </footer>
  </form>
}

view EditRun(id: Text) at "/runs/{id}/edit" in Shell {
  live shown = await Server.runs.one(id)
  var draft = Draft.of(@shown.design)

  // After a reload or Back, typing only goes back in a form with the same key. If the run has been
  // edited since, it's quoted, where it would otherwise be saved with no stop.
  var opened_on = @shown.design

  // Locking the drawing's fields doesn't take back what was typed in them.
  task restore_drawing {
    run while @shown.has_requests

    @draft.tag.set(@shown.design.tag)
    @draft.fan.set(@shown.design.fan)
    @draft.duct.set(@shown.design.duct)
  }

  <title>"Edit {@shown.design.tag}"</title>
  <h1>"Edit {@shown.design.tag}"</h1>
  <form
    class="card short-form"
    edits={edit @draft}
    key={@opened_on}
    on.submit={
      await Server.runs.revise(id, form)
      router.push("/runs/{id}")
    }
  >
    <DesignFields design={edit @draft} is_drawing_fixed={@shown.has_requests}/>
    <p class="muted">
      "Approved changes use {@shown.budget.used} Pa. "
      if @shown.budget.held > 0 { "Reports hold another {@shown.budget.held} Pa. " }
      "A change to the allowance, or to what it serves, is recorded in your name."
    </p>
    <footer>
      <button type="button" on.click={router.push("/runs/{id}")}>"Cancel"</button>
      <button class="primary">"Save"</button>
    </footer>
  </form>
}

view DesignFields(edit design: Draft<Design>, is_drawing_fixed: Bool) {
  <fieldset class="field-row" disabled={is_drawing_fixed}>
    <Field label="Tag" placeholder="SA-04" value={edit @design.tag} required/>
    <Field label="Fan" placeholder="AHU-1" value={edit @design.fan} required/>
  </fieldset>
  <Field label="What it serves" value={edit @design.serves} required/>
  <fieldset class="field-row" disabled={is_drawing_fixed}>
    <Field label="Width (mm)" inputmode="numeric" value={edit @design.duct.section.width} required/>
    <Field
      label="Height (mm)"
      inputmode="numeric"
      value={edit @design.duct.section.height}
      required
    />
    <Field label="Airflow (L/s)" inputmode="numeric" value={edit @design.duct.airflow} required/>
  </fieldset>
  if is_drawing_fixed {
    <p class="muted">"The tag, fan, size and airflow are fixed, since this run has requests."</p>
  }
  <Field
    label="Spare fan pressure (Pa)"
    inputmode="decimal"
    value={edit @design.allowance}
    required
  />
}
