// The groups of controls in the fitter's form. In each, `change` has the last valid value of each
// of the draft's fields.
import editing { Draft }
import ../../share/duct { Change, Section }
import ../../share/proposal { Obstacle, Proposal }
import ./drawings { CrossSection, Route }
import ./layout { Field }
import ./stepper { Scale, Stepper }

const sides = Scale { low: duct.min_side, high: duct.max_side, step: 50 }
const lengths = Scale { low: 500, high: duct.max_length, step: 500 }
const added_lengths = Scale { low: 0, high: duct.max_length, step: 500 }
const bends = Scale { low: 0, high: duct.max_bends, step: 1 }

// It's too late to suggest a better size for a duct that `is_built`.
pub view SizeFields(drawn: Section, change: Change, is_built: Bool, edit draft: Draft<Change>) {
  <section class="card stack">
    <h2>"Change the size"</h2>
    <CrossSection drawn={drawn} wanted={change.section}/>
    <Stepper
      label="Height"
      hint="drawn at {drawn.height} mm"
      scale={sides}
      shown={change.section.height}
      value={edit @draft.section.height}
      on.step={@draft.section.height.set(value)}
    />
    <Stepper
      label="Width"
      hint="drawn at {drawn.width} mm"
      scale={sides}
      shown={change.section.width}
      value={edit @draft.section.width}
      on.step={@draft.section.width.set(value)}
    />
    // A bad length stops the form, so it stays until it's mended.
    if change.section != drawn or @draft.length.value() is none {
      <Stepper
        label="Length at new size"
        hint="mm"
        scale={lengths}
        shown={change.length}
        value={edit @draft.length}
        on.step={@draft.length.set(value)}
      />
    }
    if not is_built and width_for_same_area(drawn, change.section) is some(width) {
      <button type="button" class="large suggestion" on.click={@draft.section.width.set(width)}>
        "Widen to {width} to use less pressure"
      </button>
    }
  </section>
}

// The next standard width at which a flatter duct carries its air no faster than the drawn one.
fn width_for_same_area(drawn: Section, wanted: Section) -> duct.Side? {
  if wanted.height >= drawn.height or wanted.width != drawn.width { return none }
  duct.Side.of(drawn.area().ceil_div(wanted.height * sides.step) * sides.step)
}

pub view RouteFields(change: Change, edit draft: Draft<Change>) {
  <section class="card stack">
    <h2>"Go around it"</h2>
    <Route change={change}/>
    <Stepper
      label="45° bends"
      scale={bends}
      shown={change.bends_45}
      value={edit @draft.bends_45}
      on.step={@draft.bends_45.set(value)}
    />
    <Stepper
      label="90° bends"
      scale={bends}
      shown={change.bends_90}
      value={edit @draft.bends_90}
      on.step={@draft.bends_90.set(value)}
    />
    <Stepper
      label="Added length"
      hint="mm"
      scale={added_lengths}
      shown={change.added_length}
      value={edit @draft.added_length}
      on.step={@draft.added_length.set(value)}
    />
  </section>
}

pub view ObstacleFields(edit draft: Draft<Proposal>) {
  <section class="card stack">
    <h2>"What's in the way?"</h2>
    <div class="choices" role="radiogroup" aria-label="Obstacle">
      for obstacle in Obstacle.all {
        <label>
          <input type="radio" value={obstacle} checked={edit @draft.obstacle}/>
          {obstacle.title}
        </label>
      }
    </div>
    <Field label="Where is it? (optional)" placeholder="Grid C4" value={edit @draft.place}/>
  </section>
}
