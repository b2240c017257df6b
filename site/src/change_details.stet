// A change in figures: what's to be built, and how its estimate adds up.
import ../../share/duct { Change, Duct, Pascals }
import ../../share/estimate { air_speed }

pub view Dimensions(drawn: Duct, change: Change) {
  live changed = Duct { ..drawn, section: change.section }

  <dl class="facts dimensions">
    if @changed == drawn {
      <Fact label="Size">"{drawn.section.label()} mm, as drawn"</Fact>
    } else {
      <Fact label="New size">"{change.section.width} wide × {change.section.height} high"</Fact>
      <Fact label="Drawn size">"{drawn.section.width} wide × {drawn.section.height} high"</Fact>
      <Fact label="Length at new size">"{change.length} mm"</Fact>
      <Fact label="Air speed">
        "{air_speed(drawn).to_fixed(1)} → {air_speed(@changed).to_fixed(1)} m/s"
      </Fact>
    }
    if change.bends_45 > 0 { <Fact label="45° bends">"{change.bends_45}"</Fact> }
    if change.bends_90 > 0 { <Fact label="90° bends">"{change.bends_90}"</Fact> }
    if change.added_length > 0 { <Fact label="Added length">"{change.added_length} mm"</Fact> }
  </dl>
}

pub view Breakdown(drawn: Duct, change: Change) {
  live parts = estimate.estimate(drawn, change)

  <dl class="facts breakdown">
    <Part label="Changing size and back" cost={@parts.resizing}/>
    <Part label="More friction" cost={@parts.friction}/>
    <Part label="Bends" cost={@parts.bends}/>
    <Part label="Added length" cost={@parts.added_length}/>
  </dl>
  <Rule/>
}

view Part(label: Str, cost: Pascals) {
  if cost > 0 { <Fact label={label}>"{cost} Pa"</Fact> }
}

view Fact(label: Str, children: view()) { <div><dt>{label}</dt><dd>children()</dd></div> }

view Rule() {
  <details>
    <summary>"Estimated by this project's own rule"</summary>
    <div class="stack">
      <p>
        "It's a rule of thumb, and not a standard or a measurement. Each part is a share of the "
        "velocity pressure, which is 0.6 × the air speed squared, and is rounded up to 0.1 Pa."
      </p>
      <dl class="facts">
        <Fact label="Changing size and back, at the faster speed">
          "{estimate.resizing_percent}%"
        </Fact>
        <Fact label="Each 45° bend">"{estimate.bend_45_percent}%"</Fact>
        <Fact label="Each 90° bend">"{estimate.bend_90_percent}%"</Fact>
        <Fact label="Friction, per hydraulic diameter of length">
          "{estimate.friction_percent}%"
        </Fact>
      </dl>
      <p>
        "A resized length counts only the friction that it adds, and a larger duct earns nothing back."
      </p>
    </div>
  </details>
}
