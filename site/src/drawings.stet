// Pictures of a change, over the duct as it was drawn.
import ../../share/duct { Change, Section }
import ./route_sketch

pub view Drawings(drawn: Section, change: Change) {
  // A bend takes new space too, but isn't drawn in yellow.
  live has_yellow = change.section.width > drawn.width or change.section.height > drawn.height

  <div class="drawings">
    <figure>
      <CrossSection drawn={drawn} wanted={change.section}/>
      <figcaption>
        "Dashed is as drawn."
        if @has_yellow { " Yellow is new space." }
      </figcaption>
    </figure>
    <figure>
      <Route change={change}/>
      if change.bends_45 + change.bends_90 > 0 {
        <figcaption>"The bends are only a sketch."</figcaption>
      }
    </figure>
  </div>
}

// The units are millimeters from the middle of the duct. The part that's outside the drawn duct
// shows in yellow, since that's the new space.
pub view CrossSection(drawn: Section, wanted: Section) {
  live across = max(drawn.width, wanted.width) * 6 / 10
  live down = max(drawn.height, wanted.height) * 6 / 10
  live overlap = Section {
    width: min(drawn.width, wanted.width),
    height: min(drawn.height, wanted.height),
  }

  <svg
    viewBox="{-@across} {-@down} {2 * @across} {2 * @down}"
    role="img"
    aria-label="A section of {wanted.label()} over the drawn {drawn.label()}"
  >
    <Outline section={wanted} class="new-space"/>
    <Outline section={@overlap} class="same-space"/>
    <Outline section={drawn} class="drawn"/>
    <Outline section={wanted} class="wanted"/>
  </svg>
}

view Outline(section: Section, ...rect) {
  <rect
    x={-section.width / 2}
    y={-section.height / 2}
    width={section.width}
    height={section.height}
    ...
  />
}

pub view Route(change: Change) {
  live corners = route_sketch.corners(change.bends_45, change.bends_90)
  live width = @corners.map(corner => corner.x).max() else 0
  live top = @corners.map(corner => corner.y).min() else 0
  live bottom = @corners.map(corner => corner.y).max() else 0

  <svg
    viewBox="-4 {@top - 4} {@width + 8} {@bottom - @top + 8}"
    role="img"
    aria-label="A route with {change.bends_45 + change.bends_90} bends"
  >
    <line class="drawn" x1="0" y1="0" x2={@width} y2="0"/>
    for i in 1..@corners.size {
      (from, to) = (@corners[i - 1], @corners[i])
      <line class="leg" x1={from.x} y1={from.y} x2={to.x} y2={to.y}/>
    }
  </svg>
}
