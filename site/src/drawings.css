.drawings { display: grid; grid-template-columns: 1fr 1fr; gap: 0.75rem }
figure { margin: 0 }
figcaption { margin-top: 0.2rem; color: var(--muted-foreground); font-size: 0.9rem; text-align: center }
svg { display: block; width: 100%; height: clamp(6.5rem, 14vw, 10rem); border-radius: 0.5rem; background: var(--sky) }
rect, line { vector-effect: non-scaling-stroke }
.new-space { fill: var(--wait) }
.same-space { fill: #bcd6fb }
.drawn { fill: none; stroke: var(--ink); stroke-width: 2; stroke-dasharray: 7 5 }
.wanted { fill: none; stroke: var(--blue); stroke-width: 4 }
.leg { stroke: var(--blue); stroke-width: 8; stroke-linecap: round }
