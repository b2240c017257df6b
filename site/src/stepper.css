.stepper { display: flex; flex-wrap: wrap; align-items: center; gap: 0.3rem 1rem }
p { display: flex; flex: 1 1 11rem; flex-wrap: wrap; align-items: baseline; gap: 0 0.6rem }
strong { font-size: 1.15rem }
.controls { display: grid; flex: 1 1 17rem; grid-template-columns: 4.75rem minmax(0, 1fr) 4.75rem; gap: 0.5rem }

/* Two quick presses are two steps, and not a zoom. */
button { height: var(--glove); border: 2px solid var(--ink); background: var(--sky); touch-action: manipulation }
button:active { background: var(--ink); color: white }
button :global(svg) { width: 2rem; height: 2rem; stroke-width: 3 }
.controls input { height: var(--glove); font-size: 1.8rem; font-weight: 750; text-align: center }
.controls :global(.field-error) { grid-area: 2 / 1 / 3 / -1; font-size: 1rem }
