.what { font-size: 1.1rem; font-weight: 650 }
.cost { color: var(--ink) }

/* The tiles in a row line their parts up with each other. */
.tile { grid-row: span 5; grid-template-rows: subgrid }

.stack + .stack { margin-top: 1.25rem }
