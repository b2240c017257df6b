.buttons { display: flex; flex-wrap: wrap; gap: 0.75rem }
.buttons:not(:has(*)) { display: none }
.buttons > * { flex: 1 1 8rem }
.buttons > :is(.primary, .own-row) { flex-basis: 100% }
.buttons > .own-row { white-space: normal }
