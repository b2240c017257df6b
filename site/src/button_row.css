.buttons { display: flex; flex-wrap: wrap; gap: 0.75rem }
.buttons:not(:has(:global(*))) { display: none }
.buttons > :global(*) { flex: 1 1 8rem }
.buttons > :global(:is(.primary, .own-row)) { flex-basis: 100% }
.buttons > :global(.own-row) { white-space: normal }
