.signatures { display: grid; gap: 0.8rem; padding: 0; list-style: none }
li { display: flex; align-items: center; gap: 0.75rem; margin: 0; line-height: 1.35 }
li :global(svg) { flex: none; width: 2rem; height: 2rem; color: var(--steel) }
li.done :global(svg) { color: var(--go) }
