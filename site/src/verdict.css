.verdict { display: flex; align-items: center; gap: 0.9em; padding: 1em 1.1em; border-radius: 0.8rem; font-size: 1.1rem }
.verdict :global(svg) { flex: none; width: 2.6em; height: 2.6em }
strong { font-size: 1.7em; font-weight: 800; line-height: 1.15 }
p { font-weight: 550; line-height: 1.35 }
.on-tile { margin: -1rem -1rem 0; padding: 0.8rem 1rem; border-radius: 0; font-size: 0.95rem }
