.facts:empty { display: none }
.facts > div { display: flex; justify-content: space-between; gap: 1rem; padding-block: 0.45rem; border-top: 1px solid var(--border) }
dt { color: var(--muted-foreground); font-size: inherit; font-weight: 400 }
dd { flex: none; font-weight: 700; font-variant-numeric: tabular-nums }
summary { min-height: 3rem }
