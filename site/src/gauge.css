.gauge { display: grid; gap: 0.5rem; --bar-height: 2.1rem }
.key { flex: none; width: 0.8rem; height: 0.8rem; border: 1px solid var(--ink); border-radius: 2px; print-color-adjust: exact }
.overrun { margin-top: 0.3rem; font-weight: 700 }
.holding { display: flex; align-items: center; gap: 0.35rem; margin-top: 0.3rem }

.bar {
  display: flex;
  height: var(--bar-height, 1.25rem);
  overflow: hidden;
  border: 2px solid var(--ink);
  border-radius: 0.35rem;
  background: white;
  print-color-adjust: exact;
}
.bar > span { min-width: 4px; border-inline-end: 2px solid white }
.bar > span:last-child { border-inline-end: 0 }
.bar > .over { border-inline-start: 3px solid var(--ink) }

/* Stripes tell the blocks apart when glare has washed their colors out. */
.taken { background: var(--steel) }
.this { background: repeating-linear-gradient(135deg, var(--blue) 0 7px, #7fb0f5 7px 11px) }
.on-hold { background: repeating-linear-gradient(90deg, var(--wait) 0 5px, var(--ink) 5px 7px) }
.over { background: repeating-linear-gradient(45deg, var(--stop) 0 4px, white 4px 7px) }
