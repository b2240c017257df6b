.history { display: grid; gap: 0.9rem; margin: 0; padding: 0; list-style: none }
li { display: flex; align-items: start; gap: 0.75rem; margin: 0; line-height: 1.4 }
li > div { min-width: 0 }
.remark { display: grid; grid-template-columns: minmax(0, 1fr) auto; gap: 0.5rem; align-items: start; max-width: none }
.remark :is(input, button) { min-height: var(--glove); margin: 0 }
.remark input { width: 100% }
.remark button { padding-inline: 1.4rem }
