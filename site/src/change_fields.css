.choices { display: grid; grid-template-columns: repeat(auto-fit, minmax(max(8rem, 30%), 1fr)); gap: 0.5rem }
.choices label { display: flex; align-items: center; gap: 0.5rem; width: auto; min-height: var(--glove); padding-inline: 0.6rem; border: 2px solid var(--steel); border-radius: var(--radius); font-size: 1rem; font-weight: 650; line-height: 1.2 }
.choices label:has(:checked) { border-color: var(--ink); background: var(--ink); color: white }
button.large.suggestion { width: 100%; font-size: 1rem; white-space: normal }
