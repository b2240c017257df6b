/* On a phone, the gauge stays at the top while the controls scroll under it. */
.change-form { display: flex; flex-direction: column; gap: 1rem; max-width: none }
.outcome { display: contents }
.pinned { position: sticky; top: 0; z-index: 2; order: -1; margin-inline: -0.5rem; padding: 0.6rem 1rem; box-shadow: 0 4px 10px #101c2c26 }
.route { font-weight: 650 }
button { width: 100% }

@media (width >= 56rem) {
  .change-form { display: grid; grid-template-columns: minmax(0, 6fr) minmax(0, 5fr); gap: 1.25rem; align-items: start }
  .outcome { position: sticky; top: 1rem; display: grid; gap: 1rem }
  .pinned { position: static; margin: 0; padding: 1.25rem; box-shadow: none }
}
@media (height < 30rem) { .pinned { position: static } }
