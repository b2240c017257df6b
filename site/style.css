@import "stet/look";

@palette { color: #0b4fb3; gray: cool }

/* The page is read in full sun, so its text is large and dark, and its edges are firm. */
:root {
  --font-size: 17px;
  --radius: 0.6rem;
  --ink: #101c2c;
  --steel: #44546a;
  --edge: #b3bfce;
  --sky: #f1f4f8;
  --blue: #0b4fb3;
  --go: #0a6b35;
  --wait: #ffd23f;
  --stop: #b3170f;
  --glove: 4rem; /* The height of a control that's pressed on the roof. */
}
.page { min-height: 100dvh; background: var(--sky); --muted-foreground: #3d4b5e }
h1, h2, h3, p, dt, dd { margin: 0; overflow-wrap: anywhere }
h1 { font-size: 1.75rem; font-weight: 750 }
main > h1 { margin-bottom: 1rem }
h2 { font-size: 1.2rem; font-weight: 700 }
.card { border: 1px solid var(--edge); background: white }

/* The frame. Its header scrolls away, to leave the top of a phone for the gauge. */
.shell > header { position: relative; background: white }
.shell > header nav a { font-weight: 600 }
@media (width < 40rem) { .shell > header nav a { min-height: var(--glove); font-size: 0.9rem } }
.account { display: flex; align-items: center; gap: 0.6rem; min-height: 3rem; margin-inline-start: auto; color: inherit; text-align: end; text-decoration: none; line-height: 1.2 }
.account small { display: block }

/* Controls */
:is(main, dialog) :is(button, .button, input:where(:not([type=radio], [type=checkbox])), select) {
  min-height: 3rem;
  font-size: inherit;
}
:where(main, dialog) :where(button, .button):where(:not(.primary, .danger, .ghost, .plain, [role], table *)) {
  border: 1px solid var(--steel);
  background: white;
}
:is(main, dialog) :is(button, .button).large, .confirm-buttons button {
  min-height: var(--glove);
  padding-inline: 1.4rem;
  font-size: 1.2rem;
  font-weight: 700;
}
.empty { padding: 2rem 1rem; border: 2px dashed var(--edge); border-radius: 0.8rem }
.short-form { max-width: 38rem }
.field-row { display: grid; grid-template-columns: repeat(auto-fit, minmax(8rem, 1fr)); gap: 1rem }

/* Layout */
.two-columns { display: grid; grid-template-columns: minmax(0, 1fr); gap: 1.25rem; align-items: start }
@media (width >= 56rem) {
  .two-columns { grid-template-columns: minmax(0, 6fr) minmax(0, 5fr) }
}

/* A tile is a card that's all one link. */
.tiles { display: grid; grid-template-columns: repeat(auto-fill, minmax(min(19rem, 100%), 1fr)); gap: 1rem }
.tile { display: grid; align-content: start; gap: 0.55rem; padding: 1rem; overflow: hidden; border: 2px solid var(--edge); border-radius: 0.8rem; background: white; color: var(--ink); text-decoration: none }
.tile:hover { border-color: var(--blue) }
.tile-top { display: flex; flex-wrap: wrap; align-items: baseline; justify-content: space-between; gap: 0 0.75rem }
.tile-top > :first-child { font-size: 1.4rem; font-weight: 750 }

.figures { display: flex; justify-content: space-between; gap: 0.5rem }
.figures dt { display: flex; align-items: center; gap: 0.35rem; color: var(--muted-foreground); font-size: min(0.95rem, 3.9vw) }
.figures dd { font-size: clamp(1.25rem, 5.5vw, 1.7rem); font-weight: 750; font-variant-numeric: tabular-nums; line-height: 1.2 }
.figures:has(> :nth-child(4)) { flex-wrap: wrap; gap: 0.25rem 0.4rem }
.figures:has(> :nth-child(4)) dt { gap: 0.2rem; font-size: min(0.9rem, 3.3vw) }
.figures:has(> :nth-child(4)) dd { font-size: clamp(1rem, 4.6vw, 1.45rem) }
.too-much, .too-much dt { color: var(--stop) }

/* These go with a request's stage. Its words always say the same thing. */
.tone-go { background: var(--go); color: white }
.tone-signed { background: var(--blue); color: white }
.tone-wait { background: var(--wait); color: var(--ink) }
.tone-stop { background: var(--stop); color: white }
.tone-closed { background: #d9e0e9; color: var(--ink) }
.form-error { scroll-margin-bottom: 5rem } /* so that it stops clear of a phone's navigation */
.notice { padding: 0.75rem 1rem; border-radius: var(--radius); font-weight: 600 }
.verdict, .badge { print-color-adjust: exact }

/* Signing in */
.lobby { padding: clamp(1.5rem, 10vh, 6rem) 1rem }
.sign-in { width: 100%; max-width: 26rem; margin-inline: auto }
.sign-in > svg { width: 3.5rem; height: 3.5rem; padding: 0.6rem; border-radius: 0.9rem; background: var(--blue); color: white }
.sign-in .primary { width: 100% }
.signed-out { visibility: hidden }
.sign-in-again { width: 26rem; border: 0; background: none; box-shadow: none }
.sign-in-again[open] { display: grid; gap: 1rem }
.sign-in-again > .row { order: -1 }
.sign-in-again::backdrop { background: var(--background) }
fieldset[name=code] { display: contents }
