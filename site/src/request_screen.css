/* The history comes last on a phone, and goes under the drawings on a wider screen. */
@media (width >= 56rem) {
  .two-columns { grid-template-rows: auto 1fr }
  .sign-off { grid-area: 1 / 2 / 3 }
}
h3 { font-size: 1.1rem; font-weight: 700 }
#approved { padding-top: 1rem; border-top: 2px solid var(--edge) }
