/* The history comes last on a phone, and goes under the drawings on a wider screen. */
@media (width >= 56rem) {
  .two-columns { grid-template-rows: auto 1fr }
  .sign-off { grid-area: 1 / 2 / 3 }
}
