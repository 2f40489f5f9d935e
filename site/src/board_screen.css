.board :global(table) { table-layout: fixed; min-width: 62rem }
.board :global(td) { padding: 3px; height: 1px }
.board :global(td:first-child) { padding-inline: 0 .75rem; white-space: normal }
.officer { display: block; font-weight: 550 }
.day { padding: .5rem .6rem; text-align: start }
.day small { display: block; font-weight: 400; color: var(--muted-foreground) }
.day[aria-current] { color: var(--primary-text); box-shadow: inset 0 -2px var(--primary) }

/* The days' headings stay in view in a long roster. It leaves room for the page buttons and the
   margin below them, or scrolling to those would push the headings behind the top bar. */
@media screen and (height > 40rem) and (width > 52rem) {
  .board { max-height: calc(100dvh - var(--look-bars) - 7rem) }
}

/* From this width on, the whole week fits without scrolling sideways. */
@media screen and (width >= 64rem) {
  .board :global(table) { min-width: 0 }
}
