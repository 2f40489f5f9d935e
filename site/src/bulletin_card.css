.bulletin { display: grid; gap: .6rem; container-type: inline-size }
.bulletin.unseen { border-color: var(--changed); box-shadow: inset 3px 0 var(--changed) }
header { display: flex; align-items: start; justify-content: space-between; gap: 1rem; margin: 0 }
h3 { margin: 0; overflow-wrap: anywhere }
ul { margin: 0; padding: 0; list-style: none }
li { display: grid; grid-template-columns: 6rem 1fr auto 5.5rem; align-items: center; gap: .25rem .75rem; margin: 0; padding-block: .5rem; border-top: 1px solid var(--border) }
.price { text-align: end }
.link { margin: 0; justify-self: start }

@container (width < 46rem) {
  li { grid-template-columns: 1fr auto }
  li > :global(*) { grid-column: 1 / -1 }
  li > strong { grid-area: 1 / 1 }
  li > .price { grid-area: 1 / 2 }
}
