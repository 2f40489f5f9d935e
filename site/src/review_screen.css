.through { display: flex; align-items: center; gap: .6rem; white-space: nowrap }
.problems ul { margin: .35rem 0 0; padding-inline-start: 1.1rem }
.problems a { color: inherit; font-weight: 600 }
.decision { display: flex; flex-flow: row wrap; align-items: end; gap: .5rem; max-width: none }
.decision > :global(:first-child) { flex: 1 1 22rem }
.decision > button { align-self: end }
