.scale { display: grid; grid-template-columns: max-content 1fr max-content max-content; gap: 1rem; padding: 0 }
.scale li { display: grid; grid-column: 1 / -1; grid-template-columns: subgrid; align-items: center; margin: 0 }
.scale strong { text-align: end; font-variant-numeric: tabular-nums }
.track { height: 1.25rem; border-radius: 4px; background: var(--muted) }
.bar { display: block; height: 100%; border-radius: inherit; background: var(--primary) }
.waiting { margin-top: 1.5rem; border-color: var(--changed); box-shadow: inset 3px 0 var(--changed) }
.waiting > :global(*) { margin-block: 0 }
.explanation { display: grid; gap: .75rem; padding: 0; list-style: none }

@media (width < 40rem) {
  .scale { grid-template-columns: max-content 1fr max-content }
  .scale small { grid-column: 2 / -1 }
}
