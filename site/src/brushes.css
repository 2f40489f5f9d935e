.or-paint { margin-inline: .25rem }
.patterns { width: 42rem }
.pattern-row { display: flex; flex-wrap: wrap; gap: .5rem }
.pattern-row > div { flex: 1 1 7.5rem; min-width: 0 }
.pattern-row input { width: 100% }
