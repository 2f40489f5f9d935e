.before-and-after { display: inline-flex; flex-wrap: wrap; align-items: center; gap: .25rem .4rem }
.before-and-after > [role=img] { display: flex; color: var(--muted-foreground) }
.shift-chip {
  padding: .15rem .5rem; border-radius: 5px; font-weight: 550; font-variant-numeric: tabular-nums;
  color: var(--foreground); background: var(--shift-fill, var(--muted));
}
.shift-chip.was { font-weight: 400; color: var(--muted-foreground); background: none; box-shadow: inset 0 0 0 1px var(--border) }
.ends { flex-basis: 100%; font-weight: 550; color: var(--changed) }
.to-work { font-weight: 600; font-variant-numeric: tabular-nums }
.time-off { font-size: .75rem; font-variant-numeric: tabular-nums; color: var(--muted-foreground) }
