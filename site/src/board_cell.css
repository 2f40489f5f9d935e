/* There's room for a change's extra line, so that rows don't jump while a planner paints them. */
.day-button {
  display: flex; flex-direction: column; align-items: stretch; justify-content: center; gap: 1px;
  width: 100%; height: 100%; min-height: 3.9rem; padding: .3rem .5rem;
  border: 1.5px solid transparent; border-radius: 6px; text-align: start; white-space: normal; line-height: 1.25;
  background: var(--shift-fill, transparent); box-shadow: inset 3px 0 var(--shift, transparent);
}
.day-button:hover:enabled { border-color: var(--primary) }
.day-button:disabled { opacity: .55 }
.day-button.changed { border: 1.5px dashed var(--changed) }
.day-button.flagged { border: 1.5px solid var(--destructive) }
.post { overflow: hidden; text-overflow: ellipsis; white-space: nowrap }
.change { display: flex; flex-wrap: wrap; justify-content: space-between; column-gap: .4rem; font-size: .75rem; color: var(--muted-foreground) }
.change b { color: var(--changed) }
.flag { display: flex; align-items: center; gap: .25rem; font-size: .75rem; font-weight: 600; color: var(--destructive) }
.flag.caution { color: var(--changed) }
.flag :global(svg) { width: .85rem; height: .85rem }
