.calendar { display: grid; grid-template-columns: repeat(7, minmax(0, 1fr)); gap: 6px; padding: 0; list-style: none }
.calendar li {
  display: flex; flex-direction: column; align-items: start; min-height: 5.25rem; margin: 0; padding: .45rem .65rem;
  border: 1px solid var(--shift-fill, var(--border)); border-radius: 8px; overflow-wrap: anywhere;
  background: var(--shift-fill, transparent); box-shadow: inset 3px 0 var(--shift, transparent);
}
.calendar time { font-size: .8rem; color: var(--muted-foreground) }
.calendar .beyond { border-style: dashed }
.calendar .past { opacity: .55 }
.calendar [aria-current] { outline: 2px solid var(--primary) }
.calendar [aria-current] time { font-weight: 600; color: var(--primary-text) }
.calendar :is(.ask, .asked) { margin-block: .15rem; font-size: .75rem; text-align: start; white-space: normal }
.calendar .badge { margin-top: auto }

@media (width < 52rem) {
  .calendar { grid-template-columns: 1fr; gap: 4px }
  .calendar li { flex-flow: row wrap; align-items: center; column-gap: .6rem; min-height: 0 }
  .calendar li:nth-child(7n) { margin-bottom: .9rem }
  .calendar time { width: 4.75rem }
  .calendar .badge { margin: 0; margin-inline-start: auto }
}
