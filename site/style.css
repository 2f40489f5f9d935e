@import "stet/look";

@palette { color: #1e4b9c; gray: cool }

.me { display: flex; align-items: center; gap: .5rem; color: inherit; text-decoration: none }
.brand { white-space: nowrap }

/* A supervisor's links, up to seven, need the room on a tablet or a phone. */
@media (width < 76rem) { .me .name { display: none } }
@media (48rem <= width < 64rem) { .shell > header nav svg { display: none } }
@media (64rem <= width < 68rem) { .shell > header nav:has(> :nth-child(7)) svg { display: none } }
@media (48rem < width < 56rem) { .shell > header:has(nav > :nth-child(7)) .brand { display: none } }
@media (width < 26rem) { .shell > header nav a { flex: auto; padding-inline: 0 } }

.stats { margin-bottom: .75rem }
.short-form { max-width: 28rem }
.pair { display: grid; grid-template-columns: 1fr 1fr; gap: 1rem }

.sign-in { width: 100%; max-width: 24rem; margin: 8vh auto 0 }
.sign-in hgroup { text-align: center }
.sign-in hgroup svg { width: 2.75rem; height: 2.75rem; margin-inline: auto; color: var(--primary-text) }
.signed-out { visibility: hidden }
.sign-in-again { width: 26rem; border: 0; background: none; box-shadow: none }
.sign-in-again[open] { display: grid; gap: 1rem }
.sign-in-again > .row { order: -1 }
.sign-in-again::backdrop { background: var(--background) }

/* A shift's color goes by when it starts, and is the same on every screen. */
.morning { --shift: oklch(.62 .13 195) }
.daytime { --shift: oklch(.62 .14 145) }
.evening { --shift: oklch(.6 .16 255) }
.night { --shift: oklch(.5 .19 305) }
.morning, .daytime, .evening, .night {
  --shift-fill: light-dark(
    color-mix(in oklab, var(--shift) 15%, var(--background)),
    color-mix(in oklab, var(--shift) 26%, var(--background))
  );
}
.booked { --shift: var(--muted-foreground); --shift-fill: var(--muted) }
:root { --changed: light-dark(#a85a00, #f5b04c); --changed-fill: light-dark(#fff3dc, #3b2a0e) }
.hours { font-variant-numeric: tabular-nums; white-space: nowrap }
.earned { color: var(--changed); font-weight: 600; white-space: nowrap }

/* A post can be one word that's wider than a phone. Menus and tooltips show posts too. */
.has-post, .floating-panel { white-space: normal; overflow-wrap: anywhere }

/* A row of buttons, one of which is pressed. */
.choices { display: flex; flex-wrap: wrap; align-items: center; gap: .375rem }
.choices > [aria-pressed] { color: var(--foreground); background: var(--shift-fill, var(--muted)) }
.choices > [aria-pressed=true] { box-shadow: inset 0 0 0 2px var(--shift, var(--foreground)) }

/* A small button's fill alone would pass for a badge's. */
.outlined { border: 1px solid var(--muted-foreground) }
.outlined + .outlined { margin-inline-start: .5rem }
