@import "stet/look";

/* The build works out the page's colors from this one, which is the lagoon's. */
@palette { color: #0b7f8f }

:root { --radius: 0.75rem; --font-heading: ui-serif, Georgia, serif }

/* Signing in */
.lobby {
  min-height: 100dvh;
  display: grid;
  grid-template-columns: minmax(0, 24rem);
  place-content: center;
  gap: 1.25rem;
  padding: 1.5rem;
  background: linear-gradient(var(--background) 35%, color-mix(in oklab, var(--primary) 38%, var(--background)));
}
.lobby .brand { display: flex; align-items: center; justify-content: center; gap: 0.5rem; font: 600 1.5rem var(--font-heading); color: var(--primary-text) }
.signed-out { visibility: hidden }
.sign-in-again { width: 26rem; border: 0; background: none; box-shadow: none }
.sign-in-again[open] { display: grid; gap: 1rem }
.sign-in-again > .row { order: -1 }
.sign-in-again::backdrop { background: var(--background) }

/* The frame */
.shell .brand { font-family: var(--font-heading); color: var(--primary-text) }
.account { height: auto; padding-block: 0.25rem; text-align: start; line-height: 1.2 }
.account small { display: block; color: var(--muted-foreground); font-weight: 400 }
.with-aside { display: grid; grid-template-columns: minmax(0, 1fr); gap: 1.25rem; align-items: start }
@media (min-width: 60rem) { .with-aside { grid-template-columns: minmax(0, 1fr) 23rem } }

@media (max-width: 59.99rem) { .aside-first > :last-child { order: -1 } }
.resort-clock { font-weight: 600; font-variant-numeric: tabular-nums; line-height: 1.2; text-align: end }
.resort-clock small { display: block; font-weight: 400; color: var(--muted-foreground) }

/* A figure, with a line under it that says what it is. */
.reading { display: grid; line-height: 1.35; font-variant-numeric: tabular-nums }
.reading :is(strong, a) { font-weight: 600 }
.reading small { color: var(--muted-foreground) }
.tone-calm strong { color: var(--primary-text) }
.tone-soon strong { color: var(--warning) }
.tone-over strong { color: var(--muted-foreground); font-weight: 500 }
.tone-broken strong { color: var(--destructive) }
tr:has(.badge.danger) { --row-background: color-mix(in oklab, var(--destructive) 6%, var(--background)) }

/* Forms */
dialog:has(> form) { width: min(34rem, 100vw - 2rem) }
.fields { display: flex; flex-wrap: wrap; gap: 0.75rem }
.fields > * { flex: 1 1 8.5rem; min-width: 0 }
.labeled { display: grid; gap: 0.375rem }
.weekdays { display: flex; flex-wrap: wrap; gap: 0.25rem 0.9rem }
.margin { color: var(--muted-foreground) }
.margin strong { display: block; font-size: 1.5rem; font-weight: 600; color: var(--foreground) }

/* People */
.duties { display: grid; gap: 0.5rem; font-size: 0.875rem }
.duties dt { font-weight: 600 }
.duties dd { margin: 0; color: var(--muted-foreground) }
.password-form { max-width: 26rem }
