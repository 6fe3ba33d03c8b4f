@import "stet/look";

/* The build works out the page's colors from this one, which is the lagoon's. */
@palette { color: #0b7f8f }

:root { --radius: 0.75rem }

/* Signing in */
.lobby {
  min-height: 100dvh;
  display: grid;
  grid-template-columns: minmax(0, 24rem);
  place-content: center;
  gap: 1.25rem;
  padding: 1.5rem;
  background: linear-gradient(var(--background) 35%, color-mix(in oklab, var(--primary) 38%, var(--background)));
}
.lobby .brand { display: flex; align-items: center; justify-content: center; gap: 0.5rem; font-size: 1.375rem; font-weight: 600; color: var(--primary-text) }
.lobby h1 { font-size: 1.375rem }
.signed-out { visibility: hidden }
.sign-in-again { width: 26rem; border: 0; background: none; box-shadow: none }
.sign-in-again[open] { display: grid; gap: 1rem }
.sign-in-again > .row { order: -1 }
.sign-in-again::backdrop { background: var(--background) }

/* The frame */
.error-page { padding: 4rem 1.5rem; text-align: center }
.error-page > * { margin-inline: auto }
.shell .brand { color: var(--primary-text) }
.account { height: auto; padding-block: 0.25rem; text-align: start; line-height: 1.2 }
.account small { display: block; color: var(--muted-foreground); font-weight: 400 }
.with-aside { display: grid; grid-template-columns: minmax(0, 1fr); gap: 1.25rem; align-items: start }
@media (min-width: 60rem) { .with-aside { grid-template-columns: minmax(0, 1fr) 23rem } }

@media (max-width: 59.99rem) { .aside-first > :last-child { order: -1 } }
.flow > :is(.card, .with-aside, .concern, .big-countdowns) { margin-top: 1.25rem }
.resort-clock { font-weight: 600; font-variant-numeric: tabular-nums; line-height: 1.2; text-align: end }
.resort-clock small { display: block; font-weight: 400; color: var(--muted-foreground) }

/* The board's heading, which runs from the deep water to the lagoon. */
.lagoon {
  display: grid;
  gap: 1rem;
  padding: 1.25rem 1.5rem 2.25rem;
  border-radius: calc(var(--radius) * 1.5);
  color: white;
  background: url(./waves.svg) bottom / 30rem 1.75rem repeat-x, linear-gradient(110deg, #073b57, #0a6278 55%, #0b7c85);
}
.lagoon :is(h1, p, dt, dd) { color: inherit }
.lagoon :is(p, dt, dd + dd) { color: #d9f3f5 }
.lagoon .stats { margin: 0 }
.lagoon .stats > div { border-color: #ffffff40 }
.lagoon button { background: #fdf3dc; color: #073b57; font-weight: 600 }
.lagoon button:hover { background: white }
.board .reading strong { font-size: 1rem }
.board td { padding-block: 0.625rem }

/* A figure, with a line under it that says what it is. */
.reading { display: grid; line-height: 1.35; font-variant-numeric: tabular-nums }
.reading :is(strong, a) { font-weight: 600 }
.reading small { color: var(--muted-foreground) }
.tone-calm strong { color: var(--primary-text) }
.tone-soon strong { color: var(--warning) }
.tone-over strong { color: var(--muted-foreground); font-weight: 500 }
.tone-broken strong { color: var(--destructive) }
tr:has(.badge.danger) { --row-background: color-mix(in oklab, var(--destructive) 6%, var(--background)) }

/* Broken plans and warnings */
.attention { display: grid; gap: 0.5rem; margin-block: 1.5rem; border: 0; padding: 0 }
.attention > * { margin-block: 0 }
.attention h2 { display: flex; align-items: center; gap: 0.5rem }
.concern { display: flex; flex-wrap: wrap; gap: 0.5rem 1.5rem; padding: 0.875rem 1rem; border-radius: var(--radius); background: var(--warning-soft) }
.concern.broken { background: var(--destructive-soft) }
.concern hgroup { flex: 0 0 12rem; min-width: 0; overflow-wrap: anywhere }
.concern h3 a { color: inherit }
.concerns { flex: 1 1 22rem; min-width: 0; display: grid; gap: 0.625rem; align-content: start }
.concerns > * + * { border-top: 1px solid color-mix(in oklab, currentColor 12%, transparent); padding-top: 0.625rem }
.problem strong { color: var(--destructive) }
.unread { display: flex; flex-wrap: wrap; align-items: center; gap: 0.5rem 1rem }
.unread > div { flex: 1 1 16rem }
.unread button { background: var(--card); border: 1px solid var(--border) }
.change { display: flex; flex-direction: column-reverse }
.concern, .concern *, .preview * { margin-block: 0 }
:is(.concern, .preview, tr) .badge.danger, nav .badge { background: var(--destructive-fill); color: var(--destructive-foreground) }
.effects { display: flex; flex-wrap: wrap; align-items: center; gap: 0.125rem 1.25rem; margin: 0.25rem 0 0; padding: 0; list-style: none; font-size: 0.8125rem }
.effects li { margin: 0 }

/* One party */
.note { white-space: pre-wrap; overflow-wrap: anywhere; border-inline-start: 3px solid var(--border); padding-inline-start: 0.75rem }
.big-countdowns { display: grid; grid-template-columns: repeat(auto-fit, minmax(min(16rem, 100%), 1fr)); gap: 1.25rem }
.big-countdown { border: 0; background: var(--secondary) }
.big-countdown h2 { display: flex; align-items: center; gap: 0.5rem; font-size: 1rem; font-weight: 500 }
.big-countdown strong { font-size: clamp(2rem, 4.5vw, 3rem); letter-spacing: -0.02em }
.big-countdown small { font-size: 1rem }
.big-countdown.tone-calm { background: var(--selected) }
.big-countdown.tone-soon { background: var(--warning-soft) }
.big-countdown.tone-broken { background: var(--destructive-soft) }

.choices li { flex-wrap: wrap; align-items: center }
.choices li > div { flex: 1 1 16rem }
.choices .badge { align-self: center }
.choices .clash { color: var(--warning); font-weight: 600 }
.list small { white-space: normal }
.list:empty { display: none }

/* The way home runs down a phone, and across anything wider. */
.journey { display: grid; margin: 0; padding: 0; list-style: none }
.journey li { position: relative; display: flex; gap: 0.75rem; margin: 0; padding-bottom: 1rem }
.journey li > div { display: grid; align-content: start; line-height: 1.35 }
.journey strong { font-size: 1.5rem; font-weight: 600; font-variant-numeric: tabular-nums }
.journey small { color: var(--muted-foreground) }
.journey .stop { flex: none; display: grid; place-items: center; width: 2.5rem; height: 2.5rem; border-radius: 50%; background: var(--selected); color: var(--primary-text) }
.journey .passed .stop { background: var(--primary); color: var(--primary-foreground) }
.journey li:not(:last-child)::after { content: ""; position: absolute; inset: 2.75rem auto 0.25rem 1.2rem; border-left: 2px dotted var(--ring) }
@media (min-width: 48rem) {
  .journey { grid-template-columns: repeat(5, 1fr) }
  .journey li { flex-direction: column; padding: 0 0.75rem 0 0 }
  .journey li:not(:last-child)::after { inset: 1.2rem 0.5rem auto 3rem; border-left: 0; border-top: 2px dotted var(--ring) }
}

/* One day's seaplanes */
.day-picker { flex-wrap: nowrap; --gap: 0.25rem }
.day-picker input { width: auto }
.takeoff { flex: 0 0 3.75rem; font-size: 1.25rem; font-variant-numeric: tabular-nums }
.canceled .takeoff { text-decoration: line-through; color: var(--muted-foreground) }
.aboard { display: flex; flex-wrap: wrap; gap: 0.25rem }
.aboard .badge { max-width: 100%; height: auto; margin-top: 0.25rem; white-space: normal; text-decoration: none }
.service-buttons { display: flex; justify-content: end; gap: 0.25rem }
.service-buttons button { margin: 0 }

/* Boats */
.boats li { flex-wrap: wrap; align-items: center }
.boats li > div:first-child { flex: 1 1 16rem; min-width: 0 }
.boat-buttons { flex: none; --gap: 0.5rem }
.boat-title { display: flex; flex-wrap: wrap; align-items: center; gap: 0 0.75rem; margin: 0; overflow-wrap: anywhere }
.boat-title strong { font-weight: 600; font-variant-numeric: tabular-nums }

/* Forms */
dialog:has(> form) { width: min(34rem, 100vw - 2rem); white-space: normal; text-align: start }
.fields { display: flex; flex-wrap: wrap; gap: 0.75rem }
.fields > * { flex: 1 1 8.5rem; min-width: 0 }
.labeled { display: grid; gap: 0.375rem }
.weekdays { display: flex; flex-wrap: wrap; gap: 0.25rem 0.9rem }
.preview { display: grid; gap: 0.5rem; max-height: 20rem; overflow: auto; padding: 0.75rem 1rem; border-radius: var(--radius); background: var(--selected) }
.preview.whole { max-height: none }
.preview.whole, .move-others, .not-moving { overflow-wrap: anywhere }
.not-moving * { margin-block: 0 }
.preview .effects { display: grid }
.preview.hurts { background: var(--warning-soft) }
.margin { color: var(--muted-foreground) }
.margin strong { display: block; font-size: 1.5rem; font-weight: 600; color: var(--foreground) }

/* A party's screen prints as a sheet for the guests, with only the times that don't run down. */
@media print {
  .staff-only, .big-countdowns, .note, hgroup .badge, .account { display: none }
}

/* People */
.people li { flex-wrap: wrap; align-items: center; gap: 0.75rem }
.people .badge { align-self: center }
.duties { display: grid; gap: 0.5rem; font-size: 0.875rem }
.duties dt { font-weight: 600 }
.duties dd { margin: 0; color: var(--muted-foreground) }
.password-form { max-width: 26rem }
