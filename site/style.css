@import "stet/look";

/* The build works out the page's colors from this one. */
@palette { color: #27477f; gray: warm }

:root {
  --font-serif: "Iowan Old Style", "Palatino Linotype", Palatino, Charter, Georgia, serif;
  --font-heading: var(--font-serif);
  --radius: 0.5rem;
}

/* The frame */
.brand { font-family: var(--font-serif); font-size: 1.25rem }
.user-links { flex-wrap: nowrap; justify-content: space-between }
.user-links > a { display: flex; align-items: center; gap: 0.5rem; min-width: 0; color: inherit; text-decoration: none }
.user-links .wide-only { overflow: hidden; text-overflow: ellipsis; white-space: nowrap }
.exercise-name { padding-inline: 0.5rem; font: 600 1rem/1.3 var(--font-serif); overflow-wrap: anywhere }
.exercise-name a { display: block; margin-bottom: 0.25rem; color: var(--muted-foreground); font: 0.8125rem var(--font-sans); text-decoration: none }
.shell nav a { position: relative }
.count { margin-inline-start: auto; padding: 0 0.45rem; border-radius: 1rem; background: var(--primary); color: var(--primary-foreground); font-size: 0.75rem; font-weight: 600 }
@media (width < 48rem) { .count { position: absolute; inset-block-start: 0.125rem; inset-inline-start: 55% } }
.refusal { max-width: 40rem; margin: 4rem auto; padding-inline: 1.25rem }

/* Parts that several screens use */
.cards { display: grid; grid-template-columns: repeat(auto-fill, minmax(min(19rem, 100%), 1fr)); gap: 1rem }
.written { max-width: 46rem; white-space: pre-line; overflow-wrap: anywhere }
blockquote.written { margin: 0; padding-inline-start: 0.75rem; border-inline-start: 2px solid var(--input); color: var(--foreground) }
.eyebrow { color: var(--muted-foreground); font-size: 0.75rem; font-weight: 600; letter-spacing: 0.06em; text-transform: uppercase }
.beside { display: grid; grid-template-columns: repeat(auto-fit, minmax(min(21rem, 100%), 1fr)); gap: 1.5rem; align-items: start }
.badges { display: inline-flex; flex-wrap: wrap; gap: 0.25rem }
.answers { display: inline-flex; flex-wrap: wrap; gap: 0 0.75rem }
.chips { display: flex; flex-wrap: wrap; gap: 0.375rem; margin: 0; padding: 0; list-style: none }
.chips > li { margin: 0; padding: 0.125rem 0.625rem; border-radius: 1rem; background: var(--muted); font-size: 0.875rem; overflow-wrap: anywhere }
.facts { margin-block: 0; display: grid; grid-template-columns: 1fr; gap: 0.375rem }
.facts dt { color: var(--muted-foreground); font-size: 0.875rem }
.facts dd { margin: 0 0 0.625rem }

/* Exercises */
.exercise-card { color: inherit; text-decoration: none; overflow-wrap: anywhere }
.exercise-card:hover { border-color: var(--primary) }
.excerpt { display: -webkit-box; flex: 1; overflow: hidden; -webkit-box-orient: vertical; -webkit-line-clamp: 3 }
.activity a { color: inherit; text-decoration: none }
.activity a:hover { text-decoration: underline }
.stats { margin-block: 1.75rem }
.join { max-width: 22rem; align-items: start }
.brief { margin-bottom: 1.5rem }
.tasks > li { align-items: center }
.list:empty { display: none }
.code { font: 600 1.75rem ui-monospace, monospace; letter-spacing: 0.08em }

/* The class. Its headings wrap, so that the last column stays in sight. */
.students th button { height: auto; padding-block: 0.25rem; text-align: end; white-space: normal }

/* Terms */
.term-tree { max-height: 72dvh; padding: 0.5rem; border: 1px solid var(--border); border-radius: var(--radius); background: var(--card) }
.outline { min-height: 10rem; font-family: ui-monospace, monospace }

/* Inventions */
.title-row { display: flex; align-items: baseline; justify-content: space-between; gap: 1rem; overflow-wrap: anywhere }
.client { --gap: 0.5rem; overflow-wrap: anywhere }
.card-buttons { margin-top: auto }
.caught-by { margin-block: auto 0 }
.name-and-year { display: grid; grid-template-columns: 1fr 6rem; gap: 1rem }
/* The widget would make its list as wide as the field, which would hide the chart under it. */
.feature-picker .floating-panel > * { --anchor-width: min(20rem, 80vw); max-height: min(19rem, var(--available-height)) !important }
.feature-picker { display: grid; gap: 0.375rem }
.feature-picker .field-error { flex-basis: 100% }

/* Claims */
.claims { display: grid; gap: 0.75rem; margin: 0; padding: 0; list-style: none }
.claim-card { position: relative; display: grid; grid-template-columns: auto minmax(0, 1fr); gap: 1rem; margin-block: 0 }
.claim-card > .stack { --gap: 0.5rem }
.claim-card.nested::before { content: ""; position: absolute; inset-block-start: -0.75rem; inset-inline-end: 100%; width: min(2vw, 1.25rem); height: 2.75rem; border: solid var(--input); border-width: 0 0 1px 1px; border-end-start-radius: 0.5rem }
.claim-card:hover { border-color: var(--primary) }
.claim-card .button { position: relative }
.card-link { color: inherit; text-decoration: none }
.card-link::after { content: ""; position: absolute; inset: 0 }
.claim-card.withdrawn { background: none; color: var(--muted-foreground) }
.claim-number { min-width: 1.25rem; color: var(--primary-text); font: 600 1.5rem/1 var(--font-serif) }
.claim-text { font: 1.125rem/1.5 var(--font-serif); overflow-wrap: anywhere }
.claim-form { max-width: none; grid-template-columns: minmax(0, 1fr) }

/* The claim chart */
.verdict, .disclosure { max-width: none; --tone: var(--success); padding: 0.75rem 1rem; border-inline-start: 4px solid var(--tone); border-radius: 0.25rem; background: color-mix(in srgb, var(--tone) 10%, var(--card)); overflow-wrap: anywhere }
.claim-form > .disclosure { margin-block: 0 }
.verdict.anticipated, .disclosure.undisclosed { --tone: var(--destructive) }
.chart-scroll { overflow-x: auto; border: 1px solid var(--border); border-radius: var(--radius); background: var(--card) }
.chart { width: 100%; margin: 0; border-collapse: separate; border-spacing: 0 }
.chart :is(th, td) { min-width: 7.5rem; padding: 0.5rem 0.75rem; border: 0; border-block-end: 1px solid var(--border); border-inline-end: 1px solid var(--border); color: var(--foreground); text-align: start; vertical-align: middle; white-space: normal }
.chart tr > :last-child { border-inline-end: 0 }
.chart tr > :first-child { position: sticky; inset-inline-start: 0; z-index: 1; background: var(--muted); font-weight: 600 }
.chart thead th { background: var(--muted); font-weight: 600; vertical-align: top }
.chart tfoot :is(th, td) { border-block-end: 0; background: var(--muted); font-weight: 600 }
.chart small { display: block; color: var(--muted-foreground); font-size: 0.75rem; font-weight: 400 }
.chart .covered { background: color-mix(in srgb, var(--primary) 12%, var(--card)) }
.chart .covered > span { display: flex; align-items: center; gap: 0.375rem }
.chart .covered svg { flex: none; width: 1rem; color: var(--primary-text) }
.chart :is(.missing, .too-general) { color: var(--muted-foreground) }
.chart :is(thead, tfoot) .has-every-feature { background: color-mix(in srgb, var(--destructive) 16%, var(--card)) }
.rival-chart .chart :is(thead, tfoot) .has-every-feature { background: color-mix(in srgb, var(--success) 16%, var(--card)) }
.rival-chart .outcomes > * { border-block-start: 1px solid var(--border); vertical-align: top }
@media (width < 48rem) { .chart :is(th, td) { min-width: 6rem; padding-inline: 0.5rem; font-size: 0.8125rem } }

/* Rulings */
.chain { display: grid; grid-template-columns: auto minmax(0, 1fr); gap: 0.5rem 1rem; align-items: baseline }
.ruling { --tone: var(--destructive); display: grid; grid-template-columns: minmax(0, 1fr) auto; gap: 1.5rem; align-items: start }
.ruling.allowed { --tone: var(--success) }
.ruling > .stack { --gap: 0.75rem; margin: 0 }
.ruling .address { white-space: normal; overflow-wrap: anywhere }
.ruling .alert { width: fit-content }
.stamp { margin: 0.5rem; padding: 0.25rem 0.875rem; border: 4px double var(--tone); border-radius: 0.375rem; color: var(--tone); font: 700 1.125rem var(--font-serif); letter-spacing: 0.12em; text-transform: uppercase; rotate: -6deg }
.ruling-form { max-width: none }
.grounds { display: grid; grid-template-columns: repeat(auto-fit, minmax(11rem, 1fr)); gap: 0.5rem }
.grounds label { align-items: start; padding: 0.75rem; border: 1px solid var(--border); border-radius: var(--radius); cursor: pointer }
.grounds label:has(:checked) { border-color: var(--primary); background: color-mix(in srgb, var(--primary) 8%, var(--card)) }
.grounds small { display: block }
.together ul { display: grid; grid-template-columns: auto minmax(0, 1fr); gap: 0.75rem 1rem; margin: 0.75rem 0 0; padding-inline-start: 1.5rem }
.together li { display: grid; grid-column: span 2; grid-template-columns: subgrid; align-items: baseline; margin: 0 }
.together h3 { margin: 0; font-size: 1rem; overflow-wrap: anywhere }
.together .claim-text { margin: 0; font-size: 1rem }
@media (width < 40rem) { .stamp { display: none } .ruling { gap: 0 } }

/* History */
.history { display: grid; gap: 1.25rem; margin: 1rem 0 0; padding: 0; list-style: none }
.history > li { position: relative; display: grid; grid-template-columns: auto minmax(0, 1fr); gap: 0.75rem; margin: 0 }
.history > li:not(:last-child)::before { content: ""; position: absolute; inset-block: 2rem -1.25rem; inset-inline-start: 1rem; border-inline-start: 1px solid var(--border) }
.history .stack { --gap: 0.375rem; max-width: 46rem; padding-top: 0.3rem }
.history .headline { font-weight: 600 }
.older { margin-top: 1.25rem }
.event-icon { display: grid; flex: none; place-items: center; width: 2rem; height: 2rem; border-radius: 50%; background: var(--muted) }
.event-icon svg { width: 1rem }

/* Signing in */
.welcome { display: grid; grid-template-columns: repeat(auto-fit, minmax(min(20rem, 100%), 1fr)); gap: 3rem; align-content: center; align-items: center; max-width: 62rem; min-height: 100dvh; margin-inline: auto; padding: 2rem 1.25rem }
.wordmark { display: flex; align-items: center; gap: 0.5rem; color: var(--primary-text); font: 600 1.5rem var(--font-serif) }
.pitch { font: 2.5rem/1.15 var(--font-serif) }
.sign-in { width: 100%; max-width: 24rem; margin-inline: auto }
.signed-out { visibility: hidden }
.sign-in-again { width: 26rem; border: 0; background: none; box-shadow: none }
.sign-in-again[open] { display: grid; gap: 1rem }
.sign-in-again > .row { order: -1 }
.sign-in-again::backdrop { background: var(--background) }
fieldset[name=code] { display: contents }
