@import "stet/look";

/* A tiger's orange, on the warm grays of a paper register. */
@palette { color: #c2570c; gray: warm }

:root { --font-heading: Georgia, "Noto Serif", serif; --brass: #fbeecb; --brass-edge: #d9b36a; --on-brass: #684708 }
@media screen and (prefers-color-scheme: dark) {
  :root { --brass: #3d2f12; --brass-edge: #7a5d24; --on-brass: #f3d99c }
}

.tight { --gap: 0.375rem }
.short-form { max-width: 28rem }

/* An officer who is a guide has seven links. Where the bar can't hold them beside a name, they get a row of their own. */
@media (min-width: 48.01rem) {
  .shell > header .wide-only { max-width: 10rem; overflow: hidden; text-overflow: ellipsis }
}
@media (min-width: 48.01rem) and (max-width: 75rem) {
  .shell > header { flex-wrap: wrap; height: auto; padding-block: 0.5rem; row-gap: 0.25rem }
  .shell > header > .row { margin-inline-start: auto }
  .shell > header > nav { order: 1; flex: 1 0 100% }
}

/* A guide's number is drawn as the brass token that they wear. */
.guide-name { display: inline-flex; align-items: center; gap: 0.5rem; font-weight: 600 }
.guide-link { color: inherit; text-decoration: none }
.guide-link:hover { color: var(--primary-text) }
h1 .token { width: 2.75rem; height: 2.75rem; font: 600 1.125rem var(--font-sans) }
.token {
  display: inline-grid; place-items: center; flex: none; width: 1.75rem; height: 1.75rem;
  border: 1px solid var(--brass-edge); border-radius: 50%;
  background: var(--brass); color: var(--on-brass);
  font-size: 0.75rem; font-variant-numeric: tabular-nums;
}

/* The line. */
@media (min-width: 56rem) {
  .line-panels { grid-template-rows: auto 1fr }
  .line { grid-row: span 2 }
}
.line { padding: 0; overflow: hidden }
.line ol { margin: 0; padding: 0; list-style: none }
.line li { margin: 0 }
.line li + li { border-top: 1px solid var(--border) }
.line h2 { margin: 0; padding: 0.5rem 1rem; background: var(--secondary); color: var(--muted-foreground); font: 600 0.75rem var(--font-sans) }
.place { display: grid; grid-template-columns: 2.5rem auto 1fr; align-items: center; gap: 0 0.5rem; padding: 0.5rem 1rem }
.place.own { background: var(--selected); box-shadow: inset 4px 0 var(--primary) }
.place small { display: block; margin: -0.25rem 0 0 2.25rem; color: var(--muted-foreground) }
.position { color: var(--muted-foreground); font-variant-numeric: tabular-nums }
.notes { justify-content: end }
@media (max-width: 36rem) {
  .place { grid-template-columns: 2.25rem 1fr }
  .notes { grid-column: 2; justify-content: start; margin-inline-start: 2.25rem }
}
.line-panels .stats { grid-template-columns: repeat(3, 1fr); column-gap: 1rem }
.how { --gap: 0.5rem; background: var(--muted) }

/* The stripes fade out under the text. */
.banner {
  display: grid; gap: 0.25rem; padding: 1.75rem 1.5rem; border: 0; border-radius: var(--radius); color: #fff;
  background:
    linear-gradient(90deg, #a84705 70%, transparent),
    repeating-linear-gradient(110deg, #d9730d 0 1.25rem, #2b1605 1.3rem 1.7rem, #d9730d 1.75rem 2.5rem, #2b1605 2.55rem 2.7rem, #d9730d 2.75rem);
}
.banner > * { max-width: 80%; margin: 0 }
.banner h2 { font-size: 1.875rem; line-height: 1.15 }

/* A day's drives. */
.panels { display: grid; grid-template-columns: repeat(auto-fit, minmax(min(19rem, 100%), 1fr)); gap: 1.25rem; align-items: start }
h2 svg { color: var(--primary-text) }
.day-picker { flex-wrap: nowrap }
.day-picker input { width: auto }
.booking { background: var(--muted) }
.booking .segmented { display: flex; width: 100% }
.booking .segmented > * { flex: 1 }
.preview { display: grid; align-content: center; gap: 0.25rem; min-height: 5.25rem; padding: 0.75rem 1rem; border: 1px dashed var(--brass-edge); border-radius: var(--radius); background: var(--card) }
.preview small { margin-inline-end: 0.375rem }
.drives, .passed { margin: 0; padding: 0; list-style: none }
.drive { padding-block: 0.625rem; border-top: 1px solid var(--border) }
.drive > .row { --gap: 0.375rem }
.drive details { margin-inline-start: 2.25rem }
:is(.drive, .preview) details { padding: 0; border: 0; color: var(--muted-foreground); font-size: 0.8125rem }
:is(.drive, .preview) summary { min-height: 0; padding-block: 0.125rem; font-weight: 400; overflow-wrap: anywhere }
.drive.ended .guide-name > :last-child { color: var(--muted-foreground); text-decoration: line-through }
.party { color: var(--foreground) }
.passed li, .history { margin-top: 0.25rem }

/* A guide's record. */
.two-panels { display: grid; grid-template-columns: minmax(0, 1fr); gap: 1.25rem; align-items: start }
@media (min-width: 56rem) { .two-panels { grid-template-columns: minmax(0, 2fr) minmax(0, 3fr) } }
.went-ahead { margin: 0; padding: 0; list-style: none }
.went-ahead li { padding-block: 0.625rem; border-top: 1px solid var(--border) }
.went-ahead .end { color: var(--muted-foreground); font-size: 0.8125rem }
.went-ahead p { margin-inline-start: 2.25rem }
.coming .ended strong { color: var(--muted-foreground); text-decoration: line-through }

/* The register. */
.turn { display: block; min-width: 6.5rem; padding: 0.25rem 0.5rem; border: 1px solid transparent; border-radius: 0.375rem; color: var(--muted-foreground); font-size: 0.8125rem; text-decoration: none }
.turn small { display: inline; color: inherit }
@media (max-width: 36rem) {
  .turn { min-width: 0 }
  .turn small { display: block }
  .pin-first .guide-name { width: 7.5rem; white-space: normal; line-height: 1.2 }
}
.turn.open { border: 1px dashed var(--border) }
.turn.missed { background: var(--secondary) }
.turn.driven { background: var(--success-soft); color: var(--success) }
.turn.by-name { background: var(--selected); color: var(--primary-text) }

/* Pay. */
.allowance-part { display: block; color: var(--muted-foreground); white-space: normal }
.grand-total { max-width: none; text-align: end }
@media screen {
  .pay-sheet a .guide-name > :last-child { text-decoration: underline; text-decoration-color: var(--brass-edge); text-underline-offset: 0.2em }
}
.grand-total strong { margin-inline-start: 0.5rem; font-size: 1.25rem; font-variant-numeric: tabular-nums }

/* The last column is for signatures. */
@media screen { .pay-sheet :is(th, td):last-child { display: none } }
@media print {
  .screen-only, .shell:has(.grand-total) > header { display: none }
  .pay-sheet td { height: 2.75rem; border-bottom: 1px solid #777 }
  .pay-sheet :is(th, td):last-child { width: 28%; padding-inline-start: 1.5rem }
  .pay-sheet td:first-child { white-space: normal }
  .pay-sheet tr { break-inside: avoid }
  .pay-sheet + .grand-total { padding-inline-end: 29%; break-before: avoid }
}

/* Signing in. */
.doorway { max-width: 28rem; padding-top: 12vh }
.masthead { text-align: center }
.masthead .brand { display: grid; justify-items: center; color: var(--foreground); font: 700 2rem var(--font-heading) }
.masthead .brand svg { width: 3.5rem; height: 3.5rem }
.sign-in { width: 100%; max-width: 24rem; margin-inline: auto }
.signed-out { visibility: hidden }
.sign-in-again { width: 26rem; border: 0; background: none; box-shadow: none }
.sign-in-again[open] { display: grid; gap: 1rem }
.sign-in-again > .sign-in { order: 1 }
.sign-in-again::backdrop { background: var(--background) }
fieldset[name=code] { display: contents }
