@import "stet/look";

/* The build works out the page's colors from this one, which is a greengrocer's. */
@palette { color: #1f6b45; gray: warm }

.me { display: flex; align-items: center; gap: 0.5rem; color: inherit; text-decoration: none }
.two-lines { display: grid }
.two-lines small { color: var(--muted-foreground); font-weight: 400 }
.cards, .round-section { display: grid; align-content: start; gap: 0.75rem; padding-top: 0; border: 0 }
:is(.cards, .round-section) > * { margin-block: 0 }
:is(.about, .step, .replaced, .timeline li, .shelf-now div) > p { margin-bottom: 0 }
h2 > .badge { margin-inline-start: 0.5rem; vertical-align: 0.12em }
.short-form { max-width: 26rem }

/* Signing in */
.entrance {
  display: grid;
  grid-template-columns: repeat(auto-fit, minmax(min(20rem, 100%), 1fr));
  place-content: center;
  align-items: center;
  gap: 2rem 4rem;
  max-width: 58rem;
  min-height: 90dvh;
  margin-inline: auto;
  padding: 1.5rem;
}
.pitch { font-size: 1.1rem }
.pitch .name { color: var(--primary-text); font-size: 2.1rem; font-weight: 700; letter-spacing: -0.02em; line-height: 1.1 }
.pitch .name svg { display: block; width: 2.75rem; height: 2.75rem; margin-bottom: 0.75rem }
.pitch dl { display: grid; grid-template-columns: 1fr auto; align-items: end; gap: 1rem; margin-top: 1.75rem }
.pitch dt { padding-bottom: 0.25rem; color: var(--foreground); font-size: 1rem; font-weight: 600 }
.pitch dd { margin: 0 }
.sign-in { width: 100% }
.signed-out { visibility: hidden }
.sign-in-again { width: 26rem; border: 0; background: none; box-shadow: none }
.sign-in-again[open] { display: grid; gap: 1rem }
.sign-in-again > .row { order: -1 }
.sign-in-again::backdrop { background: var(--background) }

/* A shelf label is a paper tag, and a register is its display. They look the same in dark mode. */
.price {
  display: inline-block;
  min-width: 4.4em;
  padding: 0.2em 0.5em;
  font-weight: 700;
  font-variant-numeric: tabular-nums;
  line-height: 1.35;
  text-align: center;
  white-space: nowrap;
}
.price-label {
  border-radius: 2px;
  background: #ffe15c;
  box-shadow: inset 0 -0.22em #e0b81c;
  color: #2b2300;
}
.price-register {
  border-radius: 0.35em;
  background: #14231c;
  box-shadow: inset 0 0 0 1.5px #44584e;
  color: #8af5b9;
  font-family: ui-monospace, Menlo, Consolas, monospace;
}

.pair { display: flex; flex: none; gap: 0.4rem }
.pair > div { display: grid; justify-items: center }
.pair small { color: var(--muted-foreground); font-size: 0.7rem; text-transform: capitalize }

.progress { display: flex; align-items: center; gap: 0.6rem; white-space: nowrap }
.progress svg { width: 9rem; height: 0.5rem; border-radius: 1rem; background: var(--border) }
.part-done { fill: var(--success) }
.part-overcharging { fill: var(--destructive) }
.part-late { fill: #e0a81c }

.note { color: var(--muted-foreground); font-style: italic; overflow-wrap: anywhere }
.next-step::first-letter { text-transform: uppercase }

/* A product */
.latest-price { margin-inline-start: 0.25em; color: var(--primary-text) }
.with-history { display: grid; grid-template-columns: minmax(0, 1fr) 18rem; gap: 2.5rem }
.timeline { margin: 0; padding: 0; list-style: none }
.timeline li { position: relative; margin: 0 0 0 0.3rem; padding: 0 0 1rem 1.1rem; border-inline-start: 2px solid var(--border) }
.timeline li:last-child { border-color: transparent }
.timeline li::before {
  content: "";
  position: absolute;
  inset: 0.3rem auto auto -6px;
  width: 10px;
  height: 10px;
  border-radius: 50%;
  background: var(--input);
}
.timeline li:first-child::before { background: var(--primary) }
.timeline small { color: var(--muted-foreground) }
.price-list { min-height: 14rem; max-height: 55vh; font-family: ui-monospace, Menlo, Consolas, monospace }
.changed { display: grid; gap: 0.5rem }
.changed h2 { margin: 0; font-size: 1rem }
.changed ul { max-height: 40dvh; margin: 0; overflow: auto; overflow-wrap: anywhere }
.preview { display: grid; padding: 0.6rem 0.75rem; border-radius: var(--radius); background: var(--muted) }
@media (width < 60rem) {
  .with-history { grid-template-columns: minmax(0, 1fr) }
}

/* The board */
.getting-started { display: grid; gap: 0.75rem; max-width: 36rem; padding-inline-start: 2.5rem }
.all-clear { display: flex; align-items: center; gap: 0.5rem; color: var(--muted-foreground) }
.all-clear svg { color: var(--success) }
.standing {
  --tone: var(--warning);
  overflow: hidden;
  border: 1px solid color-mix(in srgb, var(--tone) 45%, var(--border));
  border-radius: calc(var(--radius) * 1.5);
  background: var(--card);
}
.standing-overcharging { --tone: var(--destructive) }
.standing > .row { padding: 0.6rem 1rem; background: color-mix(in srgb, var(--tone) 8%, transparent) }
.standing h3 { margin-inline-end: auto; font-size: 1.1rem }
.standing h3 a, .calm a { color: inherit; font-weight: 600; text-decoration: none }
:is(.standing h3, .calm) a:hover { text-decoration: underline }
.standing ul { margin: 0; padding: 0; list-style: none }
.standing li {
  display: grid;
  grid-template-columns: 2fr 10rem 1.2fr 1.2fr;
  align-items: center;
  gap: 0.25rem 1.5rem;
  margin: 0;
  padding: 0.5rem 1rem 0.7rem;
  border-top: 1px solid var(--border);
  overflow-wrap: anywhere;
}
.more { display: block; padding: 0.6rem 1rem; border-top: 1px solid var(--border) }
@media (width < 52rem) {
  .standing li { grid-template-columns: 1fr auto; column-gap: 0.75rem }
}

/* A store */
.store-tabs { display: flex; padding: 3px; border-radius: calc(var(--radius) + 3px); background: var(--muted) }
.store-tabs a { padding: 0.45rem 0.9rem; border-radius: var(--radius); color: inherit; font-weight: 500; text-decoration: none }
.store-tabs [aria-current] { background: var(--card); box-shadow: 0 0 0 1px var(--border) }
.shelf-now { gap: 1.5rem; margin-bottom: 2rem }
.shelf-now .price { font-size: 1.6rem }
.marked { align-items: center }
.marked p { margin: 0 }
.entries li { align-items: center }
.entries .pair { flex-direction: row }

/* The rounds that a checklist offers */
.offers { display: grid; grid-template-columns: repeat(3, minmax(0, 1fr)); gap: 0.75rem; margin: 0; padding: 0; list-style: none }
.offers li {
  display: flex;
  flex-wrap: wrap;
  align-content: space-between;
  align-items: center;
  gap: 0.5rem;
  margin: 0;
  padding: 0.75rem;
  border: 1px solid var(--border);
  border-radius: calc(var(--radius) * 1.5);
  background: var(--card);
}
.offers p { flex: 1 0 100%; margin: 0; font-weight: 600 }
.offers select { flex: 1 1 0; min-width: 0 }
.offers small { flex-basis: 100% }
.offers button, .offers select { min-height: 2.75rem }
.open-rounds li { align-items: center }
.open-rounds a, .in-round { font-weight: 600 }
.offers .count { margin-inline-start: 0.25rem; font-size: 1.35rem; font-variant-numeric: tabular-nums }
@media (width < 52rem) {
  .offers { grid-template-columns: minmax(0, 1fr); gap: 0.5rem }
  .offers li { padding: 0.5rem 0.75rem }
  .offers li:not(:has(select)) p { flex: 1 1 auto }
}

/* A store's checklist */
.list-top { justify-content: space-between }
.list-top input { width: 21rem; max-width: 100% }
/* Margins part the lines, since a grid would put gaps round the boxes that stand for undrawn ones. */
.cards > .lines { margin-bottom: -0.75rem }
.line {
  display: grid;
  grid-template-columns: 1fr 15rem 15rem;
  gap: 0.75rem;
  margin-bottom: 0.75rem;
  padding: 0.75rem;
  border: 1px solid var(--border);
  border-radius: calc(var(--radius) * 1.5);
  background: var(--card);
}
.line-overcharging { border-color: var(--destructive); box-shadow: 0 0 0 1px var(--destructive) }
.about { display: grid; align-content: start; gap: 0.15rem; padding: 0.25rem 0.5rem; overflow-wrap: anywhere }
.about h3 { margin: 0; font-size: 1.15rem }
.about h3 a { color: inherit; text-decoration-color: var(--border) }
.about .mark { display: flex; align-items: center; gap: 0.35rem; justify-self: start; min-height: 2rem }
.situation { display: flex; flex-wrap: wrap; align-items: center; gap: 0.15rem 0.75rem; margin-top: 0.35rem }
.step {
  display: grid;
  align-content: start;
  gap: 0.6rem;
  padding: 0.75rem;
  border: 1px dashed var(--border);
  border-radius: var(--radius);
}
.step.next { border: 1px solid var(--primary); background: color-mix(in srgb, var(--primary) 8%, transparent) }
.step-title { display: flex; align-items: center; gap: 0.4rem; font-weight: 600 }
.turn { display: flex; color: var(--muted-foreground) }
.next .turn { color: var(--primary-text) }
.step-prices { display: flex; flex-wrap: wrap; align-items: center; gap: 0.3rem }
.step-prices strong { font-size: 1.35rem; font-variant-numeric: tabular-nums }
.step button { min-height: 2.75rem }
.replaced {
  display: grid;
  grid-column: span 2;
  gap: 0.75rem;
  padding: 0.75rem;
  border: 1px solid var(--warning);
  border-radius: var(--radius);
  background: color-mix(in srgb, var(--warning) 10%, transparent);
}
.replaced button:not(.primary) { background: var(--card); box-shadow: 0 0 0 1px var(--input) }
@media (width < 52rem) {
  .line { grid-template-columns: 1fr 1fr; gap: 0.5rem; padding: 0.5rem }
  .line .about { grid-column: span 2 }
  .step { padding: 0.5rem }
  .step-prices { font-size: 0.85rem }
  .step-prices strong { font-size: 1.15rem }
}

/* A round's sheet */
@media screen {
  .round-sheet tbody tr { position: relative; transform: scale(1) } /* Safari needs the transform. */
  .round-sheet td.name { width: 50% }
}
.round-sheet td:is(.aisle, .code, .name) { white-space: normal; overflow-wrap: anywhere }
.round-sheet td.put-up { font-size: 1.15rem }
.round-sheet td.was { color: var(--muted-foreground) }
.round-sheet label { display: flex; margin: 0 }
.round-sheet label::after { content: ""; position: absolute; inset: 0; cursor: pointer } /* The whole row ticks. */
.round-sheet input { width: 1.5rem; height: 1.5rem; margin: 0 }
.round-sheet tr:has(:checked) { --row-background: color-mix(in srgb, var(--primary) 10%, var(--card)) }
.round-sheet .recorded { display: flex; color: var(--success) }
.round-sheet .badge { margin: 0 }
.newer, .over {
  display: inline-block;
  padding: 0 0.4em;
  border: 1px solid var(--warning);
  border-radius: var(--radius);
  background: color-mix(in srgb, var(--warning) 14%, transparent);
}
.newer { white-space: nowrap }
.over { border-color: var(--destructive); background: color-mix(in srgb, var(--destructive) 14%, transparent) }
.finish-bar {
  position: sticky;
  bottom: 0;
  z-index: 2;
  flex-wrap: nowrap;
  padding-block: 0.6rem;
  border-top: 1px solid var(--border);
  background: var(--background);
}
/* On a phone, the team's nav is along the bottom. */
.shell:has(> header > nav) .finish-bar { bottom: max(0px, var(--look-bars) - 3.25rem) }
.finish-bar button { min-width: 6rem; min-height: 2.75rem }
/* The bar may be anywhere below the heading, so a message goes over the heading. */
@media (width < 60rem) {
  .toasts.over-heading { --toasts-inset: 3.25rem auto auto 1rem }
}
.overcharges { max-height: 40dvh; margin: 0; overflow: auto; overflow-wrap: anywhere }
@media screen and (width < 40rem) {
  .round-sheet :is(table, tbody) { display: block }
  .round-sheet thead { display: none }
  .round-sheet tbody tr {
    display: grid;
    grid-template: "done name put-up" "done code was" "done aisle ." / 2.25rem 1fr auto;
    align-items: center;
    gap: 0 0.5rem;
    padding: 0.6rem 0.75rem;
    border-bottom: 1px solid var(--border);
    background: var(--row-background);
  }
  .round-sheet td { width: auto !important; height: auto; padding: 0; border: 0; background: none }
  .round-sheet td.done { grid-area: done }
  .round-sheet td.name { grid-area: name; font-weight: 600 }
  .round-sheet td.put-up { grid-area: put-up }
  .round-sheet td.aisle { grid-area: aisle }
  .round-sheet td.code { grid-area: code }
  .round-sheet td.was { grid-area: was }
  .round-sheet td:is(.aisle, .code, .was) { color: var(--muted-foreground); font-size: 0.875rem }
  .round-sheet td.was::before { content: "was " }
}
@media print {
  .screen-only, .finish-bar, .shell:has(.round-sheet) > header, .shell:has(.round-sheet) ~ .toasts { display: none }
  :root:has(.round-sheet), body:has(.round-sheet), .shell:has(.round-sheet) { background: none }
  .sheet-top h1 { font-size: 15pt }
  .sheet-top a { color: inherit; font-weight: 700; text-decoration: none }
  main:has(.round-sheet) { padding: 0; font-size: 10pt }
  main:has(.round-sheet) > * { margin-block: 0 6pt }
  main:has(.round-sheet) .alert { padding: 0; border: 0; background: none; color: black }
  .round-sheet { border: 0; border-radius: 0; box-shadow: none }
  .round-sheet tr { break-inside: avoid }
  .round-sheet :is(th, td), .round-sheet td:is(.was, .put-up) {
    height: auto;
    padding: 2pt 5pt;
    background: none;
    color: black;
    font-size: 10pt;
    line-height: 13pt;
  }
  .round-sheet td:is(.aisle, .code) { min-width: 7em }
  .round-sheet :is(input, .paper-box, .recorded) {
    display: grid;
    place-content: center;
    width: 11pt;
    height: 11pt;
    min-height: 0;
    border: 1pt solid black;
    border-radius: 0;
    background: none;
    color: black;
    appearance: none;
  }
  .round-sheet .badge { padding: 0; background: none; color: black; line-height: 1 }
  .newer, .over { border-color: black; border-radius: 0; background: none; line-height: 11pt }
}
