@import "stet/look";

@palette { color: #7b3f68; gray: warm }

:root {
  --font-heading: "Iowan Old Style", "Palatino Linotype", Palatino, Georgia, "Liberation Serif", serif;
  --font-size: 16px;
  --radius: 0.75rem;
  --guess: light-dark(#c98a1b, #d9a441);
}

.brand { font-family: var(--font-heading); font-size: 1.2rem }

/* On a tablet, the staff's six links need most of the top bar. */
@media (48rem < width < 72rem) { .for-staff nav svg { display: none } }
@media (48rem < width < 62rem) { .for-staff .brand { display: none } }

.roomy { --gap: 1.5rem }
.roomy > * { --gap: 1rem }
.tight { --gap: 0.35rem }
.columns.start { align-items: start }
.aside { align-content: start; justify-items: start; align-items: start }

h2 { font-family: var(--font-heading); font-size: 1.35rem }
main section:not(.card) { border-top: 0; padding-top: 0 }

.topic { display: flex; align-items: center; gap: 0.5rem }
.topic svg { color: var(--primary-text) }

header.resident { justify-content: start; flex-wrap: nowrap; align-items: center; gap: 1rem }
header.resident .avatar { width: 3.5rem; height: 3.5rem; font-size: 1.25rem }

.eyebrow { font-size: 0.8rem; font-weight: 600; letter-spacing: 0.06em; text-transform: uppercase; color: var(--muted-foreground) }

.cards { display: grid; grid-template-columns: repeat(auto-fill, minmax(min(20rem, 100%), 1fr)); gap: 1rem; padding: 0; list-style: none }
.cards:empty { display: none }
.cards > li { align-content: start }
.cards .button { height: auto; padding-block: 0.25rem; text-align: center }
.person { flex-wrap: nowrap; --gap: 0.75rem }
.person h3 { margin: 0 }
.person > div { min-width: 0 }

/* Wrapping */

/* These hold text that people type, and may break a long word. It isn't set on the whole page, where
   it would let a table's columns shrink to one letter. */
hgroup, .list, .person > div, .cards .button, .words, .interview, .to-ask td, .summary, .line, .round, .closed { overflow-wrap: anywhere }

/* The look would keep these on one line, and cut them off. */
.list small, .cards .button { white-space: normal }

/* A row's buttons go below its text, rather than squeeze it. */
.list li > div { flex: 1 1 14rem }

/* Replies */

.words { font-family: var(--font-heading); font-size: 1.15rem; font-style: italic; color: var(--primary-text); white-space: pre-line }

.tiles { display: grid; grid-template-columns: repeat(auto-fill, minmax(var(--tile-width, 11.5rem), 1fr)); gap: 0.5rem; padding: 0; border: 0 }
.tiles legend { margin-bottom: 0.75rem; padding: 0; font-family: var(--font-heading); font-size: 1.3rem; line-height: 1.25 }
.tiles label { align-items: center; padding: 0.7em 0.9em; border: 1px solid var(--border); border-radius: var(--radius); cursor: pointer }
.tiles input { margin-block: 0 }
.tiles label:hover { border-color: var(--primary) }
.tiles label:has(:checked) { border-color: var(--primary); background: color-mix(in oklab, var(--primary) 12%, var(--card)) }

/* Asking a resident */

.interview { display: grid; gap: 2rem; align-items: start }
@media (min-width: 50rem) { .interview { grid-template-columns: minmax(0, 1fr) 14rem } }

.asking:focus, .open:focus { outline: none }
.asking { --tile-width: 14rem }
.asking legend { margin-bottom: 1.25rem; font-size: clamp(1.6rem, 4vw, 2.2rem) }
.asking .tiles label { font-size: 1.2rem }
.outcome-buttons { --gap: 0.5rem; padding-top: 1rem; border-top: 1px solid var(--border) }
.outcome-buttons > span { flex: 1 0 10rem }

.index { display: grid; gap: 0.1rem }
.index p { padding: 0 0.6rem 0.4rem }
.index a { display: flex; align-items: center; gap: 0.5rem; padding: 0.25rem 0.6rem; border-radius: 0.5rem; color: inherit; text-decoration: none }
.index small { display: block; font-weight: normal }
.index a:hover, .index a[aria-current] { background: var(--muted) }
.index a[aria-current] { font-weight: 600 }

.outcome { font-style: italic }
.struck b, .struck .words { text-decoration: line-through; color: var(--muted-foreground) }

/* Who to ask */

.to-ask td { vertical-align: baseline }
.to-ask td:nth-child(2) { min-width: 5rem }
.to-ask td:nth-child(3) { white-space: nowrap }
.to-ask td:has(.due) { grid-column: 1 / -1; flex-basis: 100% }
.due { display: flex; flex-wrap: wrap; gap: 0.35rem; margin: 0; padding: 0.4rem 0; list-style: none }
.due li { margin: 0 }
.due a { display: block; padding: 0.2rem 0.65rem; border: 1px solid var(--border); border-radius: 1rem; text-decoration: none }
.due a:hover { border-color: var(--primary) }

/* The sheet */

.summary { display: flex; align-items: center; gap: 1.5rem }
.summary > div { flex: 1 }
.summary > .print { flex: none }
@media screen and (max-width: 40rem) { .summary { flex-direction: column; align-items: stretch; gap: 0.75rem } }

.is-own { --swatch: var(--primary) }
.is-declined { --swatch: var(--muted-foreground) }
.is-guess { --swatch: var(--guess) }
.tally { display: flex; gap: 2px; print-color-adjust: exact }
.tally span { flex: 1; height: 0.6rem; border-radius: 2px; background: var(--swatch, var(--border)) }
.progress { display: grid; gap: 0.25rem; min-width: 14rem; padding-block: 0.4rem }
.legend { column-gap: 1.25rem; row-gap: 0.1rem }
.legend span::before { content: ""; display: inline-block; width: 0.65rem; height: 0.65rem; margin-inline-end: 0.4rem; border-radius: 2px; background: var(--swatch, var(--border)); print-color-adjust: exact }

.sheet dl { display: block; margin-top: 0.5rem }
.line { display: grid; grid-template-columns: 11rem minmax(0, 1fr) auto; gap: 0.35rem 1rem; align-items: baseline; padding-block: 0.7rem; border-top: 1px solid var(--border); break-inside: avoid }
.line dt { color: var(--muted-foreground) }
.line dd, .line dd > .muted { margin: 0 }
.line dd > .badge { margin-top: 0.25rem }
.line .row { --gap: 0.5rem }
@media screen and (max-width: 40rem) {
  .line { grid-template-columns: minmax(0, 1fr) auto }
  .line dt + dd { grid-area: 2 / 1 / auto / -1 }
}

/* What a line gives, on a sheet or in a round */

.own, .declined, .guess { display: grid; gap: 0.15rem; align-content: start }
:is(.own, .guess, .reveal, .figure) > p { margin: 0 }
.own b { font-family: var(--font-heading); font-size: 1.3rem }
.outcome-note { margin: 0.25rem 0 0; font-size: 0.9rem; font-style: italic }
.opinions { display: flex; flex-wrap: wrap; gap: 0.5rem }
.guess { flex: 0 1 24rem; padding: 0.5rem 0.75rem; border: 1.5px dashed var(--guess); border-radius: 0.6rem; background: color-mix(in oklab, var(--guess) 8%, var(--card)) }
.guess .source { color: var(--muted-foreground) }
.guess .note { font-size: 0.9rem }
.disagree { display: flex; align-items: center; gap: 0.4rem; margin-bottom: 0.4rem; font-size: 0.9rem; font-weight: 600 }

.private { display: flex; flex-wrap: wrap; align-items: baseline; gap: 0.15rem 0.6rem }
.private .words, .withheld { margin: 0 }
.mark { display: inline-flex; align-items: center; gap: 0.25rem; align-self: center; font-size: 0.85rem; font-weight: 600 }
.withheld { color: var(--muted-foreground) }

/* Rounds */

.picker, .picker select { max-width: 100% }
.round { align-items: start }
.round > section { margin: 0; --gap: 0.25rem }
.round li > div { display: grid; gap: 0.35rem }
.round .end { flex: none; max-width: 50% }
.round :is(.words, .disagree, .outcome-note) { margin: 0 }
.round .guess { flex-grow: 1 }

/* Scores */

.figure { display: grid; gap: 0.4rem }
.figure b { font-family: var(--font-heading); font-size: 1.5rem }
.figure progress { width: 100% }

.pips { display: flex; flex-wrap: wrap; gap: 0.3rem }
.pips span { width: 0.9rem; height: 0.9rem; border: 2px solid var(--input); border-radius: 50% }
.pips .hit { border-color: var(--success); background: var(--success) }

.closest { border-color: var(--success) }
.badges { --gap: 0.4rem }
.badges:empty { display: none }
.verdict { display: flex; align-items: center; gap: 0.35rem }

/* A relative's form */

.guessing { display: grid; gap: 2rem; align-items: start }
@media (min-width: 50rem) {
  .guessing { grid-template-columns: minmax(0, 1fr) 19rem }
  .guessing > aside { order: 1; position: sticky; top: 4.5rem }
}

.guessing section { --gap: 0.6rem }
.open { max-width: none; margin-block: 0; border-color: var(--primary); box-shadow: 0 0 0 3px color-mix(in oklab, var(--primary) 15%, transparent) }
.closed { display: flex; align-items: center; gap: 1rem; padding-block: 0.85rem }
.closed > div { flex: 1 }
.closed > button { flex: none }
.closed h3 { font-family: var(--font-heading); font-size: 1.15rem; font-weight: normal }

.reveal { padding: 0.5rem 0.75rem; border-radius: 0.5rem; background: var(--muted) }
.reveal.hit { background: color-mix(in oklab, var(--success) 12%, var(--card)) }
.reveal .row { --gap: 0.4rem; flex-wrap: nowrap }

/* Signing in */

.welcome { display: grid; grid-template-columns: repeat(auto-fit, minmax(min(20rem, 100%), 1fr)); gap: 2rem 4rem; place-content: center; align-items: center; max-width: 60rem; min-height: 90dvh; margin-inline: auto; padding: 1.5rem }
.welcome h1 { font-size: clamp(2.2rem, 6vw, 3.4rem); line-height: 1.05 }
.welcome svg { width: 3rem; height: 3rem }
.welcome .words { font-size: 1.5rem }

.sign-in { width: 100%; max-width: 24rem; margin-inline: auto }
.signed-out { visibility: hidden }
.sign-in-again { width: 26rem; border: 0; background: none; box-shadow: none }
.sign-in-again[open] { display: grid; gap: 1rem }
.sign-in-again > .row { order: -1 }
.sign-in-again::backdrop { background: var(--background) }

/* Paper. This comes last, so that it outranks the rules above. */

.staff-only { padding: 0.4rem 0.75rem; border: 1.5px solid; font-weight: 600 }
.paper-only { display: none }
@media print {
  :root { --font-size: 12px }
  .paper-only { display: inline }
  p.paper-only { display: block }
  /* Private words rely on this, so no other rule may outrank it. */
  .screen-only { display: none !important }
  [role=tablist], .shell > header { display: none }
  .line { padding-block: 0.35rem }

  /* Page breaks. In a round, a name with nothing under it reads as the resident's own answer. */
  .round li, .to-ask tr { break-inside: avoid }
  .staff-only, .staff-only + header, .sheet h2, .round h2 { break-inside: avoid; break-after: avoid }

  /* Chromium can lose a whole group when it splits a grid over pages, so they aren't side by side.
     Each is a table, since a table's header is repeated on each page. */
  .round { display: block }
  .round > section { display: table; table-layout: fixed; width: 100% }
  .round > section + section { margin-top: 1rem }
  .round h2 { display: table-header-group }

  /* Padding that just misses a page would otherwise move all that it's around to the next. */
  .round > section { box-decoration-break: clone }
  main { padding-bottom: 0 }
}
