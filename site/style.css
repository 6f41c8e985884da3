@import "stet/look";

@palette { color: #a8232f; gray: warm }

:root {
  --ink: #1f1114;
  --cream: #f7ecd2;
  --brass: #e6b450;
  --red: #a8232f;
  --font-sans: "Times New Roman", "Liberation Serif", serif;
  --font-heading: var(--font-sans);
  --font-size: 17px;
  --radius: 4px;
}

.hall {
  /* Where the paper is once it has moved aside, and the result. The clearing lies between them. */
  --paper-middle: 14vw;
  --paper-width: min(56vh, 25vw);
  --result-margin: 3em;
  --result-width: 16em;

  position: fixed;
  inset: 0;
  overflow: hidden;
  background: var(--ink);
  color: var(--cream);
  user-select: none;
  font-size: clamp(10px, min(1.33vw, 3.1vh), 24px);
}

.stage {
  position: absolute;
  inset: 0;
  width: 100%;
  height: 100%;
  touch-action: none;
}

.stage:focus-visible { outline: none }
.stage.holding { cursor: grab }

/* Everything that's written stands on a cream placard with a ruled border. */
.placard {
  display: grid;
  gap: 0.7em;
  padding: 1.3em 1.2em;
  border: 2px solid var(--ink);
  outline: 1px solid var(--red);
  outline-offset: -8px;
  border-radius: 3px;
  background: var(--cream);
  color: var(--ink);
  box-shadow: 0 8px 24px #0008;
  font-size: 1em;
  line-height: 1.3;
  text-align: center;
}

.placard :is(h1, h2, p, dl, dd) { margin: 0; color: inherit; font-size: 1em }
.placard h2 { font-size: 2em; font-weight: bold }
.placard button { height: auto; padding: 0.5em 1em; font-size: 1.1em; font-weight: bold }

.placard button:not(.primary) { border: 1px solid var(--ink); background: none }
.placard button:not(.primary):hover { background: var(--brass) }

.placard .eyebrow {
  color: var(--red);
  font-size: 0.76em;
  font-weight: bold;
  letter-spacing: 0.1em;
  text-transform: uppercase;
}

.playbill, .programme { position: absolute; top: 48%; width: 18.5em; translate: 0 -50% }
.playbill { left: 1.2em }
.programme { right: 1.2em; gap: 0.5em }
.programme strong { color: var(--red) }
.offers, .exits { display: grid; gap: 0.6em }
.offer { display: grid; align-content: start }
.offer button + p { margin-top: 0.3em }
.playbill h1 { font-size: 2.3em; font-weight: bold; line-height: 1 }
.playbill h1 span { display: block; color: var(--red); font-size: 1.6em; font-style: italic }

.instructions {
  display: grid;
  grid-template-columns: auto auto;
  justify-content: center;
  gap: 0.1em 0.8em;
  text-align: left;
}

.instructions dt { color: var(--red); font-size: 1em; font-weight: bold; text-align: right }

dialog.placard { width: 20em }
dialog.placard > * { margin: 0 }

.toolbar { position: absolute; right: 1.2em; bottom: 0.5em; display: flex; gap: 0.4em }

.toolbar button {
  padding-inline: 0.6em;
  border: 2px solid var(--ink);
  background: var(--cream);
  color: var(--ink);
  font-size: 0.9em;
  font-weight: bold;
  touch-action: none;
}

/* A touch that began on an icon would end unheard if the tap replaced that icon. */
.toolbar button * { pointer-events: none }
.toolbar button[aria-pressed="true"] { background: var(--brass) }
.toolbar button:disabled { background: #a99b85; opacity: 1 }
.remaining { width: 1.3em; border-radius: 50%; background: var(--ink); color: var(--cream); line-height: 1.3 }

/* The pointer goes through these, so that a piece can be carried behind them. */
.count, .tally, .reviews, .lost-property { position: absolute; top: 1.2em; pointer-events: none }
.count { left: 1.2em; width: 17.5em }
.tally { right: 1.2em; width: 12.5em }
.opening_night .tally { top: 8.2em; width: 17.5em }
.reviews { right: 1.2em; gap: 0.1em; width: 17.5em; padding: 0.9em 0.6em }
.lost-property { top: 23.1em; left: 1.2em; gap: 0.3em; width: 17.5em; padding: 0.9em }

.dial { display: grid; place-items: center; container-type: inline-size }
.dial > * { grid-area: 1 / 1 }
.dial svg { width: 100% }
.dial span { color: var(--cream); font-size: 32cqw; font-weight: bold; line-height: 1 }
.opening_night .dial span { font-size: 26cqw }
.face { fill: var(--ink); stroke: var(--brass); stroke-width: 3 }
.hand { stroke: white; stroke-width: 2.5; stroke-linecap: round }
.spoke path { stroke: #f7ecd230; stroke-linecap: round }
.spoke.next path { stroke: #f7ecd250; stroke-width: 9 }
.spoke.past { opacity: 0.25 }
.arrival { fill: var(--cream) }
.arrival.return { fill: none; stroke: var(--cream); stroke-width: 2.5 }
.review circle { fill: var(--red) }
.review text { fill: white; font-size: 24px; font-weight: bold; text-anchor: middle; dominant-baseline: central }
.prompt { align-content: center; min-height: 2lh; font-weight: bold }

.placard .height { font-size: 2.4em; font-weight: bold; line-height: 1.1; white-space: nowrap }
.waiting { display: grid; gap: 0.35em; margin: 0.4em 0 0; padding: 0; list-style: none }
.waiting li { display: flex; align-items: center; gap: 0.7em; margin: 0; text-align: left }
.waiting .first { font-weight: bold }
.thumbnail { display: block; width: 3.3em; border-radius: 3px; background: #1f555d }
.waiting:has(:nth-child(4)) .thumbnail { width: 2.4em }
.first .thumbnail { box-shadow: 0 0 0 2px var(--red) }
.waiting em { margin-left: auto; white-space: nowrap }
.waiting em:only-child { margin-inline: auto; text-align: center; white-space: normal }
.waiting small { display: block; color: #6b5648; font-size: 0.9em }

.placard .time-left { font-size: 0.95em; font-variant-numeric: tabular-nums }
.lost-property ol { display: flex; flex-wrap: wrap; gap: 0.2em; margin: 0; padding: 0; list-style: none }
.lost-property li { margin: 0 }
.lost-property .thumbnail { width: 2em }
.lost-property .nothing { font-style: italic; line-height: 2 }

.placard .stars { font-size: 1.4em; line-height: 1 }
.star svg { width: 1em; height: 1em; color: #6b5648 }
.star.earned svg { color: var(--red); fill: var(--brass) }
.placard .mark { min-height: 1lh; color: var(--red); font-weight: bold }

.result { position: absolute; top: 42%; right: var(--result-margin); width: var(--result-width); translate: 0 -50% }
.result .height { font-size: 3.6em }
.result .verdict { font-size: 1.15em; font-style: italic }

.marks { display: grid; grid-template-columns: auto auto auto auto; gap: 0.1em 0.4em; margin: 0; padding: 0 }
.marks li { display: grid; grid-column: 1 / -1; grid-template-columns: subgrid; align-items: center; margin: 0 }
.marks small { color: #6b5648; font-size: 0.9em }
.opening_night .result { top: 47%; gap: 0.5em }

/* The paper spins in over the frozen stage, and then moves aside to let the tower land. */
.newspaper {
  position: absolute;
  top: 48%;
  left: 50%;
  width: min(69vh, 92vw);
  aspect-ratio: 3 / 4;
  min-height: 0;
  translate: -50% -50%;
  rotate: -2deg;
  box-shadow: 0 12px 40px #000b, 0 0 0 150vmax #000a;
  pointer-events: none;
  animation: spin-in 0.6s 0.8s ease-out backwards;
  transition: all 0.35s ease-out;
}

.newspaper.aside {
  top: 42%;
  left: var(--paper-middle);
  width: var(--paper-width);
  rotate: -3deg;
  box-shadow: 0 12px 40px #000b, 0 0 0 150vmax #0000;
}

/* The camera then keeps the drums and the furniture in here, between the tilted paper and the result. */
.clearing {
  position: absolute;
  left: calc(var(--paper-middle) + 0.56 * var(--paper-width));
  right: calc(var(--result-margin) + var(--result-width));
  min-width: 4em;
}

.falling :is(.count, .lost-property) { visibility: hidden }

.flash {
  position: absolute;
  inset: 0;
  background: white;
  opacity: 0;
  pointer-events: none;
  animation: flash 0.7s ease-out;
}

@keyframes flash { from { opacity: 1 } }
@keyframes spin-in { from { scale: 0.3; rotate: -360deg; opacity: 0 } }

@media (prefers-reduced-motion: reduce) {
  .flash, .newspaper { animation: none; transition: none }
}

/* An upright window has no room at the sides, so the placards go in a band above the stage.
   The 5 / 4 has to match `upright_aspect` in camera.stet. */
@media (max-aspect-ratio: 5 / 4) {
  .hall {
    --row: 9.6em;
    --band: var(--row);
    --paper-middle: 17vw;
    --paper-width: min(30vw, 0.68 * (100dvh - var(--band) - 2.6rem));
    font-size: clamp(12px, min(3.7vw, 1.9vh), 20px);
  }

  .hall.opening_night { --row: 10.6em; --band: 18.7em }
  .stage { top: var(--band); height: calc(100% - var(--band) - 2.6rem) }
  .placard { padding: 0.9em 1.1em }

  .result, .count, .hall .tally, .reviews, .lost-property {
    inset: 0 0 auto;
    align-content: center;
    align-items: center;
    gap: 0.5em;
    width: auto;
    height: var(--band);
    translate: none;
    box-shadow: none;
  }

  /* The playbill takes what height its words need, and the stage has the rest. */
  .hall.poster { display: flex; flex-direction: column; padding-bottom: 2.6rem }
  .poster .stage { position: static; flex: 1; order: 1; height: 0 }
  .playbill, .programme { position: static; gap: 0.4em; width: auto; translate: none }
  .programme { margin-top: -2px; box-shadow: none; font-size: 0.9em }
  .offers { grid-template-columns: 1fr 1fr }
  .offer p { font-size: 0.9em }

  .playbill, .programme, .result { padding-inline: max(1.1em, 50% - 15em) }
  .playbill h1 span { display: inline; font-size: 1em }

  .count, .hall .tally { height: var(--row) }
  .count { right: 51%; justify-items: center; gap: 0.2em; padding: 0.6em }
  .falling :is(.count, .lost-property) { visibility: visible }
  .dial { width: 6.2em }
  .opening_night .dial { width: 8em; margin-top: -0.7em }
  .placard .prompt { font-size: 0.8em; line-height: 1 }

  .hall .tally { left: 49%; gap: 0.2em }
  .tally .height { font-size: 1.7em }
  .waiting { display: flex; justify-content: center; margin-top: 0.2em }
  .waiting li { flex-direction: column; justify-content: center; gap: 0.1em }
  .waiting em { margin: 0; font-size: 0.85em }
  .waiting .thumbnail { width: 2.7em }
  .waiting span { display: none }

  .reviews {
    top: var(--row);
    grid-template-columns: auto 17em;
    justify-content: center;
    gap: 0 0.8em;
    height: 3.6em;
    padding-block: 0;
    line-height: 1.1;
  }

  .reviews, .lost-property { outline-offset: -5px }
  .reviews .stars { grid-row: span 2 }
  .reviews .mark:empty { min-height: 0 }

  .lost-property { top: calc(var(--row) + 3.6em); gap: 0.1em; height: 4.5em; padding-block: 0 }
  .lost-property ol { flex-wrap: nowrap; justify-content: center }
  .lost-property li { flex: 0 1 2em }
  .lost-property .thumbnail { width: 100% }

  .hall .result { top: 0; grid-template-columns: 1fr 1fr }
  .marks { grid-column: 1 / -1; justify-content: center; gap: 0.1em 1em }
  .result .height { font-size: 2em }
  .result .verdict { font-size: 0.9em }
  .exits { grid-column: 1 / -1; grid-template-columns: auto auto auto }
  .result button { min-height: 0; padding: 0.4em; font-size: 1em }

  .newspaper.aside { top: calc(var(--band) + 0.76 * var(--paper-width)) }
  .clearing { right: 0 }
  .toolbar { right: 0; left: 0; justify-content: center }
  .toolbar button { font-size: 1em }
}

/* Five buttons fit across a phone only without their icons. */
@media (max-aspect-ratio: 5 / 4) and (max-width: 680px) {
  .opening_night .toolbar svg { display: none }
}
