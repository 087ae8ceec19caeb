/* The card that follows one blade. */
.panel > .balance { gap: 0.45rem }
.picker { display: flex; align-items: center; color: var(--faint); font-size: 0.8rem; white-space: nowrap }

.sides { display: flex; justify-content: space-between; color: var(--faint); font-size: 0.8rem; line-height: 1 }
.sides span { padding-inline: 0.4rem; border: 0 solid }
.sides span:first-child { border-left-width: 0.8rem }
.sides span:last-child { border-right-width: 0.8rem }

/* A count has room for "128 dogs", in a touch screen's larger type too. */
.scale { display: grid; grid-template-columns: minmax(4.6em, auto) 1fr minmax(4.6em, auto); align-items: center }
.count { font-weight: 600; font-variant-numeric: tabular-nums; white-space: nowrap }
.count:last-child { text-align: right }
.bar { position: relative; display: flex; height: 1rem; border-radius: 4px; background: #ffffff12; overflow: hidden }
.bar > div { flex-basis: 0; transition: flex-grow 0.12s }
.bar::after { content: ""; position: absolute; inset: 0 calc(50% - 1px); background: white }

.bar > .on-line {
  position: relative;
  z-index: 1;
  min-width: 1rem;
  background: white;
  color: var(--lead);
  font-size: 0.7rem;
  font-weight: 700;
  line-height: 1rem;
  text-align: center;
}

/* The verdict has room for two lines, so the chart stays under the pointer when it changes. */
.verdict { display: flex; align-items: center; min-height: 2lh; font-size: 0.9rem; line-height: 1.3 }

.verdict.trial { min-height: 3lh }
.own-cut { display: flex; justify-content: space-between; align-items: center; gap: 0.5rem }

.chart { position: relative; border-radius: 6px; background: #00000040 }
.chart svg { display: block; width: 100%; overflow: visible }
.chart:has(:focus-visible) { outline: 2px solid var(--cat); outline-offset: 2px }
.level { stroke: #ffffff60 }
.cursor { stroke: white; stroke-width: 2; stroke-linecap: round }
.found { fill: var(--cat); stroke: var(--lead); stroke-width: 1.5 }
.axis { display: flex; justify-content: space-between; margin-top: -0.25rem; color: var(--faint); font-size: 0.72rem }

/* The slider lies unseen over the chart, with a thumb so thin that their scales match. */
.chart input { position: absolute; inset: 0; width: 100%; height: 100%; margin: 0; appearance: none; opacity: 0; cursor: ew-resize; touch-action: pan-y }
.chart input::-webkit-slider-thumb { width: 2px; height: 6rem; appearance: none }
.chart input::-moz-range-thumb { width: 2px; height: 6rem; border: 0 }

/* On a phone the verdict on a try comes straight after the tools, so it's in sight with the whole map.
   Nothing that comes and goes is above it. */
@media (max-width: 30rem) {
  .trying, .trying > :is(.verdict, .buttons) { order: -1 }
  .trying h2, .trying > header:not(:has(.picker)) { display: none }
  .panel > .trying { padding-top: 0.5rem }
  .panel, .trying { reading-flow: grid-order }
}
