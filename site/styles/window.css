/* The window: its glass, its lead and its dots. */
.map { display: block; width: 100%; overflow: visible; user-select: none; -webkit-user-select: none }

.map.layout-whole { touch-action: none }
.map.tool-move .dot { cursor: grab }
.map.tool-move.in-stroke, .map.tool-move.in-stroke .dot { cursor: grabbing }
.map.tool-cats, .map.tool-dogs { cursor: copy }
.map.tool-erase, .map.tool-knife { cursor: crosshair }
.map:not(.layout-whole), .map:not(.layout-whole) .dot { cursor: pointer }

.placed { transition: transform 1.1s cubic-bezier(0.45, 0, 0.2, 1) }
.layout-whole .placed { transition-duration: 0.55s }
.in-stroke .placed { transition: none }
.frame, .pointers, .arrowheads { transition: opacity 0.5s }
.map:not(.layout-whole) .frame, .layout-lined_up :is(.pointers, .arrowheads) { opacity: 0 }

/* A line-up that's taller than the window scrolls in its place, so the controls stay where they are. */
.view.scrolls { aspect-ratio: 1; overflow: hidden auto; scrollbar-width: thin }
.view.scrolls:has(:focus-visible) { outline: 2px solid var(--cat); border-radius: 12px }

.cards { animation: appear 1.1s ease-in; text-anchor: middle; dominant-baseline: central }
.share rect { fill: #ffffff0a; stroke: #ffffff18 }
.area { fill: var(--faint) }
.share .name { fill: var(--ink) }
.holds { font-weight: 600 }
.holds.cat { fill: var(--cat) }
.holds.dog { fill: var(--dog) }

@keyframes appear { from { opacity: 0 } }

@media (prefers-reduced-motion: reduce) {
  .map, .map * { animation: none; transition: none !important }
}

.glass { transition: fill-opacity 0.5s }
.unlit .glass { fill-opacity: 0.62 }
.dim .glass { fill-opacity: 0.3 }
:is(.dots, .pointers, .arrowheads) > .dim { opacity: 0.4 }
.avenue, .lane { fill: none; stroke: white; stroke-opacity: 0.075; stroke-width: 2 }
.avenue { stroke-width: 5 }
.ruling { fill: none; stroke: white; stroke-opacity: 0.22; stroke-width: 2 }
.ruling.central { stroke-width: 3 }

/* picture/hidden.stet has these widths too. */
.lead, .gilding { stroke: var(--lead); stroke-width: 6; stroke-linejoin: round }
.rounds-4 :is(.lead, .gilding) { stroke-width: 4.5 }
.rounds-5 :is(.lead, .gilding) { stroke-width: 3.5 }

/* A loose shard has a bright edge of its own color in place of lead. That's all that a hairline shows. */
.map:not(.layout-whole) .lead { stroke: color-mix(in srgb, currentColor 85%, white); stroke-width: 2; vector-effect: non-scaling-stroke }

.gilding { stroke: var(--gold); stroke-linecap: round; pointer-events: none }
.under polyline { stroke-width: 7; vector-effect: non-scaling-stroke }
.layout-whole .gilding.under, .map:not(.layout-whole) .gilding.over { visibility: hidden }

.stone { fill: var(--stone); stroke: #3d3753; stroke-width: 3 }
.petal { fill-opacity: 0.7; stroke: var(--lead); stroke-width: 3 }

.blade { pointer-events: none }
.blade > * { opacity: 0; transition: opacity 0.7s }
.blade.turning > *, .blade.watched > .gleam { opacity: 1; transition-duration: 0.15s }
.gleam { stroke: white; stroke-width: 1.6 }
.kept .gleam { stroke: var(--gold); stroke-width: 16; stroke-opacity: 0.35 }
.glow { fill: white; fill-opacity: 0.13 }
.steel { fill: white }
.bevel { fill: #aab6d4 }

.tried { fill: none; stroke: white; stroke-width: 2.5; pointer-events: none }
.tried.fair { stroke: var(--fair) }
.beyond { stroke-dasharray: 10 8 }
.handle { fill: white; filter: drop-shadow(0 0 2px black); cursor: grab }
.handle circle { fill: transparent; stroke: white; stroke-width: 4 }
.map:focus-visible .handle.moving circle { stroke: var(--cat); stroke-width: 6 }

.pointer { stroke: #ffffff70; stroke-width: 1.5; stroke-linejoin: round }
.pointer.exact { stroke: white; stroke-width: 2.5 }
.arrowheads { stroke: var(--lead); stroke-width: 4; paint-order: stroke; pointer-events: none }
.rims path { fill: none; stroke: white; stroke-width: 2.2 }
.fur, .ears { stroke: var(--lead); stroke-width: 2; stroke-linejoin: round }
.cat .fur { fill: var(--cat) }
.dog .fur { fill: var(--dog) }
.map:focus { outline: none }
.map:focus-visible .stone { stroke: var(--cat) }
.map:focus-visible:not(.layout-whole) { outline: 2px solid var(--cat); border-radius: 12px }
.map:focus-visible.layout-whole .chosen { transition: none }
.ring { fill: none; stroke-width: 3; stroke-dasharray: 7 5 }
.map:focus-visible:not(.tool-knife) .ring { stroke: white }
.held .fur { stroke: white }
.ears { fill: #78b9e0 }
.features { fill: none; stroke: var(--lead); stroke-width: 2.8; stroke-linecap: round }
