/* The window: its glass, its lead and its dots. */
.map { display: block; width: 100%; overflow: visible; user-select: none; -webkit-user-select: none }

.map { touch-action: none }
.map.tool-move .dot { cursor: grab }
.map.tool-move:has(.held), .map.tool-move .held { cursor: grabbing }
.map.tool-cats, .map.tool-dogs { cursor: copy }
.map.tool-erase { cursor: crosshair }

.glass { transition: fill-opacity 0.5s }
.unlit .glass { fill-opacity: 0.62 }
.avenue, .lane { fill: none; stroke: white; stroke-opacity: 0.075; stroke-width: 2 }
.avenue { stroke-width: 5 }
.lead { stroke: var(--lead); stroke-width: 6; stroke-linejoin: round }
.stone { fill: var(--stone); stroke: #3d3753; stroke-width: 3 }
.petal { fill-opacity: 0.7; stroke: var(--lead); stroke-width: 3 }

.blade { pointer-events: none }
.blade > * { opacity: 0; transition: opacity 0.7s }
.blade.turning > *, .blade.watched > .gleam { opacity: 1; transition-duration: 0.15s }
.gleam { stroke: white; stroke-width: 1.6 }
.glow { fill: white; fill-opacity: 0.13 }
.steel { fill: white }
.bevel { fill: #aab6d4 }

.pointer { stroke: #ffffff70; stroke-width: 1.5; stroke-linejoin: round }
.pointer.exact { stroke: white; stroke-width: 2.5 }
.fur, .ears { stroke: var(--lead); stroke-width: 2; stroke-linejoin: round }
.cat .fur { fill: var(--cat) }
.dog .fur { fill: var(--dog) }
.held .fur { stroke: white }
.ears { fill: #78b9e0 }
.features { fill: none; stroke: var(--lead); stroke-width: 2.8; stroke-linecap: round }
