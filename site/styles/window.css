/* The window: its glass, its lead and its dots. */
.map { display: block; width: 100%; overflow: visible; user-select: none; -webkit-user-select: none }

.map { touch-action: none }
.map.tool-move .dot { cursor: grab }
.map.tool-move:has(.held), .map.tool-move .held { cursor: grabbing }
.map.tool-cats, .map.tool-dogs { cursor: copy }
.map.tool-erase { cursor: crosshair }

.color-0 { --glass: #b8214f }
.color-1 { --glass: #1d55c4 }
.color-2 { --glass: #6f34bd }
.color-3 { --glass: #0c8a6a }
.color-4 { --glass: #cc561a }
.color-5 { --glass: #0f88b0 }
.color-6 { --glass: #b8359f }
.color-7 { --glass: #5a9422 }
.color-8 { --glass: #44309e }
.color-9 { --glass: #b07c12 }
.color-10 { --glass: #14707f }
.color-11 { --glass: #d23a3a }
.color-12 { --glass: #852063 }
.color-13 { --glass: #5b63de }
.color-14 { --glass: #23753a }
.color-15 { --glass: #1a3c94 }

.glass { fill: var(--glass) }
.avenue, .lane { fill: none; stroke: white; stroke-opacity: 0.075; stroke-width: 2 }
.avenue { stroke-width: 5 }
.lead { stroke: var(--lead); stroke-width: 6; stroke-linejoin: round }
.stone { fill: var(--stone); stroke: #3d3753; stroke-width: 3 }
.petal { fill: var(--glass); fill-opacity: 0.7; stroke: var(--lead); stroke-width: 3 }

.fur, .ears { stroke: var(--lead); stroke-width: 2; stroke-linejoin: round }
.cat .fur { fill: var(--cat) }
.dog .fur { fill: var(--dog) }
.held .fur { stroke: white }
.ears { fill: #78b9e0 }
.features { fill: none; stroke: var(--lead); stroke-width: 2.8; stroke-linecap: round }
