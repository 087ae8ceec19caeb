// The drawings that never change. Apart from the tints and the sheen, styles/window.css colors
// them.
import ../map/grid
import ../rules/plane { Kind }
import ./tints { Tint }
import ./tokens { Pointer }

const petal_count = 48

// The fills that every pane of glass refers to.
pub view Textures() {
  <defs>
    <radialGradient id="sheen" cx="0.42" cy="0.38" r="0.75">
      <stop offset="0" stop-color="white" stop-opacity="0.26"/>
      <stop offset="0.55" stop-color="white" stop-opacity="0"/>
      <stop offset="0.56" stop-color="black" stop-opacity="0"/>
      <stop offset="1" stop-color="black" stop-opacity="0.42"/>
    </radialGradient>
    <pattern
      id="streets"
      width="210"
      height="170"
      patternUnits="userSpaceOnUse"
      patternTransform="rotate(17)"
    >
      <path class="avenue" d="M 0 40 Q 52 22 105 40 T 210 40 M 60 0 Q 74 42 60 85 T 60 170"/>
      <path
        class="lane"
        d="M 0 118 H 210 M 150 0 V 170 M 60 82 H 150 M 104 40 V 118 M 18 118 V 170 M 18 0 V 34 M 184 47 V 118 M 55 146 H 150"
      />
    </pattern>

    // A tile has one crossing, in its middle.
    half = grid.gap / 2
    <pattern
      id="grid"
      x={half}
      y={half}
      width={grid.gap}
      height={grid.gap}
      patternUnits="userSpaceOnUse"
    >
      <path class="ruling" d="M {half} 0 V {grid.gap} M 0 {half} H {grid.gap}"/>
    </pattern>
  </defs>
}

// The stone ring round the window, with its border of small panes.
pub view Frame() {
  <g class="frame">
    <circle class="stone" r="494"/>
    for i in 0..petal_count {
      <path
        class="petal"
        fill={Tint.all[i % 4].color}
        transform="rotate({F64(i) * 360.0 / F64(petal_count)})"
        d="M -24 -455 Q -24 -476 0 -486 Q 24 -476 24 -455 Q 0 -457 -24 -455 Z"
      />
    }
  </g>
}

// This goes behind a face, and points to one side of a cut.
pub view Drop(pointer: Pointer, tint: Tint) {
  <path
    class="pointer"
    class.exact={pointer.is_exactly_on}
    fill={tint.color}
    transform="rotate({pointer.degrees.to_fixed(1)})"
    d="M 31 0 L 10.5 14.6 A 18 18 0 1 1 10.5 -14.6 Z"
  />
}

// This goes over all the faces, since in a crowd they hide the point of a drop. It's small, so that
// it hides none of them in turn.
pub view Arrowhead(degrees: F64, tint: Tint) {
  <path fill={tint.color} transform="rotate({degrees.to_fixed(1)})" d="M 13 -6.5 L 23 0 L 13 6.5"/>
}

// A face about 24 units wide, at the origin. The ears tell the kinds apart without their colors.
pub view Face(kind: Kind) {
  match kind {
    :cat => {
      <path
        class="fur"
        d="M -11 -1 L -11 -14 L -3.5 -9 Q 0 -10 3.5 -9 L 11 -14 L 11 -1 Q 12 10.5 0 10.5 Q -12 10.5 -11 -1 Z"
      />
      <path class="features" d="M -4.5 -1 v 1.6 M 4.5 -1 v 1.6 M 0 4.6 v 0.1"/>
    }
    :dog => {
      <circle class="fur" r="10.5"/>
      <path
        class="ears"
        d="M -5 -10 Q -15 -11 -14.5 2 Q -13.5 7 -9.5 3 Q -7.5 -3 -5 -10 Z M 5 -10 Q 15 -11 14.5 2 Q 13.5 7 9.5 3 Q 7.5 -3 5 -10 Z"
      />
      <path class="features" d="M -3.5 -2 v 0.4 M 3.5 -2 v 0.4 M -1 4.2 h 2"/>
    }
  }
}
