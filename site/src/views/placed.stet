import ../picture/placement { Placement }

// A group that glides to wherever it's placed. That takes a style, since an attribute would jump.
pub view Placed(at: Placement, children: view(), ...g) {
  <g
    class="placed"
    style.transform="translate({at.shift.x.round_to(2)}px, {at.shift.y.round_to(2)}px) rotate({at.degrees}deg) scale({at.scale.round_to(4)})"
    ...
  >
    children()
  </g>
}
