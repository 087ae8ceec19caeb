// A chart of which side has more dogs through half a turn. It's also the slider that turns the
// blade.
import ../picture/swing { chart_start }
import ../picture/tally { tilt }
import ../picture/tints { tint_on }
import ../rules/plane { Side }
import ../rules/shard { Split }
import ../state/spinner

// The chart is two units wide for each degree, and the heaviest tilt fills this much of its height.
const reach = 34.0

pub view TiltChart(split: Split) {
  live tilts = List.filled_by(91, i => tilt(split, chart_start(split) + F64(2 * i)))

  <div class="chart">
    <svg viewBox="0 -42 360 84" role="img" aria-label="Which side has more dogs, at each angle">
      for side in Side.all {
        tint = tint_on(split, side)
        <polygon class="excess {side.name}" fill={tint.color} points={area(@tilts, side)}/>
      }
      <line class="level" x2="360"/>
      <line
        class="cursor"
        y1="-42"
        y2="42"
        transform="translate({(2.0 * spinner.shown_turn).to_fixed(1)})"
      />
      <circle class="found" cx={(2.0 * spinner.found_turn).to_fixed(1)} r="4.5"/>
    </svg>
    <input
      type="range"
      min="0"
      max="180"
      aria-label="Turn the blade"
      value={spinner.shown_turn.round().to_int_clamped(0, 180)}
      on.input={spinner.turn_by_hand(value)}
    />
  </div>
  <div class="axis" aria-hidden="true">
    <span>"0°"</span><span>"the side with more dogs, by angle"</span><span>"180°"</span>
  </div>
}

// The part of the chart where one side is heavy. The side that's ahead is drawn above the line.
fn area(tilts: [F64], side: Side) -> Text {
  heaviest = tilts.map(amount => amount.abs()).max_by(amount => amount) else 0.0
  var points = "0,0"
  for i, amount in tilts {
    is_heavy = if side == :ahead { amount > 0.0 } else { amount < 0.0 }
    height = if is_heavy { -reach * amount / heaviest } else { 0.0 }
    points.add(" {4 * i},{height.to_fixed(1)}")
  }

  points + " 360,0"
}
