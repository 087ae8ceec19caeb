import ../rules/samples { crowd_at }
import ../rules/shard { whole }

fn is_at(swing: Swing, seconds: F64, turn: F64) -> Bool {
  swing.turn_at(seconds) is some(found) and found.is_near(turn, 0.1)
}

test "the blade waits, turns steadily, and stops on the cut" {
  swing = Swing(Split(whole(crowd_at([(-400, 0)], [(400, 0)]))))
  expect is_at(swing, 0.4, 0.0) and is_at(swing, 1.5, 55.0) and is_at(swing, 2.3, 90.0)
  expect swing.turn_at(2.7) is none
}

test "a blade that has gone past the cut swings back to it" {
  // The cut is at 47°, and the first spoke beyond it is at 49.8°.
  swing = Swing(Split(whole(crowd_at([(-293, 273)], [(293, -273)]))))
  expect swing.legs[1].to.is_near(49.8, 0.1)
  expect swing.legs[swing.legs.size - 1].to.is_near(47.0, 0.1)
}
