import ./samples { card }

// The shirt's rate is 100, and the board's is 60.
fn winner(shirt_weight: CombinedWeight?, board_weight: CombinedWeight?) -> Charge? {
  most_valuable(card().placements, [[shirt_weight], [board_weight]], 0)
}

test "a second with nothing on screen has no charge" { expect winner(none, none) is none }

test "a placement that's alone on screen is charged" {
  expect winner(none, 1) == Charge { placement: 1, weight: 1 }
}

test "the weights can put a cheaper placement ahead" {
  expect winner(10, 16) == Charge { placement: 0, weight: 10 }
  expect winner(10, 17) == Charge { placement: 1, weight: 17 }
}

test "a tie goes to the placement that the rate card lists first" {
  expect winner(6, 10) == Charge { placement: 0, weight: 6 }
}
