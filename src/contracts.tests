test "only the bonus for the match's result is paid" {
  contract = Contract { sponsor: "Aurora", bonuses: Bonuses { win: 30, draw: 20, loss: 10 } }
  expect contract.bonus(:win) == 30
  expect contract.bonus(:draw) == 20
  expect contract.bonus(:loss) == 10
}

test "a fee is raised to the floor or cut to the cap, and otherwise left alone" {
  contract = Contract { sponsor: "Aurora", floor: 100, cap: 200 }
  expect contract.limit(each(0, 99.99, 100)) == 100
  expect contract.limit(100.01) == 100.01
  expect contract.limit(each(200, 200.01)) == 200
}

test "a contract needs no floor, cap or bonus" {
  contract = json.decode_strict<Contract>(`{"sponsor": "Aurora"}`)
  expect contract.limit(0) == 0
  expect contract.limit(1_000_000_000) == 1_000_000_000
  expect contract.bonus(each(MatchResult.all)) == 0
}

test "a floor can equal the cap, but can't be above it" {
  expect json.decode_strict<Contract>(`{"sponsor": "A", "floor": 5, "cap": 5}`).limit(9) == 5
  expect json.decode_strict<Contract>(
    `{"sponsor": "A", "floor": 5.01, "cap": 5}`
  ) fails json.Error { .. }
}
