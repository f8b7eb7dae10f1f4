import ./contracts { Bonuses }
import ./samples { board, broadcast, card, large, shirt }

fn no_limits() -> Contract { Contract { sponsor: "Aurora" } }

fn fee_for(broadcasts: [Broadcast]) -> Amount {
  bill(card(), no_limits(), broadcasts, :draw, by_broadcast: false).fee
}

test "an invoice has a line for each placement, over all the broadcasts" {
  contract = Contract { sponsor: "Aurora", bonuses: Bonuses { win: 500 } }
  tv = broadcast("TV", 2_000_000, [shirt(0, 10), board(5, 20), board(40, 41)])
  stream = broadcast("Stream", 500_000, [shirt(0, 10, large)])
  expect bill(card(), contract, [tv, stream], :win, by_broadcast: false) == Invoice {
    sponsor: "Aurora",
    lines: [
      Line {
        placement: "shirt",
        on_screen_seconds: 20,
        glimpse_seconds: 0,
        billed_seconds: 20,
        amount: 3000,
      },
      Line {
        placement: "board",
        on_screen_seconds: 16,
        glimpse_seconds: 1,
        billed_seconds: 10,
        amount: 1200,
      },
    ],
    exposure: 4200,
    match_result: :win,
    bonus: 500,
    adjustment: 0,
    fee: 4700,
  }
}

test "the floor and the cap apply after the bonus" {
  contract = Contract {
    sponsor: "Aurora",
    floor: 1200,
    cap: 1400,
    bonuses: Bonuses { win: 500, draw: 300 },
  }

  (match_result, adjustment, fee) =
    each((MatchResult.loss, 200, 1200), (MatchResult.draw, 0, 1300), (MatchResult.win, -100, 1400))
  invoice = bill(
    card(),
    contract,
    [broadcast("TV", 1_000_000, [shirt(0, 10)])],
    match_result,
    by_broadcast: false,
  )
  expect invoice.adjustment == Brl(adjustment) and invoice.fee == Brl(fee)
}

test "a sponsor who was never seen pays the floor" {
  expect bill(card(), Contract { sponsor: "Aurora", floor: 50 }, [], :loss, by_broadcast: false).fee
    == 50
}

test "a line is rounded once, with a tie going to the even centavo" {
  // Each viewer is worth a hundredth of a centavo a second.
  expect fee_for([broadcast("TV", 5, [shirt(0, 50)])]) == 0.02
  expect fee_for([broadcast("TV", 7, [shirt(0, 50)])]) == 0.04
  expect fee_for([broadcast("A", 1, [shirt(0, 40)]), broadcast("B", 1, [shirt(0, 40)])]) == 0.01
}

test "glimpses in different broadcasts aren't joined" {
  expect fee_for([broadcast("A", 1000, [shirt(0, 2)]), broadcast("B", 1000, [shirt(2, 4)])]) == 0
}

test "what can't be priced is refused" {
  sleeve = Appearance { ..shirt(0, 5), placement: "sleeve" }
  expect fee_for([broadcast("TV", 1, [sleeve])]) fails :unknown_placement("TV", _)
  expect fee_for([broadcast("TV", 1, [shirt(50, 61)])]) fails :no_audience("TV", _)
  expect fee_for([broadcast("TV", 1, []), broadcast("TV", 1, [])]) fails :repeated_broadcast("TV")
}

test "a record that ends with the audience figures is billed however it's cut, and a longer one never is" {
  cut = each(51..60)
  expect fee_for([broadcast("TV", 1_000_000, [shirt(50, cut), shirt(cut, 60)])]) == 1000
  expect fee_for([broadcast("TV", 1, [shirt(50, cut + 1), shirt(cut + 1, 61)])]) fails :no_audience(
    "TV",
    _,
  )
}

test "an amount that's too large is refused" {
  var dear = card()
  dear.placements = [Placement { name: "shirt", rate: Brl.units(Int.max_value()) }]
  tv = broadcast("TV", 1_000_000, [shirt(0, 3)])
  expect bill(dear, no_limits(), [tv], :win, by_broadcast: false) fails :too_large

  generous = Contract { sponsor: "Aurora", bonuses: Bonuses { win: Brl.units(Int.max_value()) } }
  expect bill(card(), generous, [tv], :win, by_broadcast: false) fails :too_large
}

// Each placement gets one second before a million viewers, and so earns its rate.
fn fee_near_the_limit(shirt_rate: Int, board_rate: Int, contract: Contract) -> Amount {
  rates = RateCard {
    ..card(),
    min_length_seconds: 1,
    placements: [
      Placement { name: "shirt", rate: Brl.units(shirt_rate) },
      Placement { name: "board", rate: Brl.units(board_rate) },
    ],
  }

  bill(
    rates,
    contract,
    [broadcast("TV", 1_000_000, [shirt(0, 1), board(1, 2)])],
    :win,
    by_broadcast: false,
  ).fee
}

test "the largest amount is billed, and a centavo more is refused even under a cap" {
  most = Int.max_value()
  expect fee_near_the_limit(most, 0, no_limits()).units == most
  expect fee_near_the_limit(most - 1, 1, no_limits()).units == most
  expect fee_near_the_limit(most, 1, no_limits()) fails :too_large

  capped = Contract { sponsor: "Aurora", cap: 500, bonuses: Bonuses { win: 0.01 } }
  expect fee_near_the_limit(most - 1, 0, capped) == 500
  expect fee_near_the_limit(most, 0, capped) fails :too_large
}

test "a refusal says why" {
  expect "{Problem.too_large}" == "the amount earned is too large to invoice"
  expect "{Problem.repeated_broadcast("TV")}" == "the broadcast TV is given twice"
}
