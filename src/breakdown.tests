import ./billing { BroadcastRow, Invoice, bill }
import ./broadcasts { Broadcast }
import ./contracts { Contract }
import ./money { Amount, Brl }
import ./rate_card { Placement, RateCard }
import ./samples { board, broadcast, card, shirt }

fn row(name: Str, billed_seconds: Int, amount: Amount) -> BroadcastRow {
  BroadcastRow { broadcast: name, billed_seconds, amount }
}

fn divided(broadcasts: [Broadcast], rates: RateCard = card()) -> Invoice {
  bill(rates, Contract { sponsor: "Aurora" }, broadcasts, :draw, by_broadcast: true)
}

test "a line has the broadcasts that billed it, and the exposure has them all, in the order given" {
  invoice = divided([
    broadcast("Stream", 500_000, [shirt(0, 10), board(0, 10)]),
    broadcast("Radio", 900_000, [shirt(0, 2)]),
    broadcast("Cinema", 0, [board(0, 5)]),
    broadcast("TV", 2_000_000, [shirt(0, 10), board(5, 20)]),
  ])

  expect invoice.lines[0].broadcasts == [row("Stream", 10, 500), row("TV", 10, 2000)]
  expect invoice.lines[1].broadcasts == [row("Cinema", 5, 0), row("TV", 10, 1200)]
  expect invoice.broadcasts
    == [row("Stream", 10, 500), row("Radio", 0, 0), row("Cinema", 5, 0), row("TV", 20, 3200)]
}

test "a match with no broadcasts has empty lists of rows" {
  invoice = divided([])
  expect invoice.broadcasts == [] and invoice.lines.all(line => line.broadcasts == [])
}

test "the rows add up to their line, even if each would round to nothing" {
  // Each viewer of the shirt is worth a hundredth of a centavo a second.
  invoice = divided([
    broadcast("A", 1, [shirt(0, 40)]),
    broadcast("B", 1, [shirt(0, 40)]),
    broadcast("C", 1, [shirt(0, 45)]),
    broadcast("D", 1, [shirt(0, 40)]),
  ])

  rows = [row("A", 40, 0.01), row("B", 40, 0), row("C", 45, 0.01), row("D", 40, 0)]
  expect invoice.exposure == 0.02
  expect invoice.lines[0].broadcasts == rows and invoice.broadcasts == rows
}

test "the largest amount can be divided" {
  shirt_only = [Placement { name: "shirt", rate: Brl.units(Int.max_value()) }]
  rates = RateCard { ..card(), min_length_seconds: 1, placements: shirt_only }
  halves = [broadcast("A", 500_000, [shirt(0, 1)]), broadcast("B", 500_000, [shirt(0, 1)])]
  half = Brl.units(Int.max_value() / 2)
  expect divided(halves, rates).broadcasts == [row("A", 1, half + 0.01), row("B", 1, half)]
}
