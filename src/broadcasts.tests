import ./rate_card { full_weight }
import ./samples { board, card, large, shirt }

fn usage(on_screen: Int, glimpses: Int, billed: Int, weighted_viewers: Int) -> Usage {
  Usage {
    on_screen_seconds: on_screen,
    glimpse_seconds: glimpses,
    billed_seconds: billed,
    weighted_audience: big.Integer.from_int(weighted_viewers * full_weight),
  }
}

// Returns the shirt's usage and the board's, with 10 viewers in one minute and 1,000 in the next.
fn metered(take appearances: List<Appearance>) -> List<Usage> {
  meter(card(), Broadcast { name: "TV", audience: [10, 1000], appearances })
}

test "each second has the audience of its own minute" {
  expect metered([shirt(58, 63)]) == [usage(5, 0, 5, 3020), usage(0, 0, 0, 0)]
}

test "a second in which two placements are seen is billed once" {
  expect metered([shirt(0, 10), board(5, 20)]) == [usage(10, 0, 10, 100), usage(15, 0, 10, 100)]
}

test "a glimpse doesn't displace a cheaper placement" {
  expect metered([shirt(4, 6, large), board(0, 10)]) == [usage(2, 2, 0, 0), usage(10, 0, 10, 100)]
}

test "an appearance counts its whole length, even if it's outranked for most of it" {
  expect metered([shirt(0, 9), board(0, 10)]) == [usage(9, 0, 9, 90), usage(10, 0, 1, 10)]
}

test "a joined interruption isn't billed, so another placement can have it" {
  expect metered([shirt(0, 2), shirt(4, 6)]) == [usage(4, 0, 4, 40), usage(0, 0, 0, 0)]
  expect metered([shirt(0, 2), shirt(4, 6), board(0, 6)])
    == [usage(4, 0, 4, 40), usage(6, 0, 2, 20)]
}

test "glimpses of different placements aren't joined" {
  expect metered([shirt(0, 2), board(2, 4)]) == [usage(2, 2, 0, 0), usage(2, 2, 0, 0)]
}
