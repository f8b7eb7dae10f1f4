// Compares whole invoices with a slow model, which is written from SPEC.md and NOTES.md. It joins
// records and not seconds, and calls none of the library.
import ./billing { BroadcastRow, Invoice, Line, bill }
import ./matches { Shot, Terms, feed_names, place_names, sponsor }
import ./money { Brl }

// In trillionths of a centavo, for a million viewers.
fn worth(shot: Shot, terms: Terms) -> i128 {
  var band = 0
  while band + 1 < terms.bands.size and shot.size() >= terms.band_start(band + 1) { band += 1 }

  by_position = match shot.position {
    :center => terms.by_position[0]
    :edge => terms.by_position[1]
    :corner => terms.by_position[2]
  }

  by_clutter = terms.by_clutter.first_items(shot.logos + 1).last() else never
  i128(terms.rates[shot.place].units()) * terms.bands[band].weight.units() * by_position.units()
    * by_clutter.units()
}

fn joined_length(shot: Shot, shots: [Shot], max_gap: Int) -> Int {
  var start = shot.start, end = shot.end()
  loop {
    other = shots.first_where(
      near => near.place == shot.place
        and near.start - end <= max_gap
        and start - near.end() <= max_gap
        and (near.start < start or near.end() > end)
    ) else return end - start
    (start, end) = (min(start, other.start), max(end, other.end()))
  }
}

const centavo: i128 = 1_000_000_000_000_000_000

// A placement's billed seconds in one broadcast, and their exact price.
data Earned { feed: Int, seconds: Int = 0, exact: i128 = 0 }

// Hands out the line's centavos one at a time, each to the first of those that are owed the most.
fn model_rows(by_feed: [Earned], centavos: i128) -> List<BroadcastRow> {
  billed = by_feed.filter(earned => earned.seconds > 0)
  var paid = billed.map(earned => earned.exact / centavo)
  while paid.sum() < centavos {
    owed = List.filled_by(billed.size, at => billed[at].exact - paid[at] * centavo)
    paid[owed.find(owed.max() else never) else never] += 1
  }

  List.filled_by(billed.size, at => BroadcastRow {
    broadcast: feed_names[billed[at].feed],
    billed_seconds: billed[at].seconds,
    amount: Brl.units(Int(paid[at])),
  })
}

fn model_total(name: Str, lines: [Line]) -> BroadcastRow {
  above = lines.flat_map(line => line.broadcasts else never).filter(row => row.broadcast == name)
  BroadcastRow {
    broadcast: name,
    billed_seconds: above.sum(row => row.billed_seconds),
    amount: Brl.units(above.sum(row => row.amount.units)),
  }
}

fn model_line(place: Int, shots: [Shot], terms: Terms, by_broadcast: Bool) -> Line {
  var on_screen_seconds = 0, glimpse_seconds = 0
  var by_feed = List.filled_by(terms.audiences.size, feed => Earned { feed })
  for feed, audience in terms.audiences {
    in_feed = shots.filter(shot => shot.feed == feed)
    for second in 0..audience.size * 60 {
      visible = in_feed.filter(shot => shot.start <= second < shot.end())
      if not visible.any(shot => shot.place == place) { continue }
      on_screen_seconds += 1
      lasting =
        visible.filter(shot => joined_length(shot, in_feed, terms.max_gap) >= terms.min_length)
      if not lasting.any(shot => shot.place == place) { glimpse_seconds += 1 }
      best = lasting.min_by(shot => (-worth(shot, terms), shot.place)) else continue
      if best.place != place { continue }
      by_feed[feed].seconds += 1
      by_feed[feed].exact += worth(best, terms) * audience[second / 60]
    }
  }

  centavos = by_feed.sum(earned => earned.exact).div_round(centavo, :half_even) else never
  Line {
    placement: place_names[place],
    on_screen_seconds,
    glimpse_seconds,
    billed_seconds: by_feed.sum(earned => earned.seconds),
    amount: Brl.units(Int(centavos)),
    broadcasts: if by_broadcast { model_rows(by_feed, centavos) } else { none },
  }
}

// Takes shots that have been fitted.
pub fn model(shots: [Shot], terms: Terms, by_broadcast: Bool = false) -> Invoice {
  lines = List.filled_by(terms.rates.size, place => model_line(place, shots, terms, by_broadcast))
  exposure = lines.sum(line => line.amount.units)
  bonus = match terms.match_result {
    :win => terms.bonuses[0]
    :draw => terms.bonuses[1]
    :loss => terms.bonuses[2]
  }

  var fee = max(exposure + bonus, terms.floor)
  if terms.room_above_floor is some(room) { fee = min(fee, terms.floor + room) }
  Invoice {
    sponsor,
    lines,
    exposure: Brl.units(exposure),
    broadcasts: if by_broadcast {
      feed_names[..terms.audiences.size].map(name => model_total(name, lines))
    } else {
      none
    },
    match_result: terms.match_result,
    bonus: Brl.units(bonus),
    adjustment: Brl.units(fee - exposure - bonus),
    fee: Brl.units(fee),
  }
}

fn billed(shots: [Shot], terms: Terms, by_broadcast: Bool = false) -> Invoice {
  broadcasts = terms.broadcasts(shots.map(shot => shot.fitted(terms)))
  bill(terms.card(), terms.contract(), broadcasts, terms.match_result, by_broadcast)
}

test "an invoice matches the model's" (shots: List<Shot>, terms: Terms) {
  expect billed(shots, terms) == model(shots.map(shot => shot.fitted(terms)), terms)
}

test "each broadcast's rows match the model's" (shots: List<Shot>, terms: Terms) {
  expect billed(shots, terms, by_broadcast: true)
    == model(shots.map(shot => shot.fitted(terms)), terms, by_broadcast: true)
}

test "cutting every record into single seconds changes nothing" (shots: List<Shot>, terms: Terms) {
  pieces = shots.flat_map(shot => List.filled_by(shot.seconds, at => Shot {
    ..shot,
    start: shot.start + at,
    seconds: 1,
  }))

  expect billed(pieces, terms) == billed(shots, terms)
}

test "repeating the records or changing their order changes nothing" (
  shots: List<Shot>,
  terms: Terms,
) {
  expect billed(shots.reversed() + shots, terms) == billed(shots, terms)
}
