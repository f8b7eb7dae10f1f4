// Compares whole invoices with a slow model, which is written from SPEC.md and NOTES.md. It joins
// records and not seconds, and calls none of the library.
import ./billing { Invoice, Line, bill }
import ./matches { Shot, Terms, place_names, sponsor }
import ./money { Brl }

// In trillionths of a centavo, for a million viewers.
fn worth(shot: Shot, terms: Terms) -> i128 {
  var band = 0
  while band + 1 < terms.bands.size and shot.size() >= terms.band_start(band + 1) { band += 1 }

  by_position = match shot.position {
    :center => terms.by_position[0]
    :edge => terms.by_position[1]
    :corner => terms.by_position[2]
  }

  by_clutter = terms.by_clutter.first_items(shot.logos + 1).last() else never
  i128(terms.rates[shot.place].units()) * terms.bands[band].weight.units() * by_position.units()
    * by_clutter.units()
}

fn joined_length(shot: Shot, shots: [Shot], max_gap: Int) -> Int {
  var start = shot.start, end = shot.end()
  loop {
    other = shots.first_where(
      near => near.place == shot.place
        and near.start - end <= max_gap
        and start - near.end() <= max_gap
        and (near.start < start or near.end() > end)
    ) else return end - start
    (start, end) = (min(start, other.start), max(end, other.end()))
  }
}

fn model_line(place: Int, shots: [Shot], terms: Terms) -> Line {
  var on_screen_seconds = 0, glimpse_seconds = 0, billed_seconds = 0, exact: i128 = 0
  for feed, audience in terms.audiences {
    in_feed = shots.filter(shot => shot.feed == feed)
    for second in 0..audience.size * 60 {
      visible = in_feed.filter(shot => shot.start <= second < shot.end())
      if not visible.any(shot => shot.place == place) { continue }
      on_screen_seconds += 1
      lasting =
        visible.filter(shot => joined_length(shot, in_feed, terms.max_gap) >= terms.min_length)
      if not lasting.any(shot => shot.place == place) { glimpse_seconds += 1 }
      best = lasting.min_by(shot => (-worth(shot, terms), shot.place)) else continue
      if best.place != place { continue }
      billed_seconds += 1
      exact += worth(best, terms) * audience[second / 60]
    }
  }

  centavos = exact.div_round(1_000_000_000_000_000_000, :half_even) else never
  Line {
    placement: place_names[place],
    on_screen_seconds,
    glimpse_seconds,
    billed_seconds,
    amount: Brl.units(Int(centavos)),
  }
}

// Takes shots that have been fitted.
pub fn model(shots: [Shot], terms: Terms) -> Invoice {
  lines = List.filled_by(terms.rates.size, place => model_line(place, shots, terms))
  exposure = lines.sum(line => line.amount.units)
  bonus = match terms.match_result {
    :win => terms.bonuses[0]
    :draw => terms.bonuses[1]
    :loss => terms.bonuses[2]
  }

  var fee = max(exposure + bonus, terms.floor)
  if terms.room_above_floor is some(room) { fee = min(fee, terms.floor + room) }
  Invoice {
    sponsor,
    lines,
    exposure: Brl.units(exposure),
    match_result: terms.match_result,
    bonus: Brl.units(bonus),
    adjustment: Brl.units(fee - exposure - bonus),
    fee: Brl.units(fee),
  }
}

fn billed(shots: [Shot], terms: Terms) -> Invoice {
  broadcasts = terms.broadcasts(shots.map(shot => shot.fitted(terms)))
  bill(terms.card(), terms.contract(), broadcasts, terms.match_result)
}

test "an invoice matches the model's" (shots: List<Shot>, terms: Terms) {
  expect billed(shots, terms) == model(shots.map(shot => shot.fitted(terms)), terms)
}

test "cutting every record into single seconds changes nothing" (shots: List<Shot>, terms: Terms) {
  pieces = shots.flat_map(shot => List.filled_by(shot.seconds, at => Shot {
    ..shot,
    start: shot.start + at,
    seconds: 1,
  }))

  expect billed(pieces, terms) == billed(shots, terms)
}

test "repeating the records or changing their order changes nothing" (
  shots: List<Shot>,
  terms: Terms,
) {
  expect billed(shots.reversed() + shots, terms) == billed(shots, terms)
}
