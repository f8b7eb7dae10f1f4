// Compares whole invoices with a slow model, which is written from SPEC.md and NOTES.md. It joins
// records and not seconds, has its own copy of the sample card's prices, and calls none of the
// library.
import ./billing { Invoice, Line, bill }
import ./broadcasts { Broadcast }
import ./contracts { Bonuses, Contract, MatchResult }
import ./money { Brl }
import ./rate_card { Look, Percent, Position, RateCard }
import ./samples { card }
import ./tracks { Appearance }

table Place | rate_centavos: Int {
  shirt     | 10_000
  board     | 6_000
}

table LogoSize | screen_percent: Percent | percent_weight: Int {
  small        | 0.99                    | 50
  plain        | 1                       | 100
  large        | 5                       | 200
}

type Feed = tv | stream
type Threshold = Int where 0 <= it <= 6
type Start = Int where 48 <= it <= 71
type Length = Int where 1 <= it <= 7
type Logos = Int where 0 <= it <= 3
type Viewers = Int where 0 <= it <= 9_999_999
type Centavos = Int where 0 <= it <= 1_000_000

// The records crowd around the end of the first minute, so that they often meet and cross it.
data Shot {
  feed: Feed,
  place: Place,
  start: Start,
  seconds: Length,
  size: LogoSize,
  position: Position,
  logos: Logos,
} where start + seconds <= 72

data Terms {
  max_gap: Threshold,
  min_length: Threshold,
  audiences: [[Viewers; 2]; 2],
  floor: Centavos,
  room_above_floor: Centavos?,
  win_bonus: Centavos,
  match_result: MatchResult,
}

fn Shot.end(self) -> Int { @start + @seconds }

// In millionths of a centavo, for a million viewers.
fn Shot.worth(self) -> Int {
  by_position = match @position {
    :center => 100
    :edge => 75
    :corner => 40
  }

  @place.rate_centavos * @size.percent_weight * by_position * [100, 80, 60, 60][@logos]
}

fn joined_length(shot: Shot, shots: [Shot], max_gap: Int) -> Int {
  var start = shot.start, end = shot.end()
  loop {
    other = shots.first_where(
      near => near.place == shot.place
        and near.start - end <= max_gap
        and start - near.end() <= max_gap
        and (near.start < start or near.end() > end)
    ) else return end - start
    (start, end) = (min(start, other.start), max(end, other.end()))
  }
}

fn model_line(place: Place, shots: [Shot], terms: Terms) -> Line {
  var on_screen_seconds = 0, glimpse_seconds = 0, billed_seconds = 0, exact: i128 = 0
  for feed in Feed.all {
    in_feed = shots.filter(shot => shot.feed == feed)
    for second in 0..120 {
      visible = in_feed.filter(shot => shot.start <= second < shot.end())
      if not visible.any(shot => shot.place == place) { continue }
      on_screen_seconds += 1
      lasting =
        visible.filter(shot => joined_length(shot, in_feed, terms.max_gap) >= terms.min_length)
      if not lasting.any(shot => shot.place == place) { glimpse_seconds += 1 }
      best = lasting.min_by(shot => (-shot.worth(), Int(shot.place))) else continue
      if best.place != place { continue }
      billed_seconds += 1
      exact += i128(best.worth()) * terms.audiences[Int(feed)][second / 60]
    }
  }

  centavos = exact.div_round(1_000_000_000_000, :half_even) else never
  Line {
    placement: place.name,
    on_screen_seconds,
    glimpse_seconds,
    billed_seconds,
    amount: Brl.units(Int(centavos)),
  }
}

fn model(shots: [Shot], terms: Terms) -> Invoice {
  lines = Place.all.map(place => model_line(place, shots, terms))
  exposure = lines.sum(line => line.amount.units)
  bonus = if terms.match_result == :win { terms.win_bonus } else { 0 }
  var fee = max(exposure + bonus, terms.floor)
  if terms.room_above_floor is some(room) { fee = min(fee, terms.floor + room) }
  Invoice {
    sponsor: "Aurora",
    lines,
    exposure: Brl.units(exposure),
    match_result: terms.match_result,
    bonus: Brl.units(bonus),
    adjustment: Brl.units(fee - exposure - bonus),
    fee: Brl.units(fee),
  }
}

fn Shot.appearance(self) -> Appearance {
  look = Look { screen_percent: @size.screen_percent, position: @position, competing_logos: @logos }
  Appearance { placement: @place.name, start: @start, end: @end(), look }
}

fn billed(shots: [Shot], terms: Terms) -> Invoice {
  rates = RateCard {
    ..card(),
    max_gap_seconds: terms.max_gap,
    min_length_seconds: terms.min_length,
  }

  var contract = Contract {
    sponsor: "Aurora",
    floor: Brl.units(terms.floor),
    bonuses: Bonuses { win: Brl.units(terms.win_bonus) },
  }

  if terms.room_above_floor is some(room) { contract.cap = Brl.units(terms.floor + room) }
  feeds = Feed.all.map(feed => Broadcast {
    name: feed.name,
    audience: [terms.audiences[Int(feed)][0], terms.audiences[Int(feed)][1]],
    appearances: shots.filter(shot => shot.feed == feed).map(shot => shot.appearance()),
  })

  bill(rates, contract, feeds, terms.match_result)
}

test "an invoice matches the model's" (shots: List<Shot>, terms: Terms) {
  expect billed(shots, terms) == model(shots, terms)
}

test "cutting every record into single seconds changes nothing" (shots: List<Shot>, terms: Terms) {
  pieces = shots.flat_map(shot => List.filled_by(shot.seconds, at => Shot {
    ..shot,
    start: shot.start + at,
    seconds: 1,
  }))

  expect billed(pieces, terms) == billed(shots, terms)
}

test "repeating the records or changing their order changes nothing" (
  shots: List<Shot>,
  terms: Terms,
) {
  expect billed(shots.reversed() + shots, terms) == billed(shots, terms)
}
