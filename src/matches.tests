// A generated match, with its own rate card and contract, and the values that `bill` takes for it.
import ./broadcasts { Broadcast }
import ./contracts { Bonuses, Contract, MatchResult }
import ./money { Brl }
import ./rate_card {
  Look, Percent, Placement, Position, PositionWeights, RateCard, SizeBand, Weight,
}
import ./tracks { Appearance }

// Some of the names differ only a little, so that a loose comparison would mix them up.
pub const sponsor = "Café Sol"
pub const place_names: List<Text> = ["shirt", "board", "Shirt", "board 2"]
pub const feed_names: List<Text> = ["Rádio", "Radio", "Rádio 2"]

pub type Feed = Int where 0 <= it <= 2
pub type Place = Int where 0 <= it <= 3
pub type Threshold = Int where 0 <= it <= 6
pub type Start = Int where 48 <= it <= 71
pub type Length = Int where 1 <= it <= 7
pub type Logos = Int where 0 <= it <= 4
pub type Viewers = Int where 0 <= it <= 9_999_999
pub type Centavos = Int where 0 <= it <= 1_000_000
pub type WholePercent = Int where 0 <= it <= 10
pub type BandWidth = Int where 1 <= it <= 4
pub type Few = Int where 1 <= it <= 4
pub type Units = Int where 0 <= it <= 1_000_000

// A rate in centavos, or a weight in ten-thousandths. The round ones make ties common.
pub type Figure = round(Few) | any_size(Units)

pub fn Figure.units(self) -> Int {
  match self {
    :round(halves) => halves * 5000
    :any_size(units) => units
  }
}

pub data Band { width: BandWidth, weight: Figure }

pub type Rates = List<Figure> where 1 <= it.size <= 4
pub type Bands = List<Band> where 1 <= it.size <= 4
pub type Clutter = List<Figure> where 1 <= it.size <= 4
pub type Minutes = List<Viewers> where 2 <= it.size <= 3
pub type Audiences = List<Minutes> where 1 <= it.size <= 3

// `by_position` is for the center, an edge and a corner, and `bonuses` for a win, a draw and a
// loss.
pub data Terms {
  max_gap: Threshold,
  min_length: Threshold,
  rates: Rates,
  bands: Bands,
  by_position: [Figure; 3],
  by_clutter: Clutter,
  audiences: Audiences,
  floor: Centavos,
  room_above_floor: Centavos?,
  bonuses: [Centavos; 3],
  match_result: MatchResult,
}

// The records crowd around the end of the first minute, so that they often meet and cross it.
pub data Shot {
  feed: Feed,
  place: Place,
  start: Start,
  seconds: Length,
  percent: WholePercent,
  is_just_under: Bool,
  position: Position,
  logos: Logos,
} where start + seconds <= 72

pub fn Shot.end(self) -> Int { @start + @seconds }

// The logo's size in hundredths of a percent. It's often on a band's edge, or just under it.
pub fn Shot.size(self) -> Int { max(@percent * 100 - Int(@is_just_under), 1) }

// Moves the shot to one of the broadcasts and placements that the match has.
pub fn Shot.fitted(self, terms: Terms) -> Shot {
  Shot { ..self, feed: @feed % terms.audiences.size, place: @place % terms.rates.size }
}

pub fn Shot.appearance(self) -> Appearance {
  look = Look {
    screen_percent: Percent.units(@size()),
    position: @position,
    competing_logos: @logos,
  }

  Appearance { placement: place_names[@place], start: @start, end: @end(), look }
}

// In hundredths of a percent.
pub fn Terms.band_start(self, band: Int) -> Int { @bands[..band].sum(below => below.width * 100) }

fn Figure.weight(self) -> Weight { Weight.units(@units()) }

pub fn Terms.card(self) -> RateCard {
  RateCard {
    max_gap_seconds: @max_gap,
    min_length_seconds: @min_length,
    placements: List.filled_by(@rates.size, at => Placement {
      name: place_names[at],
      rate: Brl.units(@rates[at].units()),
    }),
    size_bands: List.filled_by(@bands.size, at => SizeBand {
      from_percent: Percent.units(@band_start(at)),
      weight: @bands[at].weight.weight(),
    }),
    position_weights: PositionWeights {
      center: @by_position[0].weight(),
      edge: @by_position[1].weight(),
      corner: @by_position[2].weight(),
    },
    clutter_weights: @by_clutter.map(figure => figure.weight()),
  }
}

pub fn Terms.contract(self) -> Contract {
  Contract {
    sponsor,
    floor: Brl.units(@floor),
    cap: if @room_above_floor is some(room) { Brl.units(@floor + room) } else { none },
    bonuses: Bonuses {
      win: Brl.units(@bonuses[0]),
      draw: Brl.units(@bonuses[1]),
      loss: Brl.units(@bonuses[2]),
    },
  }
}

// Takes shots that have been fitted.
pub fn Terms.broadcasts(self, shots: [Shot]) -> List<Broadcast> {
  List.filled_by(@audiences.size, feed => Broadcast {
    name: feed_names[feed],
    audience: @audiences[feed].map(viewers => viewers),
    appearances: shots.filter(shot => shot.feed == feed).map(shot => shot.appearance()),
  })
}
