// Values that the tests of several modules share.
import ./broadcasts { Broadcast }
import ./contracts { Contract, SeasonTerms }
import ./rate_card { Look, Placement, PositionWeights, RateCard, SizeBand }
import ./seasons { Season }
import ./tracks { Appearance }

pub fn card() -> RateCard {
  RateCard {
    max_gap_seconds: 2,
    min_length_seconds: 3,
    placements: [Placement { name: "shirt", rate: 100 }, Placement { name: "board", rate: 60 }],
    size_bands: [
      SizeBand { from_percent: 0, weight: 0.5 },
      SizeBand { from_percent: 1, weight: 1 },
      SizeBand { from_percent: 5, weight: 2 },
    ],
    position_weights: PositionWeights { center: 1, edge: 0.75, corner: 0.4 },
    clutter_weights: [1, 0.8, 0.6],
  }
}

// The sample card weighs these at 0.5, 1 and 2.
pub const small = Look { screen_percent: 0.5, position: :center, competing_logos: 0 }
pub const plain = Look { screen_percent: 2, position: :center, competing_logos: 0 }
pub const large = Look { screen_percent: 8, position: :center, competing_logos: 0 }

pub fn shirt(start: Int, end: Int, look: Look = plain) -> Appearance {
  Appearance { placement: "shirt", start, end, look }
}

pub fn board(start: Int, end: Int, look: Look = plain) -> Appearance {
  Appearance { placement: "board", start, end, look }
}

// A broadcast of one minute.
pub fn broadcast(name: Str, viewers: Int, take appearances: List<Appearance>) -> Broadcast {
  Broadcast { name, audience: [viewers], appearances }
}

// Ten seconds of the shirt earn one real for each thousand viewers.
pub fn earning(reais: Int) -> List<Broadcast> { [broadcast("TV", reais * 1000, [shirt(0, 10)])] }

// Returns a season in which each match earns one of the amounts, with a floor of 50 and a cap of
// 120 for each.
pub fn season_of(terms: SeasonTerms?, earnings: [Int]) -> Season {
  var season =
    Season.new(card(), Contract { sponsor: "Aurora", floor: 50, cap: 120, season: terms })
  for at, reais in earnings { season.add_match("Round {at + 1}", earning(reais), :draw) }
  season
}
