// Values that the tests of several modules share.
import ./rate_card { Look, Placement, PositionWeights, RateCard, SizeBand }
import ./tracks { Appearance }

pub fn card() -> RateCard {
  RateCard {
    max_gap_seconds: 2,
    min_length_seconds: 3,
    placements: [Placement { name: "shirt", rate: 100 }, Placement { name: "board", rate: 60 }],
    size_bands: [
      SizeBand { from_percent: 0, weight: 0.5 },
      SizeBand { from_percent: 1, weight: 1 },
      SizeBand { from_percent: 5, weight: 2 },
    ],
    position_weights: PositionWeights { center: 1, edge: 0.75, corner: 0.4 },
    clutter_weights: [1, 0.8, 0.6],
  }
}

// The sample card weighs these at 0.5, 1 and 2.
pub const small = Look { screen_percent: 0.5, position: :center, competing_logos: 0 }
pub const plain = Look { screen_percent: 2, position: :center, competing_logos: 0 }
pub const large = Look { screen_percent: 8, position: :center, competing_logos: 0 }

pub fn shirt(start: Int, end: Int, look: Look = plain) -> Appearance {
  Appearance { placement: "shirt", start, end, look }
}

pub fn board(start: Int, end: Int, look: Look = plain) -> Appearance {
  Appearance { placement: "board", start, end, look }
}
