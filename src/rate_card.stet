// The club's prices: a rate for each placement, and the weights that adjust it.
import json { Json }
import ./fields { Count, Name }
import ./money { Amount }

// A factor on a placement's rate. The upper limit lets the product of three fit in an Int.
pub type Weight = Decimal(4) where 0 <= it <= 100, "must be 0 to 100"

// The product of a size, a position and a clutter weight, where `full_weight` stands for 1.
pub type CombinedWeight = Int where 0 <= it <= 1_000_000_000_000_000_000

pub const full_weight = 1_000_000_000_000

pub type Percent = Decimal(2) where 0 <= it <= 100, "must be 0 to 100"
pub type Position = center | edge | corner

// How a logo looks on screen. One that takes none of it wasn't seen, so it has no Look to bill.
pub data Look { screen_percent: Percent, position: Position, competing_logos: Count }
  where screen_percent > 0, "screen_percent must be at least 0.01"

// A place where a logo is shown. `rate` is the price of one second before a million viewers.
pub data Placement { name: Name, rate: Amount }

pub type Placements = List<Placement> where has_unique_names(it), "can't repeat a name"

// The weight of a logo that covers at least `from_percent` of the screen, up to the next band.
pub data SizeBand { from_percent: Percent, weight: Weight }

pub type SizeBands = List<SizeBand> where rises_from_zero(it), "must start at 0 percent and rise"

pub data PositionWeights { center: Weight, edge: Weight, corner: Weight }

// The weights for no competing logo, one, two and so on. The last also covers any larger number.
pub type ClutterWeights = List<Weight> where it.size > 0, "can't be empty"

pub data RateCard {
  max_gap_seconds: Count,     // The longest interruption that's joined.
  min_length_seconds: Count,  // The shortest appearance that earns anything, after joining.
  placements: Placements,
  size_bands: SizeBands,
  position_weights: PositionWeights,
  clutter_weights: ClutterWeights,
}

pub RateCard is Json

// A sheet's cells are trimmed, so spaces around a name can't tell two placements apart.
fn has_unique_names(placements: [Placement]) -> Bool {
  every i in 0..placements.size {
    every j in 0..i { placements[j].name.trim() != placements[i].name.trim() }
  }
}

fn rises_from_zero(bands: [SizeBand]) -> Bool {
  bands.size > 0
    and bands[0].from_percent == 0
    and every i in 1..bands.size { bands[i - 1].from_percent < bands[i].from_percent }
}

// Says that the percent is at least the band's own, and under that of every later band.
spec fn is_in_band(bands: [SizeBand], at: Int, screen_percent: Percent) -> Bool {
  bands[at].from_percent <= screen_percent
    and every later in at + 1..bands.size { screen_percent < bands[later].from_percent }
}

// Says that `weight` is the exact product of the card's three weights for the look. Each of those
// is in ten-thousandths, so their product is in the trillionths of a CombinedWeight.
spec fn is_weight_of(weight: Int, card: RateCard, look: Look) -> Bool {
  by_position = match look.position {
    :center => card.position_weights.center
    :edge => card.position_weights.edge
    :corner => card.position_weights.corner
  }

  clutter = card.clutter_weights
  by_clutter = clutter.get(look.competing_logos) else clutter[clutter.size - 1]
  any at, band in card.size_bands {
    is_in_band(card.size_bands, at, look.screen_percent)
      and weight == band.weight.units * by_position.units * by_clutter.units
  }
}

pub fn RateCard.weigh(self, look: Look) -> CombinedWeight {
  claim is_weight_of(result, self, look)
  claim never panics

  @size_weight(look.screen_percent).units * @position_weight(look.position).units
    * @clutter_weight(look.competing_logos).units
}

fn RateCard.size_weight(self, screen_percent: Percent) -> Weight {
  band = @size_bands.last_where(band => band.from_percent <= screen_percent)
    else panic("the first band starts at 0")
  band.weight
}

fn RateCard.position_weight(self, position: Position) -> Weight {
  match position {
    :center => @position_weights.center
    :edge => @position_weights.edge
    :corner => @position_weights.corner
  }
}

fn RateCard.clutter_weight(self, competing_logos: Count) -> Weight {
  @clutter_weights[min(competing_logos, @clutter_weights.size - 1)]
}
