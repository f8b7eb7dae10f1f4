// Chooses the one placement that each second of a broadcast is billed at.
import ./rate_card { CombinedWeight, Placement }
import ./tracks { Track }

// `placement` is a position in the rate card.
pub data Charge { placement: Size, weight: CombinedWeight }

// Says that the charge is for a visible placement, that no visible one is worth more, and that none
// before it is worth as much. There's no charge only if nothing is visible.
pub spec fn is_best_charge(
  charge: Charge?,
  placements: [Placement],
  tracks: [Track],
  second: Int,
) -> Bool {
  best = charge else return every track in tracks { track[second] is none }
  best.placement < tracks.size
    and tracks[best.placement][second] == best.weight
    and every other, track in tracks {
      if track[second] is some(weight) {
        other_worth = placements[other].rate.units * weight
        best_worth = placements[best.placement].rate.units * best.weight
        if other < best.placement { other_worth < best_worth } else { other_worth <= best_worth }
      }
    }
}

// Takes a track for each placement. They all have the same audience in a given second, so it plays
// no part in the choice.
pub fn most_valuable(placements: [Placement], tracks: [Track], second: Size) -> Charge? {
  proved require tracks.size == placements.size, every track in tracks { second < track.size }
  claim is_best_charge(result, placements, tracks, second)

  var best: Charge? = none
  for placement, track in tracks {
    weight = track[second] else continue
    charge = Charge { placement, weight }
    if best is some(leader) and worth(placements, leader) >= worth(placements, charge) { continue }
    best = charge
  }

  best
}

fn worth(placements: [Placement], charge: Charge) -> i128 {
  require charge.placement < placements.size

  i128(placements[charge.placement].rate.units) * charge.weight
}
