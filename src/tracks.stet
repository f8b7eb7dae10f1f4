// Lays a placement's appearances out second by second. All later steps work from that track and not
// from the records, so it makes no difference how staff ordered, repeated or split them.
import ./rate_card { CombinedWeight, Look, RateCard }

// A record of a logo on screen, in seconds from the start of a broadcast. It covers the second
// `start`, and not the second `end`, so a record that starts where another ends adjoins it.
pub data Appearance { placement: Text, start: Int, end: Int, look: Look } where 0 <= start < end

// One placement's weight in each second of a broadcast, or none where it isn't on screen.
pub type Track = List<CombinedWeight?>

pub spec fn shows(appearance: Appearance, placement: Str, second: Int) -> Bool {
  appearance.placement == placement and appearance.start <= second < appearance.end
}

// Says that `weight` is the highest among the records of that second, or none if there are none.
pub spec fn is_best_weight(
  weight: CombinedWeight?,
  card: RateCard,
  appearances: [Appearance],
  placement: Str,
  second: Int,
) -> Bool {
  (every appearance in appearances {
    if shows(appearance, placement, second) {
      weight is some(best) and card.weigh(appearance.look) <= best
    }
  })
    and if weight is some(best) {
      any appearance in appearances {
        shows(appearance, placement, second) and card.weigh(appearance.look) == best
      }
    }
}

// Returns the placement's track for the first `length` seconds.
pub fn lay_out(card: RateCard, appearances: [Appearance], placement: Str, length: Size) -> Track {
  proved require every appearance in appearances { appearance.end <= length }
  claim result.size == length
  claim every second in 0..length {
    is_best_weight(result[second], card, appearances, placement, second)
  }

  var track: Track = List.filled(length, none)
  for appearance in appearances {
    if appearance.placement == placement {
      raise(edit track, appearance.start, appearance.end, card.weigh(appearance.look))
    }
  }

  track
}

// Makes the seconds in `start..end` weigh at least `weight`.
fn raise(edit track: Track, start: Int, end: Int, weight: CombinedWeight) {
  require 0 <= start <= end <= track.size
  claim track.size == (old track).size
  claim every second in 0..track.size {
    spec before = (old track)[second]
    track[second] == if start <= second < end { max(before else weight, weight) } else { before }
  }

  for second in start..end { track[second] = max(track[second] else weight, weight) }
}
