// Measures how much each placement was seen in one broadcast.
import big
import ./charges { Charge, is_best_charge, most_valuable }
import ./glimpses { is_long_enough }
import ./rate_card { Count, RateCard }
import ./tracks { Appearance, Track, is_best_weight, shows }

// `audience` has the viewers in each minute, from minute 0, and so sets the broadcast's length.
pub data Broadcast { name: Text, audience: List<Count>, appearances: List<Appearance> }

pub fn Broadcast.length(self) -> Size { @audience.size * 60 }

pub spec fn Broadcast.has_audience_throughout(self) -> Bool {
  every appearance in @appearances { appearance.end <= @audience.size * 60 }
}

spec fn Broadcast.is_on_screen(self, second: Int) -> Bool {
  any appearance in @appearances { appearance.start <= second < appearance.end }
}

pub spec fn Broadcast.seconds_on_screen(self) -> Int {
  range_list(0, @audience.size * 60).count(second => @is_on_screen(second))
}

// Each placement's track before and after its glimpses are discarded, and each second's charge.
pub data Timeline { seen: List<Track>, kept: List<Track>, charges: List<Charge?> }

// What one placement got from one broadcast. `weighted_audience` is the sum, over the billed
// seconds, of the viewers times the CombinedWeight.
pub data Usage {
  on_screen_seconds: Int,
  glimpse_seconds: Int,
  billed_seconds: Int,
  weighted_audience: big.Integer,
}

pub fn timeline(card: RateCard, broadcast: Broadcast) -> Timeline {
  proved require broadcast.has_audience_throughout()
  claim result.seen.size == card.placements.size and result.kept.size == card.placements.size
  claim result.charges.size == broadcast.length()
  claim every at, placement in card.placements {
    seen = result.seen[at]
    kept = result.kept[at]
    seen.size == broadcast.length()
      and kept.size == broadcast.length()
      and every second in 0..broadcast.length() {
        counts = is_long_enough(seen, card.max_gap_seconds, card.min_length_seconds, second)
        is_best_weight(seen[second], card, broadcast.appearances, placement.name, second)
          and kept[second] == if counts { seen[second] } else { none }
      }
  }

  claim every second, charge in result.charges {
    is_best_charge(charge, card.placements, result.kept, second)
  }

  // Nobody pays for a second in which no record shows the placement that's charged.
  claim every second, charge in result.charges {
    if charge is some(paid) {
      paid.placement < card.placements.size and any appearance in broadcast.appearances {
        shows(appearance, card.placements[paid.placement].name, second)
      }
    }
  }

  length = broadcast.length()
  seen = card.placements.map(
    placement => tracks.lay_out(card, broadcast.appearances, placement.name, length)
  )
  timeline_of_tracks(card, seen, length)
}

fn timeline_of_tracks(card: RateCard, take seen: List<Track>, length: Size) -> Timeline {
  kept = seen.map(track => glimpses.discard(track, card.max_gap_seconds, card.min_length_seconds))
  charges = List.filled_by(length, second => most_valuable(card.placements, kept, second))
  Timeline { seen, kept, charges }
}

// The sum of the viewers times the weight, over the seconds that are charged to the placement.
pub spec fn audience_charged(charges: [Charge?], audience: [Count], placement: Int) -> Int {
  range_list(0, charges.size).sum(second => {
    if charges[second] is some(paid) and paid.placement == placement {
      paid.weight * (audience.get(second / 60) else 0)
    } else {
      0
    }
  })
}

fn Timeline.usage(self, audience: [Count], placement: Size) -> Usage {
  require @charges.size == audience.size * 60
  claim result.billed_seconds == @charges.count(charge => charge?.placement == placement)
  claim result.weighted_audience.value() == audience_charged(@charges, audience, placement)

  var weighted_audience = big.Integer.from_int(0)
  for second, charge in @charges {
    invariant weighted_audience.value() == audience_charged(@charges[..second], audience, placement)

    if charge is some(paid) and paid.placement == placement {
      weighted_audience =
        weighted_audience.add(big.Integer.from_int(paid.weight).mul_int(audience[second / 60]))
    }
  }

  on_screen_seconds = @seen[placement].count(weight => weight is not none)
  Usage {
    on_screen_seconds,
    glimpse_seconds: on_screen_seconds - @kept[placement].count(weight => weight is not none),
    billed_seconds: @charges.count(charge => charge?.placement == placement),
    weighted_audience,
  }
}

// Returns the usage of each of the card's placements, in the card's order.
pub fn meter(card: RateCard, broadcast: Broadcast) -> List<Usage> {
  proved require broadcast.has_audience_throughout()
  claim result.size == card.placements.size

  claim every placement, usage in result {
    charged = timeline(card, broadcast).charges
    usage.billed_seconds == charged.count(charge => charge?.placement == placement)
      and usage.weighted_audience.value()
        == audience_charged(charged, broadcast.audience, placement)
  }

  // Overlapping placements never add up to more time than the sponsor was on screen.
  claim result.sum(usage => usage.billed_seconds) <= broadcast.seconds_on_screen()

  seconds = timeline(card, broadcast)
  usages =
    List.filled_by(card.placements.size, placement => seconds.usage(broadcast.audience, placement))
  proof billed_once(usages, seconds.charges)
  proof charged_on_screen(broadcast, seconds.charges, usages.size)
  usages
}

// Each charge is counted by one placement only.
proof fn billed_once(usages: [Usage], charges: [Charge?]) {
  require every placement, usage in usages {
    usage.billed_seconds == charges.count(charge => charge?.placement == placement)
  }

  claim usages.sum(usage => usage.billed_seconds) == charged_below(charges, usages.size)

  if usages.size > 0 { billed_once(usages[..usages.size - 1], charges) }
}

spec fn charged_below(charges: [Charge?], limit: Int) -> Int {
  charges.count(charge => charge is some(paid) and paid.placement < limit)
}

proof fn charged_on_screen(broadcast: Broadcast, charges: [Charge?], limit: Int) {
  require every second, charge in charges { charge is none or broadcast.is_on_screen(second) }
  claim charged_below(charges, limit)
    <= range_list(0, charges.size).count(second => broadcast.is_on_screen(second))

  if charges.size > 0 {
    charged_on_screen(broadcast, charges[..charges.size - 1], limit)
  }
}
