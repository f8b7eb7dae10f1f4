// Measures how much each placement was seen in one broadcast.
import big
import ./charges { Charge, is_best_charge, most_valuable }
import ./fields { Count }
import ./glimpses { is_long_enough }
import ./rate_card { CombinedWeight, RateCard }
import ./tracks { Appearance, Track, is_best_weight, shows }

// `audience` has the viewers in each minute, from minute 0, and so sets the broadcast's length.
pub data Broadcast { name: Text, audience: List<Count>, appearances: List<Appearance> }

pub fn Broadcast.length(self) -> Size { @audience.size * 60 }

pub spec fn Broadcast.has_audience_throughout(self) -> Bool {
  every appearance in @appearances { appearance.end <= @audience.size * 60 }
}

spec fn Broadcast.is_on_screen(self, second: Int) -> Bool {
  any appearance in @appearances { appearance.start <= second < appearance.end }
}

pub spec fn Broadcast.seconds_on_screen(self) -> Int {
  range_list(0, @audience.size * 60).count(second => @is_on_screen(second))
}

spec fn Broadcast.is_showing(self, placement: Str, second: Int) -> Bool {
  any appearance in @appearances { shows(appearance, placement, second) }
}

pub spec fn Broadcast.seconds_showing(self, placement: Str) -> Int {
  range_list(0, @audience.size * 60).count(second => @is_showing(placement, second))
}

// Each placement's track before and after its glimpses are discarded, and each second's charge.
pub data Timeline { seen: List<Track>, kept: List<Track>, charges: List<Charge?> }

// What one placement got from one broadcast. `weighted_audience` is the sum, over the billed
// seconds, of the viewers times the CombinedWeight.
pub data Usage {
  on_screen_seconds: Int,
  glimpse_seconds: Int,
  billed_seconds: Int,
  weighted_audience: big.Integer,
}

// Says that no more seconds are glimpses or billed than were on screen.
pub spec fn Usage.is_within_screen_time(self) -> Bool {
  @glimpse_seconds >= 0
    and @billed_seconds >= 0
    and @glimpse_seconds + @billed_seconds <= @on_screen_seconds
}

// Says that nothing is negative, and that there's no audience to pay for without a billed second.
pub spec fn Usage.only_billed_seconds_earn(self) -> Bool {
  @billed_seconds >= 0
    and @weighted_audience.value() >= 0
    and (@billed_seconds > 0 or @weighted_audience.value() == 0)
}

// Says that the logo is on screen, in an appearance that's still too short after joining.
spec fn is_glimpse(card: RateCard, track: [CombinedWeight?], second: Int) -> Bool {
  track[second] is not none
    and not is_long_enough(track, card.max_gap_seconds, card.min_length_seconds, second)
}

pub spec fn seconds_glimpsed(card: RateCard, track: [CombinedWeight?]) -> Int {
  range_list(0, track.size).count(second => is_glimpse(card, track, second))
}

pub fn timeline(card: RateCard, broadcast: Broadcast) -> Timeline {
  proved require broadcast.has_audience_throughout()
  claim result.seen.size == card.placements.size and result.kept.size == card.placements.size
  claim result.charges.size == broadcast.length()
  claim every at, placement in card.placements {
    seen = result.seen[at]
    kept = result.kept[at]
    seen.size == broadcast.length()
      and kept.size == broadcast.length()
      and every second in 0..broadcast.length() {
        counts = is_long_enough(seen, card.max_gap_seconds, card.min_length_seconds, second)
        is_best_weight(seen[second], card, broadcast.appearances, placement.name, second)
          and kept[second] == if counts { seen[second] } else { none }
      }
  }

  claim every second, charge in result.charges {
    is_best_charge(charge, card.placements, result.kept, second)
  }

  // Nobody pays for a second in which no record shows the placement that's charged.
  claim every second, charge in result.charges {
    if charge is some(paid) {
      paid.placement < card.placements.size and any appearance in broadcast.appearances {
        shows(appearance, card.placements[paid.placement].name, second)
      }
    }
  }

  length = broadcast.length()
  seen = card.placements.map(
    placement => tracks.lay_out(card, broadcast.appearances, placement.name, length)
  )
  timeline_of_tracks(card, seen, length)
}

fn timeline_of_tracks(card: RateCard, take seen: List<Track>, length: Size) -> Timeline {
  proved require seen.size == card.placements.size, every track in seen { track.size == length }

  kept = seen.map(track => glimpses.discard(track, card.max_gap_seconds, card.min_length_seconds))
  charges = List.filled_by(length, second => most_valuable(card.placements, kept, second))
  Timeline { seen, kept, charges }
}

// The sum of the viewers times the weight, over the seconds that are charged to the placement.
pub spec fn audience_charged(charges: [Charge?], audience: [Count], placement: Int) -> Int {
  range_list(0, charges.size).sum(second => {
    if charges[second] is some(paid) and paid.placement == placement {
      paid.weight * (audience.get(second / 60) else 0)
    } else {
      0
    }
  })
}

spec fn seconds_in(track: [CombinedWeight?]) -> Int { track.count(weight => weight is not none) }

fn Timeline.usage(self, audience: [Count], placement: Size) -> Usage {
  require @charges.size == audience.size * 60, placement < @seen.size, placement < @kept.size
  claim result.on_screen_seconds == seconds_in(@seen[placement])
  claim result.glimpse_seconds == seconds_in(@seen[placement]) - seconds_in(@kept[placement])
  claim result.billed_seconds == @charges.count(charge => charge?.placement == placement)
  claim result.weighted_audience.value() == audience_charged(@charges, audience, placement)

  var weighted_audience = big.Integer.from_int(0)
  for second, charge in @charges {
    invariant weighted_audience.value() == audience_charged(@charges[..second], audience, placement)

    if charge is some(paid) and paid.placement == placement {
      weighted_audience =
        weighted_audience.add(big.Integer.from_int(paid.weight).mul_int(audience[second / 60]))
    }
  }

  on_screen_seconds = @seen[placement].count(weight => weight is not none)
  Usage {
    on_screen_seconds,
    glimpse_seconds: on_screen_seconds - @kept[placement].count(weight => weight is not none),
    billed_seconds: @charges.count(charge => charge?.placement == placement),
    weighted_audience,
  }
}

// Returns the usage of each of the card's placements, in the card's order.
pub fn meter(card: RateCard, broadcast: Broadcast) -> List<Usage> {
  proved require broadcast.has_audience_throughout()
  claim result.size == card.placements.size

  claim every placement, usage in result {
    charged = timeline(card, broadcast).charges
    usage.billed_seconds == charged.count(charge => charge?.placement == placement)
      and usage.weighted_audience.value()
        == audience_charged(charged, broadcast.audience, placement)
  }

  claim every at, usage in result {
    usage.on_screen_seconds == broadcast.seconds_showing(card.placements[at].name)
      and usage.glimpse_seconds == seconds_glimpsed(card, timeline(card, broadcast).seen[at])
  }

  claim every usage in result { usage.is_within_screen_time() }
  claim every usage in result { usage.only_billed_seconds_earn() }

  // Overlapping placements never add up to more time than the sponsor was on screen.
  claim result.sum(usage => usage.billed_seconds) <= broadcast.seconds_on_screen()

  seconds = timeline(card, broadcast)
  usages =
    List.filled_by(card.placements.size, placement => seconds.usage(broadcast.audience, placement))
  prove every at, placement in card.placements {
    seconds_in(seconds.seen[at]) == broadcast.seconds_showing(placement.name)
      and seconds_in(seconds.seen[at]) - seconds_in(seconds.kept[at])
        == seconds_glimpsed(card, seconds.seen[at])
      and seconds.charges.count(charge => charge?.placement == at) <= seconds_in(seconds.kept[at])
  } by {
    seen_when_shown(card, broadcast, placement.name, seconds.seen[at])
    glimpsed_unless_kept(card, seconds.seen[at], seconds.kept[at])
    charged_when_kept(seconds.charges, at, seconds.kept[at])
  }

  proof billed_once(usages, seconds.charges)
  proof charged_on_screen(broadcast, seconds.charges, usages.size)
  usages
}

proof fn seen_when_shown(
  card: RateCard,
  broadcast: Broadcast,
  placement: Str,
  seen: [CombinedWeight?],
) {
  require seen.size == broadcast.audience.size * 60
  require every second, weight in seen {
    is_best_weight(weight, card, broadcast.appearances, placement, second)
  }

  claim seconds_in(seen) == broadcast.seconds_showing(placement)
}

proof fn glimpsed_unless_kept(card: RateCard, seen: [CombinedWeight?], kept: [CombinedWeight?]) {
  require kept.size == seen.size
  require every second, weight in seen {
    kept[second] == if is_glimpse(card, seen, second) { none } else { weight }
  }

  claim seconds_in(seen) - seconds_in(kept) == seconds_glimpsed(card, seen)
}

proof fn charged_when_kept(charges: [Charge?], placement: Int, kept: [CombinedWeight?]) {
  require kept.size == charges.size
  require every second, charge in charges {
    if charge?.placement == placement { kept[second] is not none }
  }

  claim charges.count(charge => charge?.placement == placement) <= seconds_in(kept)
}

// Each charge is counted by one placement only.
proof fn billed_once(usages: [Usage], charges: [Charge?]) {
  require every placement, usage in usages {
    usage.billed_seconds == charges.count(charge => charge?.placement == placement)
  }

  claim usages.sum(usage => usage.billed_seconds) == charged_below(charges, usages.size)

  if usages.size > 0 { billed_once(usages[..usages.size - 1], charges) }
}

spec fn charged_below(charges: [Charge?], limit: Int) -> Int {
  charges.count(charge => charge is some(paid) and paid.placement < limit)
}

proof fn charged_on_screen(broadcast: Broadcast, charges: [Charge?], limit: Int) {
  require every second, charge in charges { charge is none or broadcast.is_on_screen(second) }
  claim charged_below(charges, limit)
    <= range_list(0, charges.size).count(second => broadcast.is_on_screen(second))

  if charges.size > 0 {
    charged_on_screen(broadcast, charges[..charges.size - 1], limit)
  }
}
