// The proof that a match of any realistic size gets its invoice. "Ordinary" is defined by the
// inputs alone, so this would expose a rule for `too_large` that refused too much.
part of billing

// At most 100 placements at up to R$ 10,000, with no weight over 10.
spec fn is_ordinary_card(card: RateCard) -> Bool {
  card.placements.size <= 100
    and (every placement in card.placements { placement.rate <= 10_000 })
    and (every band in card.size_bands { band.weight <= 10 })
    and card.position_weights.center <= 10
    and card.position_weights.edge <= 10
    and card.position_weights.corner <= 10
    and every weight in card.clutter_weights { weight <= 10 }
}

// At most six hours, before at most 200 million viewers.
spec fn is_ordinary_broadcast(broadcast: Broadcast) -> Bool {
  broadcast.audience.size <= 360 and every viewers in broadcast.audience { viewers <= 200_000_000 }
}

// At most 20 such broadcasts on such a card, with a bonus of up to R$ 1 billion.
spec fn is_ordinary(card: RateCard, broadcasts: [Broadcast], bonus: Amount) -> Bool {
  is_ordinary_card(card)
    and broadcasts.size <= 20
    and (every broadcast in broadcasts { is_ordinary_broadcast(broadcast) })
    and bonus <= 1_000_000_000
}

proof fn an_ordinary_match_fits(card: RateCard, broadcasts: [Broadcast], bonus: Amount) {
  require is_billable(card, broadcasts)
  claim if is_ordinary(card, broadcasts, bonus) and meter_all(card, broadcasts) returns usages {
    prices_in_centavos(card, usages).sum() + bonus.units <= Int.max_value()
  }

  if is_ordinary(card, broadcasts, bonus) and meter_all(card, broadcasts) returns usages {
    prove every at, broadcast in broadcasts {
      every usage in usages[at] { usage.weighted_audience.value() <= most_per_broadcast() }
    } by {
      ordinary_usage(card, broadcast)
    }

    ordinary_prices(card, usages)
  }
}

const heaviest_weight = 1000 * full_weight

spec fn most_per_second() -> Int { 200_000_000 * heaviest_weight }
spec fn most_per_broadcast() -> Int { 360 * 60 * most_per_second() }

proof fn ordinary_usage(card: RateCard, broadcast: Broadcast) {
  require is_ordinary_card(card), is_ordinary_broadcast(broadcast)
  require broadcast.has_audience_throughout()
  claim if meter(card, broadcast) returns usages {
    every usage in usages { usage.weighted_audience.value() <= most_per_broadcast() }
  }

  prove every appearance in broadcast.appearances { card.weigh(appearance.look) <= heaviest_weight }

  if timeline(card, broadcast) returns seconds {
    prove every at in 0..card.placements.size {
      audience_charged(seconds.charges, broadcast.audience, at) <= most_per_broadcast()
    } by {
      ordinary_charges(seconds.charges, broadcast.audience, at)
    }
  }
}

proof fn ordinary_charges(charges: [Charge?], audience: [Count], placement: Int) {
  require every charge in charges {
    if charge is some(paid) { paid.weight <= heaviest_weight }
  }

  require every viewers in audience { viewers <= 200_000_000 }
  claim audience_charged(charges, audience, placement) <= charges.size * most_per_second()

  if charges.size > 0 {
    last = charges.size - 1
    ordinary_charges(charges[..last], audience, placement)
    viewers = audience.get(last / 60) else 0
    prove if charges[last] is some(paid) { paid.weight * viewers <= most_per_second() }
  }
}

proof fn ordinary_prices(card: RateCard, usages: [List<Usage>]) {
  require is_ordinary_card(card), usages.size <= 20
  require every metered in usages {
    metered.size == card.placements.size
      and every usage in metered { 0 <= usage.weighted_audience.value() <= most_per_broadcast() }
  }

  claim prices_in_centavos(card, usages).sum() <= 100 * 90_000_000_000_000_000

  prices = prices_in_centavos(card, usages)
  prove every at, price in prices { 0 <= price <= 90_000_000_000_000_000 } by {
    ordinary_price(card.placements[at], usages.map(metered => metered[at]))
  }

  sum_bounds(prices, price => price, 0, 90_000_000_000_000_000)
}

proof fn ordinary_price(placement: Placement, usages: [Usage]) {
  require placement.rate <= 10_000, usages.size <= 20
  require every usage in usages { 0 <= usage.weighted_audience.value() <= most_per_broadcast() }
  claim 0 <= price_in_centavos(placement, usages) <= 90_000_000_000_000_000

  sum_bounds(usages, usage => usage.weighted_audience.value(), 0, most_per_broadcast())
}
