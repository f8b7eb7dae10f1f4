// Turns a sponsor's appearances in one match into an invoice.
part breakdown, ordinary, splitting

import big
import json { Json }
import unicode
import ./broadcasts { Broadcast, Usage, audience_charged, meter, timeline }
import ./charges { Charge }
import ./contracts { Contract, MatchResult }
import ./fields { Count }
import ./money { Amount, Brl }
import ./rate_card { Look, Placement, RateCard, full_weight }
import ./rounding
import ./timecode { Timecode }
import ./tracks { Appearance, shows }

// `broadcasts` is only there if it was asked for. It has a row for each broadcast in which the
// placement has a billed second.
pub data Line {
  placement: Text,
  on_screen_seconds: Int,
  glimpse_seconds: Int,
  billed_seconds: Int,
  amount: Amount,
  broadcasts: List<BroadcastRow>? = none,
}
  where glimpse_seconds >= 0
      and billed_seconds >= 0
      and glimpse_seconds + billed_seconds <= on_screen_seconds, "its seconds don't add up"

// The seconds on screen that are neither glimpses nor billed went to a more valuable placement.
pub fn Line.outranked_seconds(self) -> Int {
  claim result >= 0 and @glimpse_seconds + result + @billed_seconds == @on_screen_seconds
  claim never panics

  @on_screen_seconds - @glimpse_seconds - @billed_seconds
}

// `lines` has one for each placement on the rate card, and `exposure` is their total. `adjustment`
// is positive if the floor raised the fee, and negative if the cap cut it. Only a match of a
// season has a `match_name` and a `season_cut`, which is negative if the season cap cut the fee.
// `broadcasts` is only there if it was asked for, and divides the exposure among all of them.
pub data Invoice {
  sponsor: Text,
  match_name: Text? = none,
  lines: List<Line>,
  exposure: Amount,
  broadcasts: List<BroadcastRow>? = none,
  match_result: MatchResult,
  bonus: Amount,
  adjustment: Brl,
  season_cut: Brl? = none,
  fee: Amount,
}

pub Invoice is Json

pub type Problem =
  | needs_season  // Under season terms, a match's fee depends on the earlier matches'.
  | repeated_broadcast(name: Text)
  | unknown_placement(broadcast: Text, Appearance)
  | no_audience(broadcast: Text, Appearance)
  | too_large  // What was earned doesn't fit in a Brl, which goes up to R$ 92 quadrillion.

pub Problem is Shown {
  fn text(self) -> Text {
    match self {
      :needs_season =>
        "the contract has season terms, so a match's fee depends on earlier ones: bill the season"
      :repeated_broadcast(name) => "the broadcast {name} is given twice"
      :unknown_placement(broadcast, appearance) =>
        "{describe(broadcast, appearance)}: the rate card has no such placement"
      :no_audience(broadcast, appearance) =>
        "{describe(broadcast, appearance)}: the audience figures end before this does"
      :too_large => "the amount earned is too large to invoice"
    }
  }
}

fn describe(broadcast: Str, appearance: Appearance) -> Text {
  (start, end) = (Timecode { seconds: appearance.start }, Timecode { seconds: appearance.end })
  "{appearance.placement} on {broadcast} from {start} to {end}"
}

// Each broadcast has only this sponsor's appearances, in any order.
pub fn bill(
  card: RateCard,
  contract: Contract,
  broadcasts: [Broadcast],
  match_result: MatchResult,
  by_broadcast: Bool,
) -> Invoice fails Problem {
  spec is_lone = contract.season is none

  // A match is refused for season terms, bad data or too large an amount, and for nothing else.
  claim terminates
  claim (fails :needs_season) == not is_lone
  claim if succeeds { is_billable(card, broadcasts) }
  claim if fails :too_large { is_billable(card, broadcasts) }
  claim if is_lone and is_billable(card, broadcasts) {
    earned = prices_in_centavos(card, meter_all(card, broadcasts)).sum()
      + contract.bonus(match_result).units
    if earned <= Int.max_value() { succeeds } else { fails :too_large }
  }

  // A match of any realistic size is never too large.
  claim if is_lone
      and is_billable(card, broadcasts)
      and is_ordinary(card, broadcasts, contract.bonus(match_result)) {
    succeeds
  }

  // Two broadcasts that a sheet would take for one are never both billed.
  claim if succeeds {
    every at, broadcast in broadcasts {
      every other in 0..at {
        unicode.name_key(broadcasts[other].name) != unicode.name_key(broadcast.name)
      }
    }
  }

  // The invoice is for this sponsor and this result, and for no season.
  claim if succeeds {
    result.sponsor == contract.sponsor and result.match_result == match_result
  }

  claim if succeeds { result.match_name is none and result.season_cut is none }

  // Each line has its placement's seconds, and the price of those that are billed.
  claim if succeeds { are_counted(result.lines, meter_all(card, broadcasts)) }
  claim if succeeds { are_priced(result.lines, card, meter_all(card, broadcasts)) }

  // The lines, the contract's bonus and the adjustment add up to the fee.
  claim if succeeds { result.bonus == contract.bonus(match_result) }
  claim if succeeds {
    result.lines.sum(line => line.amount.units) == result.exposure.units
      and result.exposure + result.bonus + result.adjustment == result.fee
  }

  // The fee is between the floor and the cap, and is only ever adjusted to one of them.
  claim if succeeds {
    result.fee >= contract.floor and if contract.cap is some(cap) { result.fee <= cap }
  }

  claim if succeeds and result.adjustment > 0 { result.fee == contract.floor }
  claim if succeeds and result.adjustment < 0 { result.fee == contract.cap }

  // The broadcasts' rows are there just when they're asked for.
  claim if succeeds and not by_broadcast { has_no_rows(result) }
  claim if succeeds and by_broadcast {
    is_divided(result, card, names_of(broadcasts), meter_all(card, broadcasts))
  }

  if contract.season is not none { fail Problem.needs_season }
  if find_problem(card, broadcasts) is some(problem) { fail problem }
  proof an_ordinary_match_fits(card, broadcasts, contract.bonus(match_result))
  usages = meter_all(card, broadcasts)
  invoice = invoice_for(card, contract, usages, match_result) else fail Problem.too_large
  if not by_broadcast { return invoice }
  with_rows(invoice, card, names_of(broadcasts), usages)
}

// How a call of `bill` ends, for the proofs that compare two calls. A refusal's details are left
// out, since they can quote a record that only one of the calls has.
type Outcome = billed(Invoice) | too_large | bad_data

fn outcome(
  card: RateCard,
  contract: Contract,
  broadcasts: [Broadcast],
  match_result: MatchResult,
  by_broadcast: Bool,
) -> Outcome {
  invoice = bill(card, contract, broadcasts, match_result, by_broadcast) catch problem {
    return if problem is :too_large { :too_large } else { :bad_data }
  }

  :billed(invoice)
}

fn names_of(broadcasts: [Broadcast]) -> List<Text> {
  claim result.size == broadcasts.size
  claim every at, broadcast in broadcasts { result[at] == broadcast.name }

  broadcasts.map(broadcast => broadcast.name)
}

// Says that no broadcast is given twice, and that each appearance has a rate and an audience.
pub spec fn is_billable(card: RateCard, broadcasts: [Broadcast]) -> Bool {
  every at, broadcast in broadcasts {
    (every earlier in broadcasts[..at] {
      unicode.name_key(earlier.name) != unicode.name_key(broadcast.name)
    })
      and broadcast.has_audience_throughout()
      and every appearance in broadcast.appearances {
        any placement in card.placements { placement.name == appearance.placement }
      }
  }
}

// Says that the line has the placement's billed seconds, and their exact price to the nearest
// centavo.
spec fn is_priced(line: Line, placement: Placement, usages: [Usage]) -> Bool {
  exact = placement.rate.units * usages.sum(usage => usage.weighted_audience.value())
  line.placement == placement.name
    and line.billed_seconds == usages.sum(usage => usage.billed_seconds)
    and big.is_rounded_quotient(line.amount.units, exact, 1_000_000 * 1_000_000_000_000, :half_even)
}

// The exact price of the placement's billed seconds to the nearest centavo, however large it is.
spec fn price_in_centavos(placement: Placement, usages: [Usage]) -> Int {
  exact = placement.rate.units * usages.sum(usage => usage.weighted_audience.value())
  centavo = 1_000_000 * 1_000_000_000_000
  (whole, rest) = (exact / centavo, exact % centavo)
  if 2 * rest > centavo or (2 * rest == centavo and whole % 2 == 1) { whole + 1 } else { whole }
}

spec fn prices_in_centavos(card: RateCard, usages: [List<Usage>]) -> [Int] {
  range_list(0, card.placements.size)
    .map(at => price_in_centavos(card.placements[at], usages.map(metered => metered[at])))
}

spec fn are_priced(lines: [Line], card: RateCard, usages: [List<Usage>]) -> Bool {
  lines.size == card.placements.size and every at, line in lines {
    is_priced(line, card.placements[at], usages.map(metered => metered[at]))
  }
}

// Says that the line has the placement's seconds on screen and its glimpses, from all the
// broadcasts.
spec fn is_counted(line: Line, usages: [Usage]) -> Bool {
  line.on_screen_seconds == usages.sum(usage => usage.on_screen_seconds)
    and line.glimpse_seconds == usages.sum(usage => usage.glimpse_seconds)
}

spec fn are_counted(lines: [Line], usages: [List<Usage>]) -> Bool {
  every at, line in lines { is_counted(line, usages.map(metered => metered[at])) }
}

fn find_problem(card: RateCard, broadcasts: [Broadcast]) -> Problem? {
  claim (result is none) == is_billable(card, broadcasts)

  keys = broadcasts.map(broadcast => unicode.name_key(broadcast.name))
  for at, broadcast in broadcasts {
    if keys[..at].has(keys[at]) { return :repeated_broadcast(broadcast.name) }

    for appearance in broadcast.appearances {
      if not card.placements.any(placement => placement.name == appearance.placement) {
        return :unknown_placement(broadcast.name, appearance)
      }

      if appearance.end > broadcast.length() { return :no_audience(broadcast.name, appearance) }
    }
  }

  none
}

// Returns what was metered in each broadcast, which is a usage for each placement.
fn meter_all(card: RateCard, broadcasts: [Broadcast]) -> List<List<Usage>> {
  proved require every broadcast in broadcasts { broadcast.has_audience_throughout() }
  claim result.size == broadcasts.size
  claim every at, broadcast in broadcasts {
    meter(card, broadcast) returns _ and identical(result[at], meter(card, broadcast))
  }

  broadcasts.map(broadcast => meter(card, broadcast))
}

// This and `line_for` return none if an amount is too large.
fn invoice_for(
  card: RateCard,
  contract: Contract,
  usages: [List<Usage>],
  match_result: MatchResult,
) -> Invoice? {
  proved require every metered in usages { metered.size == card.placements.size }
  proved require every metered in usages {
    every usage in metered {
      usage.is_within_screen_time() and usage.weighted_audience.value() >= 0
    }
  }

  spec prices = prices_in_centavos(card, usages)
  claim (result is none) == (prices.sum() + contract.bonus(match_result).units > Int.max_value())

  prove every price in prices { price >= 0 }

  var lines = List<Line>(), exposure: Amount = 0
  for at, placement in card.placements {
    invariant lines.sum(line => line.amount.units) == exposure.units
    invariant exposure.units == prices[..at].sum()
    invariant lines.size == at and every done, line in lines {
      is_priced(line, card.placements[done], usages.map(metered => metered[done]))
        and is_counted(line, usages.map(metered => metered[done]))
    }

    prove prices[..at].sum() + prices[at] <= prices.sum()
    line = try line_for(placement, usages.map(metered => metered[at]))
    exposure = try Brl.checked_add(exposure, line.amount)
    lines.push(line)
  }

  bonus = contract.bonus(match_result)
  earned = try Brl.checked_add(exposure, bonus)
  fee = contract.limit(earned)
  Invoice {
    sponsor: contract.sponsor,
    lines,
    exposure,
    match_result,
    bonus,
    adjustment: fee - earned,
    fee,
  }
}

// Everything before this is exact, and a line is rounded once, so that no second is lost to
// rounding.
fn line_for(placement: Placement, usages: [Usage]) -> Line? {
  proved require every usage in usages {
    usage.is_within_screen_time() and usage.weighted_audience.value() >= 0
  }

  claim (result is none) == (price_in_centavos(placement, usages) > Int.max_value())
  claim if result is some(line) { line.amount.units == price_in_centavos(placement, usages) }
  claim if result is some(line) {
    is_priced(line, placement, usages) and is_counted(line, usages)
  }

  var weighted_audience = big.Integer.from_int(0)
  for at, usage in usages {
    invariant weighted_audience.value() == usages[..at].sum(done => done.weighted_audience.value())

    weighted_audience = weighted_audience.add(usage.weighted_audience)
  }

  centavos = weighted_audience.mul_int(placement.rate.units)
      .div_rounded(big.Integer.from_int(rounding.per_centavo), :half_even)
    else never

  proof rounds_to_the_price(centavos.value(), placement, usages)
  Line {
    placement: placement.name,
    on_screen_seconds: total_seconds(usages, usage => usage.on_screen_seconds),
    glimpse_seconds: total_seconds(usages, usage => usage.glimpse_seconds),
    billed_seconds: total_seconds(usages, usage => usage.billed_seconds),
    amount: Brl.units(try centavos.to_int()),
  }
}

fn total_seconds(usages: [Usage], seconds_of: pure fn(Usage) -> Int) -> Int {
  claim result == usages.sum(seconds_of)

  var total = 0
  for usage in usages {
    total = total.checked_add(seconds_of(usage))
      else panic("the seconds fit in an Int, since each minute's audience is in memory")
  }

  total
}

// A price has only one rounding, so the one that `big` finds is the one that the claims work out.
proof fn rounds_to_the_price(centavos: Int, placement: Placement, usages: [Usage]) {
  require every usage in usages { usage.weighted_audience.value() >= 0 }
  require big.is_rounded_quotient(
    centavos,
    placement.rate.units * usages.sum(usage => usage.weighted_audience.value()),
    rounding.per_centavo,
    :half_even,
  )
  claim centavos == price_in_centavos(placement, usages) and centavos >= 0
}
