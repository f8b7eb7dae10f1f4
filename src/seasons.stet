// Bills a season's matches in the order played, and keeps their fees under the season cap.
import unicode
import ./billing { Invoice, Problem, bill }
import ./broadcasts { Broadcast }
import ./contracts { Contract, MatchResult }
import ./fields { Name }
import ./money { Amount, Brl }
import ./rate_card { RateCard }

// The matches so far. It keeps only their invoices, so one match's records are in memory at a time.
pub type Season {
  pub readonly card: RateCard,
  pub readonly contract: Contract,
  pub readonly invoices: List<Invoice>,
  pub readonly fees: Amount,
  name_keys: Set<Text>,
}
  claim @fees.units == @invoices.sum(invoice => invoice.fee.units)
  claim every invoice in @invoices { is_sound(invoice, @card, @contract) }
  claim if @contract.season is some(terms) { @invoices.size <= terms.matches }
  claim every key: Text {
    @name_keys.has(key) == any invoice in @invoices { key_of(invoice) == key }
  }

  // The matches to come can all pay their floors without passing the cap.
  claim if @contract.season is some(terms) and terms.cap is some(cap) {
    @fees.units + (terms.matches - @invoices.size) * @contract.floor.units <= cap.units
  }

// Says that the invoice has a line for each placement, adds up, and is within a match's limits.
spec fn is_sound(invoice: Invoice, card: RateCard, contract: Contract) -> Bool {
  invoice.lines.size == card.placements.size
    and (every at, line in invoice.lines { line.placement == card.placements[at].name })
    and invoice.lines.sum(line => line.amount.units) == invoice.exposure.units
    and invoice.season_cut is some(cut)
    and cut <= 0
    and invoice.exposure + invoice.bonus + invoice.adjustment + cut == invoice.fee
    and invoice.fee >= contract.floor
    and if contract.cap is some(cap) { invoice.fee <= cap }
}

// The fee in centavos, after the earlier invoices, of a match that would pay `alone` by itself.
spec fn fee_after(earlier: [Invoice], alone: Amount, contract: Contract) -> Int {
  terms = contract.season else return alone.units
  cap = terms.cap else return alone.units
  to_come = terms.matches - (earlier.size + 1)
  committed = earlier.sum(invoice => invoice.fee.units) + to_come * contract.floor.units
  if committed + alone.units > cap.units { cap.units - committed } else { alone.units }
}

spec fn Season.has_match(self, name: Str) -> Bool {
  any invoice in @invoices { key_of(invoice) == unicode.name_key(name) }
}

spec fn key_of(invoice: Invoice) -> Text { unicode.name_key(invoice.match_name else "") }

pub type SeasonProblem =
  | repeated_match(name: Text)
  | too_many_matches(name: Text, matches: Int)
  | in_match(name: Text, Problem)

pub SeasonProblem is Shown {
  fn text(self) -> Text {
    match self {
      :repeated_match(name) => "the match {name} is given twice"
      :too_many_matches(name, matches) =>
        "{name} is past the season's {matches.with_noun("match", "matches")}"
      :in_match(name, problem) => "{name}: {problem}"
    }
  }
}

pub fn Season.new(take card: RateCard, take contract: Contract) -> Season {
  claim result.card == card and result.contract == contract and result.invoices.is_empty()

  Season { card, contract, invoices: [], fees: 0, name_keys: Set() }
}

// Bills the match that was played next. One that's refused leaves the season as it was. With
// `by_broadcast`, its invoice has rows for what each broadcast earned, as in `bill`.
pub fn Season.add_match(
  edit self,
  name: Name,
  broadcasts: [Broadcast],
  match_result: MatchResult,
  by_broadcast: Bool = false,
) fails SeasonProblem {
  spec earlier = old @invoices
  spec lone_terms = Contract { ..old @contract, season: none }
  spec is_new = not (old self).has_match(name)
  spec has_room = if (old @contract).season is some(terms) { earlier.size < terms.matches }

  // No earlier invoice ever changes.
  claim @card == old @card and @contract == old @contract
  claim if succeeds {
    @invoices.size == earlier.size + 1 and @invoices[..earlier.size] == earlier
  }

  claim if fails { identical(self, old self) }

  claim if succeeds { is_new and has_room }
  claim if is_new
      and has_room
      and bill(@card, lone_terms, broadcasts, match_result, by_broadcast) returns alone {
    succeeds == ((old @fees).units + fee_after(earlier, alone.fee, @contract) <= Int.max_value())
  }

  // The invoice is the lone match's, but for its name and the cut.
  claim if succeeds {
    added = @invoices[earlier.size]
    bill(@card, lone_terms, broadcasts, match_result, by_broadcast) returns alone
      and added
        == Invoice { ..alone, match_name: name, season_cut: added.season_cut, fee: added.fee }
      and added.fee.units == fee_after(earlier, alone.fee, @contract)
  }

  key = unicode.name_key(name)
  if @name_keys.has(key) { fail SeasonProblem.repeated_match(name) }
  if @contract.season is some(terms) and @invoices.size == terms.matches {
    fail SeasonProblem.too_many_matches(name, terms.matches)
  }

  alone = bill(
    @card,
    Contract { ..@contract, season: none },
    broadcasts,
    match_result,
    by_broadcast,
  ) catch problem {
    fail SeasonProblem.in_match(name, problem)
  }

  fee = min(alone.fee, @most_for_next_match() else alone.fee)
  @fees = Brl.checked_add(@fees, fee) else fail SeasonProblem.in_match(name, :too_large)
  @invoices.push(Invoice { ..alone, match_name: name, season_cut: fee - alone.fee, fee })
  @name_keys.add(key)
}

// Returns the cap, less the earlier fees and a floor for each match after the next. It's none if
// the season has no cap.
fn Season.most_for_next_match(self) -> Amount? {
  proved require if @contract.season is some(terms) { @invoices.size < terms.matches }

  terms = try @contract.season
  cap = try terms.cap
  cap - @fees - @contract.floor * (terms.matches - @invoices.size - 1)
}
