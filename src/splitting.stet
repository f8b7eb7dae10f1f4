// The proof that splitting a continuous appearance into adjoining records never changes an invoice,
// or whether there is one. Nor does any other way to cut, order or repeat a broadcast's records.
part of billing

spec fn are_halves(whole: Appearance, first: Appearance, second: Appearance) -> Bool {
  first.placement == whole.placement
    and second.placement == whole.placement
    and first.look == whole.look
    and second.look == whole.look
    and first.start == whole.start
    and first.end == second.start
    and second.end == whole.end
}

// Says that `split` is `whole` with the record at `at` cut in two.
spec fn is_split_broadcast(whole: Broadcast, split: Broadcast, at: Int) -> Bool {
  records = whole.appearances
  pieces = split.appearances
  split.name == whole.name
    and split.audience == whole.audience
    and 0 <= at < records.size
    and pieces.size == records.size + 1
    and (every before in 0..at { pieces[before] == records[before] })
    and are_halves(records[at], pieces[at], pieces[at + 1])
    and every after in at + 1..records.size { pieces[after + 1] == records[after] }
}

// Says the same of the broadcast at `changed`, and that the others are as they were.
spec fn is_split(whole: [Broadcast], split: [Broadcast], changed: Int, at: Int) -> Bool {
  split.size == whole.size
    and 0 <= changed < whole.size
    and is_split_broadcast(whole[changed], split[changed], at)
    and every other in 0..whole.size { other == changed or split[other] == whole[other] }
}

pub proof fn splitting_keeps_the_invoice(
  card: RateCard,
  contract: Contract,
  whole: [Broadcast],
  split: [Broadcast],
  match_result: MatchResult,
  by_broadcast: Bool,
  changed: Int,
  at: Int,
) {
  require is_split(whole, split, changed, at)
  claim is_billable(card, split) == is_billable(card, whole)
  claim if outcome(card, contract, whole, match_result, by_broadcast) returns before
      and outcome(card, contract, split, match_result, by_broadcast) returns after {
    after == before
  }

  only_what_was_shown_matters(card, contract, whole, split, match_result, by_broadcast)
}

// Says that whatever a record of `these` shows in a second, one of `those` shows too.
spec fn is_covered(these: [Appearance], those: [Appearance]) -> Bool {
  every record in these {
    every second in record.start..record.end {
      any other in those {
        shows(other, record.placement, second) and other.look == record.look
      }
    }
  }
}

// Says that the two differ only in how their records are cut, ordered or repeated.
spec fn shows_the_same(first: Broadcast, second: Broadcast) -> Bool {
  first.name == second.name
    and first.audience == second.audience
    and is_covered(first.appearances, second.appearances)
    and is_covered(second.appearances, first.appearances)
}

spec fn all_show_the_same(first: [Broadcast], second: [Broadcast]) -> Bool {
  first.size == second.size and every at in 0..first.size { shows_the_same(first[at], second[at]) }
}

pub proof fn only_what_was_shown_matters(
  card: RateCard,
  contract: Contract,
  first: [Broadcast],
  second: [Broadcast],
  match_result: MatchResult,
  by_broadcast: Bool,
) {
  require all_show_the_same(first, second)
  claim is_billable(card, second) == is_billable(card, first)
  claim if outcome(card, contract, first, match_result, by_broadcast) returns before
      and outcome(card, contract, second, match_result, by_broadcast) returns after {
    after == before
  }

  if is_billable(card, first) {
    stays_billable(card, first, second)
    same_usages(card, first, second)
  }
}

proof fn stays_billable(card: RateCard, first: [Broadcast], second: [Broadcast]) {
  require all_show_the_same(first, second), is_billable(card, first)
  claim is_billable(card, second)

  prove every at, broadcast in second {
    every record in broadcast.appearances {
      any other in first[at].appearances { shows(other, record.placement, record.end - 1) }
    }
  }
}

proof fn same_usages(card: RateCard, first: [Broadcast], second: [Broadcast]) {
  require all_show_the_same(first, second), is_billable(card, first), is_billable(card, second)
  claim if meter_all(card, first) returns before and meter_all(card, second) returns after {
    identical(after, before)
  }

  prove every at in 0..first.size {
    if meter(card, first[at]) returns before and meter(card, second[at]) returns after {
      identical(after, before)
    }
  } by {
    same_usage(card, first[at], second[at])
  }
}

proof fn same_usage(card: RateCard, first: Broadcast, second: Broadcast) {
  require shows_the_same(first, second)
  require first.has_audience_throughout(), second.has_audience_throughout()
  claim if meter(card, first) returns before and meter(card, second) returns after {
    identical(after, before)
  }

  same_timeline(card, first, second)
}

proof fn same_timeline(card: RateCard, first: Broadcast, second: Broadcast) {
  require shows_the_same(first, second)
  require first.has_audience_throughout(), second.has_audience_throughout()
  claim if timeline(card, first) returns before and timeline(card, second) returns after {
    identical(after, before)
  }
}
