// The proof that splitting a continuous appearance into adjoining records never changes an invoice,
// or whether there is one. It covers one cut, and so any number of them, made one after another.
part of billing

spec fn are_halves(whole: Appearance, first: Appearance, second: Appearance) -> Bool {
  first.placement == whole.placement
    and second.placement == whole.placement
    and first.look == whole.look
    and second.look == whole.look
    and first.start == whole.start
    and first.end == second.start
    and second.end == whole.end
}

// Says that `split` is `whole` with the record at `at` cut in two.
spec fn is_split_broadcast(whole: Broadcast, split: Broadcast, at: Int) -> Bool {
  records = whole.appearances
  pieces = split.appearances
  split.name == whole.name
    and split.audience == whole.audience
    and 0 <= at < records.size
    and pieces.size == records.size + 1
    and (every before in 0..at { pieces[before] == records[before] })
    and are_halves(records[at], pieces[at], pieces[at + 1])
    and every after in at + 1..records.size { pieces[after + 1] == records[after] }
}

// Says the same of the broadcast at `changed`, and that the others are as they were.
spec fn is_split(whole: [Broadcast], split: [Broadcast], changed: Int, at: Int) -> Bool {
  split.size == whole.size
    and 0 <= changed < whole.size
    and is_split_broadcast(whole[changed], split[changed], at)
    and every other in 0..whole.size { other == changed or split[other] == whole[other] }
}

// How a call of `bill` ends. A refusal's details are left out, since they can quote the cut record.
type Outcome = billed(Invoice) | too_large | bad_data

fn outcome(
  card: RateCard,
  contract: Contract,
  broadcasts: [Broadcast],
  match_result: MatchResult,
) -> Outcome {
  invoice = bill(card, contract, broadcasts, match_result) catch problem {
    return if problem is :too_large { :too_large } else { :bad_data }
  }

  :billed(invoice)
}

pub proof fn splitting_keeps_the_invoice(
  card: RateCard,
  contract: Contract,
  whole: [Broadcast],
  split: [Broadcast],
  match_result: MatchResult,
  changed: Int,
  at: Int,
) {
  require is_split(whole, split, changed, at)
  claim is_billable(card, split) == is_billable(card, whole)
  claim if outcome(card, contract, whole, match_result) returns before
      and outcome(card, contract, split, match_result) returns after {
    after == before
  }

  if is_billable(card, whole) { splitting_keeps_all_usages(card, whole, split, changed, at) }
}

proof fn splitting_keeps_all_usages(
  card: RateCard,
  whole: [Broadcast],
  split: [Broadcast],
  changed: Int,
  at: Int,
) {
  require is_split(whole, split, changed, at), is_billable(card, whole), is_billable(card, split)
  claim if meter_all(card, whole) returns before and meter_all(card, split) returns after {
    identical(after, before)
  }

  splitting_keeps_the_usage(card, whole[changed], split[changed], at)
}

proof fn splitting_keeps_the_usage(card: RateCard, whole: Broadcast, split: Broadcast, at: Int) {
  require is_split_broadcast(whole, split, at)
  require whole.has_audience_throughout(), split.has_audience_throughout()
  claim if meter(card, whole) returns before and meter(card, split) returns after {
    identical(after, before)
  }
}
