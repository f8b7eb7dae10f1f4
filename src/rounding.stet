// Rounds the parts of a rounded total so that they still add up to it, by the largest remainder
// method. Rounding each part by itself can miss the total by several centavos.
import big
import ./rate_card { full_weight }

// An exact amount is a rate in centavos times a weighted audience. A rate is for a million viewers
// at full weight, so this much of one makes a centavo.
pub const per_centavo = 1_000_000 * full_weight

// Says that the whole centavos are less than one from the exact amount.
pub spec fn is_near(centavos: Int, exact: Int) -> Bool {
  -per_centavo < centavos * per_centavo - exact < per_centavo
}

// An exact amount, as its whole centavos and what's left over.
data Cut { whole: Int, rest: Int }

// Returns each exact amount in whole centavos. `total` is their sum, rounded to a centavo.
pub fn round_parts(exact: [big.Integer], total: Int) -> List<Int> {
  proved require every amount in exact { amount.value() >= 0 }
  proved require is_near(total, exact.sum(amount => amount.value()))
  claim result.size == exact.size and result.sum() == total
  claim every at, amount in exact { result[at] >= 0 and is_near(result[at], amount.value()) }

  cuts = exact.map(amount => cut(amount))
  proof spare_centavos_have_homes(exact, cuts, total)
  spare = total - cuts.sum(cut => cut.whole)
  raised = largest_first(cuts)[..spare]

  var centavos = cuts.map(cut => cut.whole)
  for done, at in raised {
    invariant centavos.sum() == total - spare + done
    invariant every part, cut in cuts {
      centavos[part] == cut.whole + if raised[..done].has(part) { 1 } else { 0 }
    }

    // The compiler takes this sum for a counter, and wouldn't ask for a proof that it fits.
    prove centavos[at] < total
    centavos[at] += 1
  }

  centavos
}

spec fn is_cut(cut: Cut, exact: Int) -> Bool {
  cut.whole * per_centavo + cut.rest == exact and cut.whole >= 0 and 0 <= cut.rest < per_centavo
}

// Rounding down never passes the total, and misses it by at most a centavo for each part that lost
// something.
proof fn spare_centavos_have_homes(exact: [big.Integer], cuts: [Cut], total: Int) {
  require cuts.size == exact.size, every at, cut in cuts { is_cut(cut, exact[at].value()) }
  require is_near(total, exact.sum(amount => amount.value()))
  claim 0 <= total - cuts.sum(cut => cut.whole) <= cuts.count(cut => cut.rest > 0)

  cuts_add_up(exact, cuts)
}

proof fn cuts_add_up(exact: [big.Integer], cuts: [Cut]) {
  require cuts.size == exact.size, every at, cut in cuts { is_cut(cut, exact[at].value()) }

  spec rests = exact.sum(amount => amount.value()) - cuts.sum(cut => cut.whole) * per_centavo
  claim 0 <= rests <= cuts.count(cut => cut.rest > 0) * per_centavo

  if cuts.size > 0 { cuts_add_up(exact[..exact.size - 1], cuts[..cuts.size - 1]) }
}

fn cut(exact: big.Integer) -> Cut {
  proved require 0 <= exact.value() < (Int.max_value() + 1) * per_centavo
  claim is_cut(result, exact.value())

  division = exact.div_rem_floor(big.Integer.from_int(per_centavo)) else never
  Cut { whole: division.quotient.to_int() else never, rest: division.remainder.to_int() else never }
}

// Returns the positions of the cuts that have something left over. The sort is stable, so the
// earlier one wins a tie.
fn largest_first(cuts: [Cut]) -> List<Size> {
  claim result.size == cuts.count(cut => cut.rest > 0)
  claim result.all_distinct(at => at)
  claim every at in result { at < cuts.size and cuts[at].rest > 0 }

  var positions = List<Size>()
  for at, cut in cuts {
    if cut.rest > 0 { positions.push(at) }
  }

  positions.sort_by_int(at => -cuts[at].rest)
  positions
}
