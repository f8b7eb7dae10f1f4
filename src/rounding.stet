// Rounds the parts of a rounded total so that they still add up to it, by the largest remainder
// method. Rounding each part by itself can miss the total by several centavos.
import big

// An exact amount is counted in these. There are this many in a centavo.
pub const per_centavo = 1_000_000_000_000_000_000

// An exact amount, as its whole centavos and what's left over.
data Cut { whole: Int, rest: Int }

// Returns each exact amount in whole centavos. `total` is their sum, rounded to a centavo.
pub fn round_parts(exact: [big.Integer], total: Int) -> List<Int> {
  cuts = exact.map(amount => cut(amount))
  var centavos = cuts.map(cut => cut.whole)
  spare = total - centavos.sum()
  for at in largest_first(cuts)[..spare] { centavos[at] += 1 }
  centavos
}

fn cut(exact: big.Integer) -> Cut {
  division = exact.div_rem_floor(big.Integer.from_int(per_centavo)) else never
  Cut { whole: division.quotient.to_int() else never, rest: division.remainder.to_int() else never }
}

// Returns the positions of the cuts that have something left over. The sort is stable, so the
// earlier one wins a tie.
fn largest_first(cuts: [Cut]) -> List<Size> {
  var positions = List<Size>()
  for at, cut in cuts {
    if cut.rest > 0 { positions.push(at) }
  }

  positions.sort_by_int(at => -cuts[at].rest)
  positions
}
