// Amounts of Brazilian reais, which are exact to the centavo.

pub type Brl = Decimal(2)

pub type Amount = Brl where it >= 0, "can't be negative"

// Writes an amount as a Brazilian invoice does.
pub fn reais(amount: Brl) -> Text {
  sign = if amount < 0 { "-" } else { "" }
  whole = (amount.units / 100).abs().with_commas().replace(",", ".")
  "{sign}R$ {whole},{(amount.units % 100).abs().zero_pad(2)}"
}

expect reais(0) == "R$ 0,00"
expect reais(1_234_567.08) == "R$ 1.234.567,08"
expect reais(-0.05) == "-R$ 0,05"
