// Amounts of Brazilian reais, which are exact to the centavo.
import format { Writer }
import json { Json }

pub type Brl = Decimal(2)

pub type Amount = Brl where it >= 0, "can't be negative"

// A plain Decimal would read 12.000 as twelve, but in Brazil that's twelve thousand. The refusal is
// on the type, so that it covers every field that holds money, whoever reads it.
pub Brl is Json {
  fn put_to(self, edit out: json.Out, _: format.Levels) { out.put_units(@units, 2) }

  fn get_from<I: format.Reader of json.In>(edit input: I, _: format.Levels) -> Brl? {
    written = try input.own(source => peek(source))
    amount = Brl.units(try input.units(2))
    input.read_or_unfit(
      if digits_after_point(written) <= 2 { amount } else { none },
      "must have at most 2 digits after the point",
    )
  }
}

// Returns the next value as it was written, and leaves it to be read.
fn peek(source: json.In) -> json.RawJson? {
  var ahead = copy source
  json.get<json.RawJson>(edit ahead)
}

fn digits_after_point(number: json.RawJson) -> Int {
  unquoted = json.unquote(number.text()) else number.text()
  fraction = unquoted.cut('.').1 else return 0
  fraction.skip(0, ascii_set("0123456789"))
}

// Writes an amount as a Brazilian invoice does.
pub fn reais(amount: Brl) -> Text {
  sign = if amount < 0 { "-" } else { "" }
  whole = (amount.units / 100).abs().with_commas().replace(",", ".")
  "{sign}R$ {whole},{(amount.units % 100).abs().zero_pad(2)}"
}

expect reais(0) == "R$ 0,00"
expect reais(1_234_567.08) == "R$ 1.234.567,08"
expect reais(-0.05) == "-R$ 0,05"
