// Writes amounts as people do, in each field that holds money, and has the library read them.
import json
import ./contracts { Contract, SeasonTerms }
import ./rate_card { RateCard }
import ./samples { card }

table Field    | path: Str {
  rate         | "placements[1].rate"
  floor        | "floor"
  cap          | "cap"
  win          | "bonuses.win"
  draw         | "bonuses.draw"
  loss         | "bonuses.loss"
  season_floor | "season.floor"
  season_cap   | "season.cap"
}

fn contract_with(member: Str) -> Contract {
  json.decode_strict<Contract>("\{\"sponsor\": \"A\", {member}}")
}

fn season_with(member: Str) -> SeasonTerms? {
  contract_with("\"season\": \{\"matches\": 1, {member}}").season
}

fn read_as(field: Field, value: Str) -> Amount? {
  member = "\"{field.name.trim_prefix("season_")}\": {value}"
  match field {
    :rate => {
      rates = json.encode(card()).replace(`"rate":60.00`, member)
      json.decode_strict<RateCard>(rates).placements[1].rate
    }
    :floor => contract_with(member).floor
    :cap => contract_with(member).cap
    :win => contract_with("\"bonuses\": \{{member}}").bonuses.win
    :draw => contract_with("\"bonuses\": \{{member}}").bonuses.draw
    :loss => contract_with("\"bonuses\": \{{member}}").bonuses.loss
    :season_floor => season_with(member)?.floor
    :season_cap => season_with(member)?.cap
  }
}

// Round amounts are the ones that can pass for centavos, so the reais are drawn as a few digits
// and some zeros.
type Leading = Int where 0 <= it <= 9999
type Zeros = Int where 0 <= it <= 4
type Centavos = Int where 0 <= it <= 99
type Places = Int where 0 <= it <= 5

table Style | separator: Str | point: Str {
  plain     | ""             | "."
  brazilian | "."            | ","
  english   | ","            | "."
  spaced    | " "            | "."
}

test "an amount is read as it was written, or refused" (
  field: Field,
  leading: Leading,
  zeros: Zeros,
  centavos: Centavos,
  places: Places,
  is_quoted: Bool,
) {
  whole = leading * Int(10).pow(zeros)
  meant = Brl.units(whole * 100 + [0, centavos / 10 * 10, centavos][min(places, 2)])
  for style in Style.all {
    var written = whole.with_commas().replace(",", style.separator)
    if places > 0 {
      written += style.point + "{centavos.zero_pad(2)}000".first_bytes(places)
    }

    value = if is_quoted { json.quote(written) } else { written }

    has_separator = style != :plain and whole >= 1000
    if has_separator or places > 2 or written.contains(",") {
      expect read_as(field, value) fails json.Error { .. }
    } else {
      expect read_as(field, value) == meant
    }
  }
}

test "a third digit after the point is refused however it's spelled, and its field is named" {
  field = each(Field.all)
  value = each("12.000", "0.000", "12.5000", "12.001", `"12.000"`, `"12\u002e00\u0030"`, "1.200e4")
  _ = read_as(field, value) catch e {
    expect "{e}" == "\"{field.path}\": must have at most 2 digits after the point"
    return
  }

  expect false
}

test "an exponent or an escape isn't taken for more digits after the point" {
  expect read_as(each(Field.all), each("1.2e4", "1.20E+4", "12e3", `"12000.\u00300"`)) == 12_000
}

test "the refusal doesn't depend on which of json's readers a caller uses" {
  text = `{"sponsor": "A", "cap": 12.000}`
  expect json.decode<Contract>(text) fails json.Error { path: "cap", .. }
  expect json.parse(text).root().decode<Contract>() fails json.Error { path: "cap", .. }
  expect json.try_decode<Contract>(text) is none

  mended = text.replace(".", "")
  expect json.decode<Contract>(mended).cap == 12_000
  expect json.parse(mended).root().decode<Contract>().cap == 12_000
  expect json.try_decode<Contract>(mended)?.cap == 12_000
}

test "an amount reads back from JSON" (amount: Brl) {
  expect json.decode_strict<Brl>(json.encode(amount)) == amount
}

test "a printed amount has its sign and all its digits, in groups of three" (amount: Brl) {
  (sign, number) = reais(amount).cut_text("R$ ")
  (whole, centavos) = (try number).cut(',')
  groups = whole.split('.').list()
  expect 1 <= groups[0].size <= 3 and groups[1..].all(group => group.size == 3)
  expect centavos?.size == 2
  expect "{sign}{groups.join("")}{try centavos}".to_int() == amount.units
}
