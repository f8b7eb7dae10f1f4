// Calls the library directly, with no sheets: ten seconds of a shirt before two million viewers.
import sponsor_invoice { Appearance, Broadcast, Contract, Look, reais }

const rates: Str = embed "rates.json"

fn demo() -> Text {
  card = sponsor_invoice.read_rate_card(rates)
  look = Look { screen_percent: 2, position: :center, competing_logos: 0 }
  shirt = Appearance { placement: "shirt front", start: 10, end: 20, look }
  tv = Broadcast { name: "TV", audience: [2_000_000], appearances: [shirt] }
  invoice = sponsor_invoice.bill(card, Contract { sponsor: "Café Aurora" }, [tv], :win)
  reais(invoice.fee)
}

expect demo() == "R$ 2.000,00"
