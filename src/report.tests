import ./billing { Line }

fn invoice(adjustment: Brl) -> Invoice {
  Invoice {
    sponsor: "Aurora",
    lines: [
      Line {
        placement: "calção",
        on_screen_seconds: 100,
        glimpse_seconds: 2,
        billed_seconds: 90,
        amount: 1200.50,
      },
    ],
    exposure: 1200.50,
    match_result: :draw,
    bonus: 300,
    adjustment,
    fee: adjustment + 1500.50,
  }
}

test "the invoice accounts for each second on screen, and each part of the fee" {
  expect as_text(invoice(0)) == """
    Exposure invoice for Aurora

    Placement         On screen  Glimpses  Outranked  Billed       Amount
    calção                100 s       2 s        8 s    90 s  R$ 1.200,50

    Exposure                                                  R$ 1.200,50
    Bonus for a draw                                            R$ 300,00
    Fee                                                       R$ 1.500,50

    """
}

test "an adjustment says which limit caused it" {
  expect as_text(invoice(10)).lines()[7].words().list()
    == ["Raised", "to", "the", "floor", "R$", "10,00"]
  expect as_text(invoice(-10)).lines()[7].words().list()
    == ["Cut", "to", "the", "cap", "-R$", "10,00"]
}
