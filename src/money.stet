// Amounts of Brazilian reais, which are exact to the centavo.

pub type Brl = Decimal(2)

pub type Amount = Brl where it >= 0, "can't be negative"
