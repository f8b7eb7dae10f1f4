// The kinds of field that the rate card, the contract and the sheets have in common.
pub type Count = Int where it >= 0, "can't be negative"
pub type Name = Text where not it.is_blank(), "can't be blank"
