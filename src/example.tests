// The files in example/, which the command's tests use too.
pub const rates: Str = embed "../example/rates.json"
pub const contract: Str = embed "../example/contract.json"
pub const audience: Str = embed "../example/audience.csv"
pub const appearances: Str = embed "../example/appearances.csv"
pub const season_contract: Str = embed "../example/season-contract.json"
pub const season_sheet: Str = embed "../example/season.csv"
pub const second_appearances: Str = embed "../example/appearances-2.csv"
