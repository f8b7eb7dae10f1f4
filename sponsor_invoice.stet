// Turns a football sponsor's seconds on screen into an invoice for one match. Read the four inputs
// from text or build them as values, pass them to `bill`, and write the invoice that it returns.
// For several matches, add them to a `Season`.
pub module

// No input may cause a panic, so each index and sum in the library has to be proved safe.
must only panic explicitly

import csv
import json
import ./src/billing
import ./src/broadcasts
import ./src/contracts
import ./src/fields
import ./src/money
import ./src/rate_card
import ./src/report
import ./src/seasons
import ./src/sheet_errors
import ./src/sheets
import ./src/statements
import ./src/tracks

pub type Brl = money.Brl
pub type Amount = money.Amount
pub type Count = fields.Count
pub type Name = fields.Name

pub type RateCard = rate_card.RateCard
pub type Placement = rate_card.Placement
pub type Placements = rate_card.Placements
pub type SizeBand = rate_card.SizeBand
pub type SizeBands = rate_card.SizeBands
pub type PositionWeights = rate_card.PositionWeights
pub type ClutterWeights = rate_card.ClutterWeights
pub type Weight = rate_card.Weight
pub type CombinedWeight = rate_card.CombinedWeight
pub type Percent = rate_card.Percent

pub type Contract = contracts.Contract
pub type Bonuses = contracts.Bonuses
pub type SeasonTerms = contracts.SeasonTerms
pub type MatchCount = contracts.MatchCount
pub type MatchResult = contracts.MatchResult

pub type Broadcast = broadcasts.Broadcast
pub type Appearance = tracks.Appearance
pub type Look = rate_card.Look
pub type Position = rate_card.Position
pub type SponsorLog = sheets.SponsorLog
pub type SeasonRow = sheets.SeasonRow
pub type SheetError = sheet_errors.SheetError

pub type Invoice = billing.Invoice
pub type Line = billing.Line
pub type BroadcastRow = billing.BroadcastRow
pub type Problem = billing.Problem

// To bill a season, make one with `Season.new(card, contract)`, and call its
// `add_match(name, broadcasts, match_result)` for each match, in the order played. That takes
// `by_broadcast` too, as `bill` does.
pub type Season = seasons.Season
pub type SeasonProblem = seasons.SeasonProblem

pub type Statement = statements.Statement
pub type BilledMatch = statements.BilledMatch
pub type PlacementTotal = statements.PlacementTotal
pub type Progress = statements.Progress

// Reads a rate card from JSON.
pub fn read_rate_card(text: Str) -> RateCard fails json.Error { json.decode_strict<RateCard>(text) }

// Reads a contract from JSON.
pub fn read_contract(text: Str) -> Contract fails json.Error { json.decode_strict<Contract>(text) }

// Reads the audience figures from CSV, and returns their broadcasts, with no appearances yet.
pub fn read_audience(sheet: Str) -> List<Broadcast>
    fails SheetError | csv.ParseError | csv.RecordError {
  sheets.read_audience(sheet)
}

// Reads the appearances from CSV, and adds the sponsor's to what `read_audience` returned. It
// refuses broadcasts that already have a record, so start each sponsor from that. A name that
// doesn't match the sponsor's is refused if it has the same letters and digits, or has none. Show
// the result's `other_sponsors` to the user, since a name with a wrong letter would be among them.
pub fn read_appearances(sheet: Str, sponsor: Str, take audiences: List<Broadcast>) -> SponsorLog
    fails SheetError | csv.ParseError | csv.RecordError {
  sheets.read_appearances(sheet, sponsor, audiences)
}

// Reads a season's matches from CSV, in the order played. The caller reads the sheets that they
// name.
pub fn read_season(sheet: Str, contract: Contract) -> List<SeasonRow>
    fails SheetError | csv.ParseError | csv.RecordError {
  sheets.read_season(sheet, contract)
}

// Bills a lone match, unless the contract has season terms. Each broadcast has only this sponsor's
// appearances, in any order. With `by_broadcast`, the invoice and its lines have rows for what each
// broadcast earned, in the order given.
pub fn bill(
  card: RateCard,
  contract: Contract,
  broadcasts: [Broadcast],
  match_result: MatchResult,
  by_broadcast: Bool = false,
) -> Invoice fails Problem {
  claim same as billing.bill

  billing.bill(card, contract, broadcasts, match_result, by_broadcast)
}

// Adds up a season's matches so far. The statement's `invoice_of(name)` finds one's invoice.
pub fn statement(season: Season) -> Statement fails Problem {
  claim same as statements.statement

  statements.statement(season)
}

// Writes an invoice as a table.
pub fn as_text(invoice: Invoice) -> Text { report.as_text(invoice) }

// Writes an invoice as one line of JSON.
pub fn as_json(invoice: Invoice) -> Text { report.as_json(invoice) }

// Writes a statement as tables.
pub fn statement_as_text(statement: Statement) -> Text { report.statement_as_text(statement) }

// Writes a statement, with each match's invoice, as one line of JSON.
pub fn statement_as_json(statement: Statement) -> Text { report.statement_as_json(statement) }

// Writes an amount as the table does, such as R$ 2.000,00.
pub fn reais(amount: Brl) -> Text { money.reais(amount) }
