import ./billing { BroadcastRow }
import ./contracts { SeasonTerms }
import ./samples { card, earning, season_of, shirt }
import ./tracks { Appearance }

fn fees_of(season: Season) -> List<Brl> { season.invoices.map(invoice => invoice.fee) }

test "with no season cap, each match is billed as it would be alone" {
  season = season_of(each(none, SeasonTerms { matches: 3, floor: 900 }), [130, 100, 10])
  expect fees_of(season) == [120, 100, 50]
  expect season.invoices.all(invoice => invoice.season_cut == 0)
}

test "the season cap keeps back a floor for each match to come" {
  season = season_of(SeasonTerms { matches: 4, cap: 300 }, [130, 100, 100, 130])
  expect fees_of(season) == [120, 80, 50, 50]
  expect season.invoices.map(invoice => invoice.season_cut) == [0, -20, -50, -70]
  expect season.invoices.map(invoice => invoice.adjustment) == [-10, 0, 0, -10]
  expect season.invoices.map(invoice => invoice.lines[0].amount) == [130, 100, 100, 130]
}

test "a fee that just fits isn't cut, and one that's a centavo over is" {
  expect fees_of(season_of(SeasonTerms { matches: 2, cap: 150 }, [100])) == [100]
  expect fees_of(season_of(SeasonTerms { matches: 2, cap: 149.99 }, [100])) == [99.99]
}

test "a match has its broadcasts' rows if they're asked for, and the season's cut isn't in them" {
  var season = season_of(SeasonTerms { matches: 2, cap: 170 }, [100])
  season.add_match("Round 2", earning(110), :draw, by_broadcast: true)
  expect fees_of(season) == [100, 70]
  expect season.invoices[0].broadcasts is none
  expect season.invoices[1].broadcasts
    == [BroadcastRow { broadcast: "TV", billed_seconds: 10, amount: 110 }]
}

test "a match that's refused is named, and leaves the season as it was" {
  var season = season_of(SeasonTerms { matches: 2, cap: 200 }, [100])
  socks = Appearance { ..shirt(0, 5), placement: "socks" }
  tv = Broadcast { name: "TV", audience: [1], appearances: [socks] }
  expect season.add_match("Round 2", [tv], :win) fails :in_match(
    "Round 2",
    :unknown_placement(_, _),
  )
  expect season.add_match(" ROUND 1", [], :win) fails :repeated_match(" ROUND 1")

  season.add_match("Round 2", earning(120), :win)
  expect season.add_match("Round 3", [], :win) fails :too_many_matches("Round 3", 2)
  expect fees_of(season) == [100, 100]
}

test "fees that add up to too much are refused" {
  most = Brl.units(Int.max_value())
  terms = each(none, SeasonTerms { matches: Int.max_value() })
  var season = Season.new(card(), Contract { sponsor: "Aurora", floor: most, season: terms })
  season.add_match("A", [], :win)
  expect season.add_match("B", [], :win) fails :in_match("B", :too_large)
  expect fees_of(season) == [most]
}

test "a refusal says why" {
  expect "{SeasonProblem.repeated_match("Final")}" == "the match Final is given twice"
  expect "{SeasonProblem.too_many_matches("Final", 38)}" == "Final is past the season's 38 matches"
}
