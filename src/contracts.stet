// What a sponsor has agreed to pay for each match and for a season, apart from the rate card.
import json { Json }
import ./fields { Name }
import ./money { Amount }

// How the match ended for the club.
pub type MatchResult = win | draw | loss

pub data Bonuses { win: Amount = 0, draw: Amount = 0, loss: Amount = 0 }

pub type MatchCount = Int where it >= 1, "must be at least 1"

// The floor and the cap here are for the fees of all the season's matches together.
pub data SeasonTerms { matches: MatchCount, floor: Amount = 0, cap: Amount? = none }
  where floor <= (cap else floor), "the season cap is under the season floor"

// The floor and the cap here are for one match.
pub data Contract {
  sponsor: Name,
  floor: Amount = 0,
  cap: Amount? = none,
  bonuses: Bonuses = Bonuses {},
  season: SeasonTerms? = none,
}
  where floor <= (cap else floor), "the floor is above the cap",
    has_room_for_floors(season, floor), "the season cap is under matches times the match floor"

fn has_room_for_floors(season: SeasonTerms?, match_floor: Amount) -> Bool {
  terms = season else return true
  cap = terms.cap else return true
  i128(terms.matches) * match_floor.units <= cap.units
}

pub Contract is Json

pub fn Contract.bonus(self, match_result: MatchResult) -> Amount {
  claim if match_result == :win { result == @bonuses.win }
  claim if match_result == :draw { result == @bonuses.draw }
  claim if match_result == :loss { result == @bonuses.loss }

  match match_result {
    :win => @bonuses.win
    :draw => @bonuses.draw
    :loss => @bonuses.loss
  }
}

// Returns the fee for what was earned, which includes the bonus.
pub fn Contract.limit(self, earned: Amount) -> Amount {
  claim result >= @floor and if @cap is some(cap) { result <= cap }
  claim if result > earned { result == @floor }
  claim if result < earned { result == @cap }

  if earned < @floor { return @floor }
  if @cap is some(cap) and earned > cap { return cap }
  earned
}
