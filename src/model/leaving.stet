// A member's notice that they're leaving.
import /share/days { Day }
import ./piece { Piece }
import ./studio { Allowance }

// This keeps its own allowance, so that a change to the settings can't take back days.
pub data Leaving { last_day: Day, given_on: Day, allowance: Allowance }

pub fn Leaving.earns_days(self, piece: Piece) -> Bool { piece.begun_on <= @last_day }
