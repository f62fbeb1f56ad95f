// Counts how grids were dealt with. The counts are exact, and soon outgrow any machine integer.
import big { Nat }

pub data Tally { scored: Nat = Nat.zero(), ruled_out: Nat = Nat.zero() }

pub fn Tally.add(edit self, other: Tally) {
  @scored = @scored.add(other.scored)
  @ruled_out = @ruled_out.add(other.ruled_out)
}

pub fn Tally.total(self) -> Nat { @scored.add(@ruled_out) }
