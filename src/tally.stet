// Counts how grids were dealt with. The counts are exact, and soon outgrow any machine integer.
import big { Nat }

pub data Tally {
  scored: Nat = Nat.zero(),
  ruled_out: Nat = Nat.zero(),
  mirrored: Nat = Nat.zero(),  // These were skipped because a mirror image stands in for them.
}

pub fn Tally.add(edit self, other: Tally) {
  @scored = @scored.add(other.scored)
  @ruled_out = @ruled_out.add(other.ruled_out)
  @mirrored = @mirrored.add(other.mirrored)
}

pub fn Tally.total(self) -> Nat { @scored.add(@ruled_out).add(@mirrored) }
